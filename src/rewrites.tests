// The code for "/new/" and then some segments.
fn code_of(
  first: i32,
  last: i32,
  swaps: [(Str, Str)] = [],
  is_lowercased: Bool = false,
) -> List<u8> {
  var code = List<u8>(), list = List<Swap>()
  for (find, put) in swaps { list.push(Swap { find, put }) }
  put_spelling(edit code, is_lowercased, list)
  put_text(edit code, "/new/")
  put_segments(edit code, first, last)
  code
}

fn rewritten(code: [u8], path: Str) -> Text? {
  var out = List<u8>()
  rewrite = decode(code)
  if not rewrite.apply(path, edit out) { return none }
  expect rewrite.explains(path, out)
  expect not rewrite.explains(path, out[..out.size - 1])
  expect not rewrite.explains(path, concat([out, "x"]))
  out.into_text()
}

test "the code, worked by hand" {
  expect code_of(2, -1, [("_", "")], true) == concat([[3, 1, '_', 0, 10], "/new/", [9, 1]])
}

test "segments are counted from either end" {
  expect rewritten(code_of(2, -1), "/old/a/b/") == "/new/a/b/"
  expect rewritten(code_of(2, -2), "/old/a/b/index.html") == "/new/a/b"
  expect rewritten(code_of(-1, -1), "/item.php?lang=en&id=7") == "/new/7"
  expect rewritten(code_of(0, 0), "a/b") == "/new/a"
  expect rewritten(code_of(-2, 1), "a/b") == "/new/a/b"
}

test "a rewrite doesn't fit a path that lacks its segments" {
  (first, last) = each((3, -1), (1, 3), (-4, -1), (2, -2))
  expect rewritten(code_of(i32(first), i32(last)), "/a/b") is none
}

test "swaps are made in one pass, and only in what's copied" {
  swaps = [("ab", "b"), ("a", "x"), ("b", "a"), ("new", "")]
  expect rewritten(code_of(1, -1, swaps), "/aab/b-new") == "/new/xb/a-"
}

test "lower case" {
  code = code_of(1, -1, [("Acme", "Zenith")], true)
  expect rewritten(code, "/Acme/{"Big".repeat(50)}") == "/new/Zenith/{"big".repeat(50)}"
}

// The code for "/{id}/{title}", with a cut of the last segment.
fn code_with_cut(form: cuts.Form, prefix: Str, marker: Str, ending: Str) -> List<u8> {
  var code = List<u8>()
  put_cut_spelling(edit code, false, [])
  Cut { form, from_end: 1, prefix, marker, ending, divider: "" }.put(edit code)
  put_text(edit code, "/")
  put_id(edit code)
  put_text(edit code, "/")
  put_title(edit code)
  code
}

test "a cut's code and description, worked by hand" {
  code = code_with_cut(:id_last, `{`, "-p-", ".html")
  expect code
    == concat([[16, 2, 1, 1, '{', 3], "-p-", [5], ".html", [0, 2, '/', 0, 0, 2, '/', 0, 1]])
  expect decode(code).describe() == `/{id}/{title} where {-1} is {{{title}-p-{id}.html`.bytes
  expect decode(code).needs_format_2()
  expect decode(code[..each(1..16)]) fails Damaged {}
}

test "a cut finds the id, whatever the title holds" {
  id = each("7", "007", "1".repeat(40))
  title = each("rope", "10", "top-10-cafés", "a-p-1-p", "1.html", "4x4")
  marker = each("-", "-p-", "_p", "%20")
  expect rewritten(code_with_cut(:id_first, "t", marker, ".html"), "/a/t{id}{marker}{title}.html")
    == "/{id}/{title}"
  expect rewritten(code_with_cut(:id_last, "", marker, ".mp3"), "/a/{title}{marker}{id}.mp3")
    == "/{id}/{title}"
}

test "a cut doesn't fit a segment that lacks its fixed text or an id" {
  path = each("/7-a.html", "/t7-a", "/t7_a.html", "/t-a.html", "/t7x-a.html", "/t7-a.html/", "/t")
  expect rewritten(code_with_cut(:id_first, "t", "-", ".html"), path) is none
}

// The code for "/{-2}/{title}", which splits names at their capitals and renames Acme.
fn code_with_divider(divider: Str, is_lowercased: Bool) -> List<u8> {
  var code = List<u8>()
  put_cut_spelling(edit code, is_lowercased, [Swap { find: "acme", put: "zenith" }])
  Cut { form: :title_only, from_end: 1, prefix: "", marker: "", ending: ".aspx", divider }.put(
    edit code
  )
  put_text(edit code, "/")
  put_segments(edit code, -2, -2)
  put_text(edit code, "/")
  put_title(edit code)
  code
}

test "a name is split just where a capital follows a lower-case letter" {
  (name, split) = each(
    ("BigAnvil", "big-anvil"),
    ("aXMLParser", "a-xmlparser"),
    ("Top10Cafés", "top10cafés"),
    ("CaféTableÉtéZ", "cafétableÉtéz"),
    ("Big-Anvil", "big-anvil"),
  )
  expect rewritten(code_with_divider("-", true), "/PowerTools/{name}.aspx")
    == "/power-tools/{split}"
  expect rewritten(code_with_divider("_", false), "/a/BigAnvil.aspx") == "/a/Big_Anvil"
}

test "after a cut, a swap finds its word in any case that has been lowered" {
  code = code_with_divider("-", true)
  expect rewritten(code, "/ACME/acmeBigAcme.aspx") == "/zenith/zenith-big-zenith"
  expect decode(code).describe().utf8_lossy()
    == `/{-2}/{title} split at capitals by "-" in lower case with "acme" as "zenith"`
      + ` where {-1} is {title}.aspx`
}

test "descriptions" {
  expect decode(code_of(-1, -1)).describe() == `/new/{-1}`.bytes
  expect decode(code_of(2, -1, [("acme", "zenith"), (".html", "")], true)).describe()
    == `/new/{2..-1} in lower case with "acme" as "zenith", ".html" as ""`.bytes
}

test "damaged code is refused" {
  expect decode([]) fails Damaged {}
  expect decode([2, 0, 0]) fails Damaged {}  // It would find "" forever.
  expect decode([2 * (max_swaps + 1)]) fails Damaged {}
  expect rewritten([0, 4, 'a'], "/") fails Damaged {}
}
