import random
import ./builder { Builder }
import ./helpers { capitalized, one_of, pack_of }
import ./plain_model { Line }
import ./rewrites

// Returns each move's path and verdict. An odd one's is where it was expected to go, or "?".
fn verdicts_in(bytes: [u8]) -> List<(Text, Text)> {
  var found = List<(Text, Text)>()
  opened = pack.open(bytes)
  each_verdict(opened, (path, destination, verdict) => {
    var resolved = List<u8>()
    expect opened.resolve(path, edit resolved) and resolved == destination

    shown: Text = match verdict {
      :usual => "usual"
      :unjudged => "unjudged"
      :odd(expected) => expected?.utf8_lossy() else "?"
    }

    found.push((path.utf8_lossy(), shown))
  })

  found
}

fn verdicts_among(lines: [Text]) -> List<(Text, Text)> { verdicts_in(pack_of(lines.join("\n"))) }

fn only_odd(verdicts: [(Text, Text)]) -> List<Text> {
  verdicts
    .filter(((_, verdict)) => verdict != "usual" and verdict != "unjudged")
    .map(((path, expected)) => "{path} {expected}")
}

// Returns the path of each odd move, and where it was expected to go.
fn odd_among(lines: [Text]) -> List<Text> { only_odd(verdicts_among(lines)) }

fn count_unjudged(lines: [Text]) -> Int {
  verdicts_among(lines).count(((_, verdict)) => verdict == "unjudged")
}

fn section(name: Str, new_name: Str, size: Size) -> List<Text> {
  List.filled_by(size, n => "/{name}/{n} /{new_name}/{n}")
}

test "a misspelled destination is odd, even alone in its folder" {
  expect odd_among(section("p", "shop", 3) + ["/p/9 /shpo/9", "/p/z/1 /shop/2"])
    == ["/p/9 /shop/9", "/p/z/1 /shop/1"]
}

test "a small section with its own pattern isn't odd" {
  expect odd_among(section("p", "shop", 500) + section("p/help", "support", 3)) == []
}

test "a page that follows another section's pattern is odd" {
  lines = section("hats", "headwear", 60) + section("shoes", "footwear", 60)
  expect odd_among(lines + ["/shoes/99 /headwear/99"]) == ["/shoes/99 /footwear/99"]
}

test "a repeated mistake is odd, until it's more than one move in fifty" {
  mistakes: List<Text> = ["/p/a /acme/a", "/p/b /acme/b", "/p/c /acme/c"]
  expect odd_among(section("p", "shop", 150) + mistakes).size == 3
  expect odd_among(section("p", "shop", 149) + mistakes) == []
}

test "something that every folder has one of isn't odd" {
  lines = List.filled_by(10, n => n).flat_map(n => {
    List.filled_by(4, page => "/p/{n}/{page} /shop/{n}/{page}") + ["/p/{n}/manual /manuals/{n}"]
  })

  expect odd_among(lines) == []
}

test "the page that kept the old name is odd, and not those that lost it" {
  renamed = List.filled_by(10, n => "/p/wonka-{n} /shop/zenith-{n}")
  expect odd_among(section("p", "shop", 1000) + renamed + ["/p/wonka-bar /shop/wonka-bar"])
    == ["/p/wonka-bar /shop/zenith-bar"]
}

test "a folder's renamed pages aren't odd because the sections around it share a rewrite" {
  around = List.filled_by(600, n => "/{["a", "z"][n % 2]}/{n}.html /shop/{n}")
  renamed = List.filled_by(3, n => "/p/{n}-acme /shop/{n}-zenith")
  expect odd_among(around + section("p", "shop", 200) + renamed) == []
}

test "with several patterns and no main one, nothing is expected" {
  lines = section("a", "x", 5) + section("b", "y", 5) + section("c", "z", 5)
  expect odd_among(lines + ["/about /company"]) == ["/about ?"]
}

test "a large section's rewrite isn't expected of a page outside it" {
  expect odd_among(section("p", "shop", 20) + ["/about /company"]) == ["/about ?"]
}

test "a page outside a large section isn't odd if it moves the same way" {
  blog = List.filled_by(500, n => "/acme/blog/{n} /zenith/blog/{n}")
  others = List.filled_by(10, n => section("acme/m{n}", "z{n}", 5)).flatten()
  expect odd_among(blog + others + ["/acme/terms /zenith/terms"]) == []
}

test "where there's no pattern, no move breaks it" {
  expect odd_among(List.filled_by(each(0, 1, 20), n => "/p/{n} /page/{n * 7919 + 100}")) == []
}

fn patternless(name: Str, size: Size) -> List<Text> {
  List.filled_by(size, n => "/{name}/{n} /story/{n * 7919 + 100}")
}

test "a move that no folder settles is unjudged" {
  size = each(1, 2, 20, 50)
  expect count_unjudged(patternless("node", size)) == size
}

test "fifty moves with no pattern are unjudged, and don't bury a mistake beside them" {
  shop = section("p", "shop", 200) + ["/p/x /shpo/x"]
  expect odd_among(shop + patternless("node", 50)) == ["/p/x /shop/x"]
  expect count_unjudged(shop + patternless("node", 50)) == 50
  expect odd_among(shop + patternless("node", 49)).size == 50
  expect count_unjudged(shop + patternless("node", 49)) == 0
}

test "a large folder is irregular if just half of its moves follow patterns" {
  expect count_unjudged(section("p", "shop", 25) + patternless("p/x", 25)) == 25
  expect odd_among(section("p", "shop", 26) + patternless("p/x", 25)).size == 25
}

test "a subfolder's verdicts stand in a folder that has no pattern" {
  lines = patternless("node", 60) + section("node/p", "shop", 5) + ["/node/p/x /shpo/x"]
  expect odd_among(lines) == ["/node/p/x /shop/x"]
  expect count_unjudged(lines) == 60
}

// A page's old name, in each way that keeps its title.
fn old_name(shape: Int, id: Int, words: [Text]) -> Text {
  match shape {
    0 => "{id}/{words.join("-")}"
    1 => "{id}-{words.join("_")}.html"
    2 => "{words.map(capitalized).join("%20")}-p-{id}.pdf"
    else => "{id}_{words.map(capitalized).join("")}.aspx"
  }
}

test "where other words contain the old name, just the mistakes are odd" (seed: u64) {
  var rng = random.new(seed), lines = List<Text>(), mistakes = List<Text>()
  (shape, longer_count) = (rng.below(4), [1, 2, 5, 30][rng.below(4)])
  for id in 100..400 {
    var words =
      List.filled_by(rng.between(1, 3), _ => one_of(["big", "saw", "rope", "kite"], edit rng))
    if id % 3 == 0 { words.insert(rng.below(words.size + 1), "ace") }
    if id < 100 + longer_count {
      words.insert(
        rng.below(words.size + 1),
        one_of(["space", "aces", "facet", "aceace"], edit rng),
      )
    }

    path = "/tips/{old_name(shape, id, words)}"
    title = words.map(word => if word == "ace" { "zenith" } else { word[..] }).join("-")
    if id == 102 or id == 300 {
      lines.push("{path} /advice{id}/{id}/{title}")
      mistakes.push("{path} /advice/{id}/{title}")
    } else {
      lines.push("{path} /advice/{id}/{title}")
    }
  }

  expect odd_among(lines) == mistakes.sorted()
}

// The ends of the names that --slash treats differently.
const name_ends: List<Text> = ["", ".pdf", "/", "?page=2", ".pdf?v=2", "/?page=2", "#top"]

// Names for a folder that's mostly pages or mostly files, with none or a few of each other kind. It
// has pages, or else nothing would show that --slash was used.
fn mixed_names(edit rng: random.Rng) -> List<Text> {
  subfolders: List<Text> = if rng.chance(0.5) { [""] } else { ["", "", "toys/", "tools/"] }
  main_kind = rng.below(2)
  var names: List<Text> = ["about", "help"]
  for kind, end in name_ends {
    for _ in 0..if kind == main_kind { 200 } else { [0, 0, 1, 2, 3, 10][rng.below(6)] } {
      names.push("{one_of(subfolders, edit rng)}n{names.size}{end}")
    }
  }

  names
}

fn as_slashed(old_paths: [Line], destination: Str) -> Text {
  if plain_model.slash(old_paths, destination) is :becomes(slashed) { slashed } else { destination }
}

test "with slashes as --slash would have them, just the mistakes are odd" (seed: u64) {
  var rng = random.new(seed), lines = List<Text>(), mistakes = List<Text>()
  var names = mixed_names(edit rng)
  suffix = one_of(["", "", "?from=shop", "#main"], edit rng)

  // With no subfolders, the commonest rewrite may be `/item/{2}/#main`, which drops a query.
  if not suffix.is_empty() and not names.any(name => name.starts_with("toys/")) {
    names.retain(name => not name.contains("?"))
  }

  // One destination's slash is withheld, if it wants one.
  blocked = "/item/{one_of(names, edit rng).cut('?').0.cut('#').0.trim_suffix("/")}/"
  others = [Line { number: 1, path: blocked, destination: "/gone/" }]
  misspelled = [rng.below(names.size), names.size - 1]
  for at, name in names {
    right = as_slashed(others, "/item/{name}{suffix}")
    if right == blocked or right.cut('#').0 == blocked { continue }
    if misspelled.has(at) {
      lines.push("/shop/{name} {as_slashed(others, "/item{at}/{name}{suffix}")}")
      mistakes.push("/shop/{name} {right}")
    } else {
      lines.push("/shop/{name} {right}")
    }
  }

  found = odd_among(lines + ["{blocked} /gone/"])
  expect found.filter(line => line.starts_with("/shop/")) == mistakes.sorted()
}

test "among files, the one page whose slash differs from the others' is odd" {
  (usual, odd) = each(("/", ""), ("", "/"))
  (file_count, page_count) = each((200, 3), (200, 20), (20, 200), (2, 200))
  files = List.filled_by(file_count, n => "/p/{n}.pdf /shop/{n}.pdf")
  pages = List.filled_by(page_count, n => "/p/{n} /shop/{n}{usual}")
  expect odd_among(files + pages + ["/p/x /shop/x{odd}"]) == ["/p/x /shop/x{usual}"]
}

test "a slash is expected of every move where it isn't one that --slash would put" {
  (folder, end) = each(("https://shop.example/", ""), ("/shop/", ".0"), ("/shop?id=", ""))
  lines = List.filled_by(5, n => "/p/{n}{end} {folder}{n}{end}/")
  expect odd_among(lines + ["/p/9{end} {folder}9{end}"]) == ["/p/9{end} {folder}9{end}/"]
}

test "each small folder's one file isn't odd, whatever the rest of the site does" {
  folders = List.filled_by(3, n => n).flat_map(n => {
    List.filled_by(5, page => "/p{n}/{page} /shop/{page}/") + ["/p{n}/guide.pdf /shop/guide.pdf"]
  })

  expect odd_among(folders + section("blog", "news", 200)) == []
}

// The tests from here on choose each move's rewrite themselves, so that they control the counts.
// `third` doesn't fit a shallow path, and agrees with `shop` on one that has just that depth.
table Rule | folder: Str | segment: i32 {
  shop     | "/shop/"    | -1
  news     | "/news/"    | -1
  help     | "/help/"    | -1
  typo     | "/shpo/"    | -1
  top      | "/top/"     | 0
  third    | "/shop/"    | 3
}

// Rewrites are numbered as the rules are, and any higher number is for one page alone.
fn parts_of(rewrite: Int) -> (Text, i32) {
  rule = Rule.all.get(rewrite) else return ("/only{rewrite}/", -1)
  (rule.folder, rule.segment)
}

fn destination_of(rewrite: Int, path: Str) -> Text? {
  (folder, segment) = parts_of(rewrite)
  segments = path.split('/').list()
  "{folder}{try if segment == -1 { segments.last() } else { segments.get(segment) }}"
}

type Site = Map<Text, Size>

fn rewrite_count(site: Site) -> Size { max((site.values().max() else 0) + 1, Rule.all.size) }

fn reported(site: Site) -> List<(Text, Text)> {
  var builder = Builder()
  for path in site.keys().sorted() { builder.add(path, site[path]) }
  codes = List.filled_by(rewrite_count(site), rewrite => {
    (folder, segment) = parts_of(rewrite)
    var code = List<u8>()
    rewrites.put_spelling(edit code, false, [])
    rewrites.put_text(edit code, folder)
    rewrites.put_segments(edit code, segment, segment)
    code
  })

  var slices = List<[u8]>()
  for code in codes { slices.push(code) }
  verdicts_in(pack.encode(slices, builder.finish().states))
}

// The path's own folder, and each one above it, ending with the site's top.
fn folders_of(path: Str) -> List<Text> {
  var folders: List<Text> = [""]
  for at, byte in path.bytes {
    if byte == '/' { folders.push(path.first_bytes(at + 1)) }
  }

  folders.reversed()
}

// The rules in NOTES.md, a move at a time, with nothing from the code that they check.
fn modeled(site: Site) -> List<(Text, Text)> {
  var uses_by_folder = Map<Text, List<Int>>()
  count = rewrite_count(site)
  for path, rewrite in site {
    for folder in folders_of(path) {
      uses_by_folder.get_or_insert_by(folder, () => List.filled(count, 0))[rewrite] += 1
    }
  }

  site.keys().sorted().map(path => (path, modeled_verdict(path, site[path], uses_by_folder)))
}

fn modeled_verdict(path: Str, rewrite: Size, uses_by_folder: Map<Text, List<Int>>) -> Text {
  var own: Int? = none  // The commonest rewrite of the first folder that has a pattern.
  for folder in folders_of(path) {
    uses = uses_by_folder[folder]
    commonest = uses.find_max_by(count => count) else panic("there are rules")
    is_pattern_here = uses.map(count => count >= 3 and uses.all(other => other < 50 * count))
    if is_pattern_here[rewrite] { return "usual" }

    if own is none and is_pattern_here[commonest] { own = commonest }

    var followers = 0
    for other, count in uses {
      if is_pattern_here[other] { followers += count }
    }

    most_follow_patterns = 2 * followers > uses.sum()
    if uses.sum() >= 50 and not most_follow_patterns { return "unjudged" }

    is_outnumbered = uses.any(other => other >= 50 * uses[rewrite])
    if most_follow_patterns and (is_outnumbered or uses_by_folder[""][rewrite] < 3) {
      for usual in [commonest, own else commonest] {
        if destination_of(usual, path) == destination_of(rewrite, path) { return "usual" }
      }

      return expected_in(folder, path, uses_by_folder) else "?"
    }
  }

  "unjudged"
}

fn expected_in(folder: Str, path: Str, uses_by_folder: Map<Text, List<Int>>) -> Text? {
  uses = uses_by_folder[folder]
  main = try uses.find_where(count => 2 * count > uses.sum())
  for other, uses_there in uses_by_folder {
    if other != folder and other.starts_with(folder) and uses_there.sum() >= uses[main] {
      return none
    }
  }

  destination_of(main, path)
}

fn add_pages(edit site: Site, prefix: Str, rule: Rule, count: Int) {
  for number in 0..count {
    path = if number == 0 { "{prefix}" } else { "{prefix}{number}" }
    if not path.is_empty() and destination_of(Int(rule), path) is not none {
      site[path] = Int(rule)
    }
  }
}

fn add_patternless_pages(edit site: Site, prefix: Str, count: Int) {
  first = rewrite_count(site)
  for number in 0..count { site["{prefix}x{number}"] = first + number }
}

// Some of the folders' names begin with others', and the sizes are on each side of each limit.
test "matches the rules in the notes, on made-up sites" (seed: u64) {
  folders = [
    "", "/", "/a/", "/a/b/", "/a/b/c/", "/a/bb/", "/a//", "/a-b/", "/ab/", "/z/y/", "h://x/",
  ]
  sizes = [1, 1, 1, 2, 2, 3, 3, 4, 6, 49, 50, 99, 100, 149, 150]
  var rng = random.new(seed)
  for _ in 0..5 {
    var site: Site = Map()
    for _ in 0..rng.between(1, 10) {
      prefix = "{folders[rng.below(folders.size)]}{["", "b", "m", "z"][rng.below(4)]}"
      add_pages(edit site, prefix, Rule.all[rng.below(Rule.all.size)], sizes[rng.below(sizes.size)])
    }

    expect reported(site) == modeled(site)

    for _ in 0..rng.between(1, 3) {
      add_patternless_pages(edit site, folders[rng.below(folders.size)], sizes[rng.below(12)])
    }

    expect reported(site) == modeled(site)
  }
}

test "matches the rules in the notes, on every small folder with a subfolder" {
  places = [
    ("/a/m", Rule.shop),
    ("/a/a", Rule.news),
    ("/a/z", Rule.typo),
    ("/a/b/m", Rule.shop),
    ("/a/b/a", Rule.news),
  ]
  for world in 0..5.pow(places.size) {
    var site: Site = Map()
    for at, (prefix, rule) in places { add_pages(edit site, prefix, rule, world / 5.pow(at) % 5) }
    expect reported(site) == modeled(site)
  }
}

test "a move that goes where it's expected isn't odd, whatever its rewrite" {
  var site: Site =
    Map.of_pairs([("/a/b/same", Int(Rule.third)), ("/a/b/c/deeper", Int(Rule.third))])
  add_pages(edit site, "/a/b/", :shop, 5)
  expect only_odd(reported(site)) == ["/a/b/c/deeper /shop/deeper"]
  expect reported(site).has(("/a/b/same", "usual"))
}

test "nothing is expected of a path that the main rewrite doesn't fit" {
  var site: Site = Map.of_pairs([("/a/shallow", Int(Rule.typo))])
  for folder in ["/a/b/", "/a/c/"] { add_pages(edit site, folder, :third, 3) }
  expect only_odd(reported(site)) == ["/a/shallow ?"]
}
