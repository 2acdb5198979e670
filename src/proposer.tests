import ./helpers { described }

fn proposed(path: Str, destination: Str, copying: Copying = :respelled_too) -> Text {
  var proposer = Proposer(), code = List<u8>()
  proposer.propose(Move { path, destination }, copying, edit code)
  described(code)
}

test "segments are replaced, dropped, added and reordered" {
  expect proposed("/acme/tools/saw", "/zenith/tools/saw") == `/zenith/{2..-1}`
  expect proposed("/en/products/7/saw", "/en/shop/7/saw") == `/{1}/shop/{3..-1}`
  expect proposed("/blog/2019/05/hello", "/news/hello") == `/news/{-1}`
  expect proposed("/docs/a/b/index.html", "/help/a/b/") == `/help/{2..-2}/`
  expect proposed("/a/b/", "https://new.example/a/b/") == `https://new.example/{1..-1}`
  expect proposed("/p/7/saw", "/p/saw/7") == `/{1}/{-1}/{2}`
  expect proposed("/item.php?id=7&lang=en", "/en/items/7") == `/{-1}/items/{3}`
}

test "a segment that appears twice doesn't change the rewrite" {
  expect proposed("/blog/2019/05/05/hello", "/news/2019/05/05/hello") == `/news/{2..-1}`
}

test "a move with nothing in common, or with very many segments, is spelled out" {
  expect proposed("/about", "/company") == "/company"
  expect proposed("/a".repeat(100), "/a".repeat(101)) == "/a".repeat(101)
}

test "words and punctuation are swapped, wherever they are" {
  expect proposed("/p/big-acme-saw", "/p/big-zenith-saw") == `/{1..-1} with "acme" as "zenith"`
  expect proposed("/p/acme-saw", "/p/new-name-saw") == `/{1..-1} with "acme" as "new-name"`
  expect proposed("/wiki/Big_Acme_Saw.html", "/help/big-zenith-saw")
    == `/help/{-1} in lower case with ".html" as "", "Acme" as "zenith", "_" as "-"`
  expect proposed("/p/café_crème", "/p/café-crème") == `/{1..-1} with "_" as "-"`
}

test "text is added before and after a segment" {
  expect proposed("/p/7", "/p/item-7.html") == `/{1}/item-{-1}.html`
}

test "a respelling isn't used if it doesn't explain the move, or isn't wanted" {
  expect proposed("/p/a_b_c", "/p/a-b_c") == `/{1}/a-b_c`
  expect proposed("/p/saw.html", "/p/gone.html", :only_unchanged) == `/{1}/gone.html`
}

table Part | text: Str {
  slash    | "/"
  query    | "?"
  dash     | "-"
  low_dash | "_"
  dot      | "."
  a        | "a"
  capital  | "A"
  b        | "bb"
  dir      | "/a/"
}

test "any move is described exactly" (old_parts: List<Part>, new_parts: List<Part>) {
  path = old_parts.map(part => part.text).join("")
  destination = new_parts.map(part => part.text).join("")
  move = Move { path, destination }
  var proposer = Proposer(), code = List<u8>()
  proposer.propose(move, each(Copying.all), edit code)
  expect explains(code, move)
}
