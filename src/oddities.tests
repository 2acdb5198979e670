import ./flatten
import ./moves
import ./packing

// Returns the path of each odd move, and where it was expected to go.
fn odd_among(lines: [Text]) -> List<Text> {
  list = lines.join("\n")
  packed = packing.pack_moves(flatten.flatten(moves.parse(list)).moves)
  var found = List<Text>()
  each_odd_move(pack.open(packed.bytes), odd => {
    found.push("{odd.path.utf8_lossy()} {(odd.expected else "?".bytes).utf8_lossy()}")
  })

  found
}

fn section(name: Str, new_name: Str, size: Size) -> List<Text> {
  List.filled_by(size, n => "/{name}/{n} /{new_name}/{n}")
}

test "a misspelled destination is odd, even alone in its folder" {
  expect odd_among(section("p", "shop", 3) + ["/p/9 /shpo/9", "/p/z/1 /shop/2"])
    == ["/p/9 /shop/9", "/p/z/1 /shop/1"]
}

test "a small section with its own pattern isn't odd" {
  expect odd_among(section("p", "shop", 500) + section("p/help", "support", 3)) == []
}

test "a page that follows another section's pattern is odd" {
  lines = section("hats", "headwear", 60) + section("shoes", "footwear", 60)
  expect odd_among(lines + ["/shoes/99 /headwear/99"]) == ["/shoes/99 /footwear/99"]
}

test "a repeated mistake is odd, until it's more than one move in fifty" {
  mistakes: List<Text> = ["/p/a /acme/a", "/p/b /acme/b", "/p/c /acme/c"]
  expect odd_among(section("p", "shop", 150) + mistakes).size == 3
  expect odd_among(section("p", "shop", 149) + mistakes) == []
}

test "something that every folder has one of isn't odd" {
  lines = List.filled_by(10, n => n).flat_map(n => {
    List.filled_by(4, page => "/p/{n}/{page} /shop/{n}/{page}") + ["/p/{n}/manual /manuals/{n}"]
  })

  expect odd_among(lines) == []
}

test "with several patterns and no main one, nothing is expected" {
  lines = section("a", "x", 5) + section("b", "y", 5) + section("c", "z", 5)
  expect odd_among(lines + ["/about /company"]) == ["/about ?"]
}

test "a large section's rewrite isn't expected of a page outside it" {
  expect odd_among(section("p", "shop", 20) + ["/about /company"]) == ["/about ?"]
}

test "where there's no pattern, no move breaks it" {
  expect odd_among(List.filled_by(each(0, 1, 20), n => "/p/{n} /page/{n * 7919 + 100}")) == []
}
