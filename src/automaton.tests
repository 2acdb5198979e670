// "/cat" has rewrite 0, "/cats" and "/dogs" have rewrite 1, and "/dog" isn't there.
const pets: List<u8> = concat([
  "/",
  [2, 'c', 'd', 2 * 1, 2 * 6],
  "at",
  [final_flag + 1, 0, 's', 2 * 2 + 1],
  "ogs",
  [final_flag, 1],
])

test "looks up paths in an automaton that was written by hand" {
  expect look_up(pets, "/cat") == 0
  expect look_up(pets, "/cats") == 1 and look_up(pets, "/dogs") == 1
  expect look_up(pets, each("", "/", "/ca", "/dog", "/cot", "/eel", "/catss", "/\u{2}")) is none
}

fn listed(states: [u8]) -> List<Text> {
  var walk = Walk(states), lines = List<Text>()
  while walk.advance() is some(rewrite) { lines.push("{walk.path.utf8_lossy()} {rewrite}") }
  lines
}

test "lists its paths in order" { expect listed(pets) == ["/cat 0", "/cats 1", "/dogs 1"] }

test "an automaton that's cut short is refused" {
  expect listed(pets[..each(0..pets.size)]) fails Damaged {}
}

test "an edge that leads backward is refused" {
  circle: List<u8> = [1, 'a', 2 * 3 + 1]
  expect look_up(circle, "a") fails Damaged {}
  expect listed(circle) fails Damaged {}
}
