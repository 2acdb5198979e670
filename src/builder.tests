import random

type Entries = List<(List<u8>, Int)>

fn build(entries: Entries) -> Built {
  var builder = Builder()
  for (path, rewrite) in entries { builder.add(path, rewrite) }
  builder.finish()
}

// A minimal automaton has one state for each different set of endings that can follow a prefix.
fn fewest_states(entries: Entries) -> Int {
  var endings = Map<List<u8>, Entries>()
  endings[[]] = []
  for (path, rewrite) in entries {
    for size in 0..=path.size {
      endings.get_or_insert(path[..size], []).push((path[size..].list(), rewrite))
    }
  }

  Set.of(endings.values()).size
}

// Counts the states that are really in the bytes, by the description at the top of automaton.stet.
fn states_in(bytes: [u8]) -> Int {
  var at = 0, count = 0
  while at < bytes.size {
    head = Int(bytes[at])
    at += 1
    count += 1
    if head >= 0x20 { continue }
    var edges = head % 16
    if edges == 15 { (edges, at) = (15 + Int(bytes[at]), at + 1) }
    if head >= 0x10 { _ = leb128.read(bytes, edit at) }
    at += edges
    for _ in 0..edges { _ = leb128.read(bytes, edit at) }
  }

  count
}

fn expect_exact_and_minimal(take by_path: Map<List<u8>, Int>) {
  entries = by_path.entry_list().map(entry => (entry.key, entry.value)).sorted()
  built = build(entries)
  expect built.state_count == fewest_states(entries)
  expect states_in(built.states) == built.state_count

  var listed: Entries = []
  var walk = automaton.Walk(built.states)
  while walk.advance() is some(rewrite) { listed.push((walk.path, rewrite)) }
  expect listed == entries

  for (path, _) in entries {
    for near in [path, path[..path.size - 1].list(), path[1..].list(), concat([path, "a"])] {
      expect automaton.look_up(built.states, near) == by_path.get(near)
    }
  }
}

test "common beginnings and endings are shared" {
  built = build([("/cats".bytes, 7), ("/dogs".bytes, 7)])
  expect built.state_count == 8
  expect built.states
    == concat(["/", [2, 'c', 'd', 2 * 5, 0], "o", [1, 'g', 2 * 2], "ats", [0x10, 7]])
}

test "no paths at all" { expect_exact_and_minimal(Map()) }

// With few letters and few rewrites, many states are equal, and many nearly are.
test "exact and minimal, for paths of a few letters" (seed: u16, count: u8) {
  var rng = random.new(u64(seed)), by_path = Map<List<u8>, Int>()
  letters: List<u8> = ['a', 'b', 0xc3, 2]
  letter_count = rng.between(2, 4)
  for _ in 0..count {
    path = List.filled_by(rng.between(1, 7), _ => letters[rng.below(letter_count)])
    by_path[path] = if rng.chance(0.8) { 0 } else { 300 }
  }

  expect_exact_and_minimal(by_path)
}

test "exact and minimal, for any bytes" (entries: List<(u8, List<u8>, u32)>) {
  expect_exact_and_minimal(Map.of(entries, ((first, rest, n)) => (concat([[first], rest]), Int(n))))
}

test "states with many edges, and targets that are far away" {
  var by_path = Map<List<u8>, Int>()
  for byte in 0..each(14, 15, 16, 256) { by_path[concat([[u8(byte)], "{byte.pow(5)}"])] = byte }
  expect_exact_and_minimal(by_path)
}

test "exact and minimal, when targets take three bytes" {
  var rng = random.new(1), by_path = Map<List<u8>, Int>()
  endings = List.filled_by(500, _ => "-{rng.below(1 << 30)}.html")
  for _ in 0..4000 {
    by_path[concat(["/{rng.below(1 << 20)}{endings[rng.below(500)]}"])] = rng.below(2)
  }

  expect build(by_path.keys().sorted().map(path => (path, by_path[path]))).states.size > 1 << 15
  expect_exact_and_minimal(by_path)
}
