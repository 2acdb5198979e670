// Reads an automaton straight from its bytes. It maps each old path to the number of a rewrite.
//
// The first state is the start, and every edge leads to a later one. A state has one of two forms.
// A byte from 0x20 up is a whole state, which isn't final, and has one edge on that byte to the
// state just after it. So the part of a path that no other shares is plain text. Any other state
// is:
//
//   1 byte   0x10 if it's final, plus its number of edges, or plus 15 if it has 15 or more
//   1 byte   if it has 15 or more, how many more
//   varint   if it's final, the number of its rewrite
//   bytes    the byte on each edge, in rising order
//   varints  the target of each edge. 2n means n bytes after this varint, and 2n + 1 means n bytes
//            before the automaton's end, which is shorter for the endings that most paths share
must not panic

part proofs/automaton

import leb128

pub const first_plain_byte = 0x20
pub const final_flag = 0x10
pub const many_edges = 15

// The bytes of a pack don't follow its format.
pub data Damaged {}

// A state in the longer form. Its targets start at `targets_at`.
data State { rewrite: Size?, edge_bytes: [u8], targets_at: Size }

// Returns the number of the path's rewrite, or none if the path isn't in the automaton.
pub fn look_up(states: [u8], path: [u8]) -> Size? fails Damaged {
  claim match search(states, 0, path, 0) {
    :found(rewrite) => succeeds and result == rewrite
    :absent => succeeds and result is none
    :damaged => fails
  }

  var at: Size = 0
  for depth, byte in path {
    invariant search(states, at, path, depth) == search(states, 0, path, 0)

    head = states.get(at) else fail Damaged {}
    if head >= first_plain_byte {
      if head != byte { return none }
      at += 1
      continue
    }

    state = read_state(states, at)
    edge = try state.edge_bytes.find(byte)
    at = skip_varints(states, state.targets_at, edge)
    at = read_target(states, edit at)
  }

  head = states.get(at) else fail Damaged {}
  if head >= first_plain_byte { none } else { read_state(states, at).rewrite }
}

// The edges of a state that are still to be followed, and the length of the path that led to it.
data Branch { depth: Size, edge_bytes: [u8], targets_at: Size }

// Visits every path in an automaton, in order.
pub type Walk {
  pub readonly path: List<u8> = [],
  states: [u8],
  branches: List<Branch> = [],
  has_started: Bool = false,
}
  claim are_along(@branches, @path.size)
  claim @has_started or @path.is_empty()

pub fn Walk.new(take states: [u8]) -> Walk {
  claim every path: List<u8> {
    result.has_yet_to_visit(path) or search(states, 0, path, 0) is :absent
  }

  Walk { states }
}

// Moves `path` on to the next one, and returns the number of its rewrite, or none at the end.
pub fn Walk.advance(edit self) -> Size? fails Damaged {
  // It passes over no path, and doesn't end while one is left.
  claim every path: List<u8> {
    if succeeds and (old self).has_yet_to_visit(path) {
      result is not none and (path == @path or @has_yet_to_visit(path))
    }
  }

  loop {
    invariant every path: List<u8> {
      if (old self).has_yet_to_visit(path) { @has_yet_to_visit(path) }
    }

    at = if @has_started { try @follow_next_edge() } else { 0 }
    @has_started = true

    rest = @states.slice(at, @states.size) else fail Damaged {}
    plain_size = rest.find_where(head => head < first_plain_byte) else fail Damaged {}
    spec before = self
    @path.extend(rest[..plain_size])

    State { rewrite, edge_bytes, targets_at } = read_state(@states, at + plain_size)
    branch = Branch { depth: @path.size, edge_bytes, targets_at }
    @branches.push(branch)
    prove every path: List<u8> {
      if passes_through(@states, at, before.path, path) {
        (path == @path and rewrite is not none) or takes_branch(@states, branch, @path, path)
      }
    } by {
      through_plain_states(@states, at, plain_size, before.path, path)
    }

    if rewrite is not none { return rewrite }
  }
}

// Returns where the deepest edge that's left leads.
inline fn Walk.follow_next_edge(edit self) -> Size? fails Damaged {
  proved require @has_started
  claim @has_started and @states == old @states
  claim every path: List<u8> {
    if succeeds and (old self).has_yet_to_visit(path) {
      result is some(at) and (passes_through(@states, at, @path, path) or @has_yet_to_visit(path))
    }
  }

  var branch = try @branches.pop()
  while branch.edge_bytes.is_empty() {
    invariant are_along(@branches, branch.depth) and branch.depth <= @path.size
    invariant every path: List<u8> {
      if (old self).has_yet_to_visit(path) {
        takes_branch(@states, branch, @path, path) or @has_yet_to_visit(path)
      }
    }

    branch = try @branches.pop()
  }

  spec before = self
  spec whole = branch
  @path.truncate(branch.depth)
  @path.push(branch.edge_bytes[0])
  branch.edge_bytes = branch.edge_bytes[1..]
  target = read_target(@states, edit branch.targets_at)
  @branches.push(branch)
  prove every path: List<u8> {
    if takes_branch(@states, whole, before.path, path) {
      passes_through(@states, target, @path, path) or takes_branch(@states, branch, @path, path)
    }
  } by {
    first_edge_or_later(@states, whole, branch, path[whole.depth])
  }

  target
}

inline fn read_state(states: [u8], start: Size) -> State fails Damaged {
  claim succeeds == (layout_at(states, start) is not none)
  claim if succeeds and layout_at(states, start) is some(layout) {
    result.rewrite == layout.rewrite
      and result.edge_bytes == layout.edge_bytes
      and result.targets_at == layout.targets_at
  }

  head = states.get(start) else fail Damaged {}
  var at: Size = start + 1, edge_count = Int(head & many_edges)
  if edge_count == many_edges {
    edge_count += states.get(at) else fail Damaged {}
    at += 1
  }

  rewrite: Size? = if (head & final_flag) == 0 { none } else { read_number(states, edit at) }
  edge_bytes = states.slice(at, at + edge_count) else fail Damaged {}
  State { rewrite, edge_bytes, targets_at: at + edge_count }
}

inline fn read_target(states: [u8], edit at: Size) -> Size fails Damaged {
  // Even in a damaged automaton, no walk can go around in a circle.
  claim if succeeds { old at < result < states.size }
  claim succeeds == (target_at(states, old at) is not none)
  claim if succeeds {
    target_at(states, old at) == result and after_varints(states, old at, 1) == at
  }

  code = read_number(states, edit at)
  proof number_is_one_varint(states, old at)
  target = if code % 2 == 0 { at + code / 2 } else { states.size - code / 2 }
  if not at <= target < states.size { fail Damaged {} }
  target
}

// Reads a varint, and moves `at` past it.
pub inline fn read_number(bytes: [u8], edit at: Size) -> Size fails Damaged {
  claim if succeeds { old at < at <= bytes.size }
  claim succeeds == (number_at(bytes, old at) is not none)
  claim if succeeds { number_at(bytes, old at) == (result, at) }

  var end: Int = at
  number = leb128.read(bytes, edit end) else fail Damaged {}
  at = end
  Size.of(number) else fail Damaged {}
}

fn skip_varints(bytes: [u8], start: Size, count: Size) -> Size fails Damaged {
  claim succeeds == (after_varints(bytes, start, count) is not none)
  claim if succeeds { after_varints(bytes, start, count) == result }

  var at = start, left = count
  while left > 0 {
    byte = bytes.get(at) else fail Damaged {}
    left -= Int(byte < 0x80)
    at += 1
  }

  at
}

pub spec type Answer = found(rewrite: Int) | absent | damaged

// What the format says of a path whose first `depth` bytes lead to the state at `at`.
pub spec fn search(states: [u8], at: Int, path: [u8], depth: Int) -> Answer {
  decreases path.size - depth

  head = states.get(at) else return :damaged
  if head >= 0x20 {
    return if path.get(depth) == head { search(states, at + 1, path, depth + 1) } else { :absent }
  }

  layout = layout_at(states, at) else return :damaged
  byte = path.get(depth) else return if layout.rewrite is some(n) { :found(n) } else { :absent }
  edge = layout.edge_bytes.find(byte) else return :absent
  target = nth_target(states, layout.targets_at, edge) else return :damaged
  search(states, target, path, depth + 1)
}

spec data Layout { rewrite: Int?, edge_bytes: List<u8>, targets_at: Int }

spec fn layout_at(states: [u8], start: Int) -> Layout? {
  head = try states.get(start)
  (edge_count, after_count) = if head % 16 == 15 {
    (15 + Int(try states.get(start + 1)), start + 2)
  } else {
    (Int(head % 16), start + 1)
  }

  var rewrite: Int? = none, at = after_count
  if (head & 0x10) != 0 {
    (number, end) = try number_at(states, at)
    (rewrite, at) = (number, end)
  }

  if at + edge_count > states.size { return none }
  Layout { rewrite, edge_bytes: states[at..at + edge_count], targets_at: at + edge_count }
}

spec fn nth_target(states: [u8], targets_at: Int, edge: Int) -> Int? {
  target_at(states, try after_varints(states, targets_at, edge))
}

spec fn target_at(states: [u8], at: Int) -> Int? {
  (code, end) = try number_at(states, at)
  target = if code % 2 == 0 { end + code / 2 } else { states.size - code / 2 }
  if end <= target < states.size { target } else { none }
}

// The varint at `at`, and where it ends.
pub spec fn number_at(bytes: [u8], at: Int) -> (Int, Int)? {
  opaque

  claim if result is some((number, end)) { 0 <= number <= 1 << 56 and 0 <= at < end <= bytes.size }

  if not 0 <= at <= bytes.size { return none }
  (number, size) = (Int(leb128.first(bytes[at..])), leb128.end(bytes[at..], 0))
  if size > 0 and number <= 1 << 56 { (number, at + size) } else { none }
}

spec fn after_varints(bytes: [u8], at: Int, count: Int) -> Int? {
  decreases bytes.size - at

  if count <= 0 { return at }
  byte = try bytes.get(at)
  after_varints(bytes, at + 1, if byte < 0x80 { count - 1 } else { count })
}
