// The invariants and lemmas behind the claims on `look_up` and `Walk`.
part of automaton

// Reading a number and skipping it end at the same place.
proof fn number_is_one_varint(bytes: [u8], at: Int) {
  claim if number_at(bytes, at) is some((_, end)) { after_varints(bytes, at, 1) == end }

  if 0 <= at <= bytes.size { rest_of_varint(bytes, at, 0) }
}

proof fn rest_of_varint(bytes: [u8], at: Int, done: Int) {
  require 0 <= at <= bytes.size, 0 <= done <= 10
  decreases 10 - done

  spec size = leb128.end(bytes[at..], done)
  claim size == 0 or after_varints(bytes, at + done, 1) == at + size

  if done < 10 { rest_of_varint(bytes, at, done + 1) }
}

// The branches leave a path of this size in order, from the shallowest.
spec fn are_along(branches: [Branch], size: Int) -> Bool {
  every at in 0..branches.size {
    branches[at].depth <= size
      and every above in 0..at { branches[above].depth <= branches[at].depth }
  }
}

spec fn start_alike(one: [u8], other: [u8], size: Int) -> Bool {
  size <= one.size and size <= other.size and every at in 0..size { one[at] == other[at] }
}

// `prefix` leads to the state at `at`, and a lookup of the path goes on from there to a rewrite or
// to damage.
spec fn passes_through(states: [u8], at: Int, prefix: [u8], path: [u8]) -> Bool {
  start_alike(prefix, path, prefix.size) and search(states, at, path, prefix.size) is not :absent
}

// The same, by one of the edges that the branch has left.
spec fn takes_branch(states: [u8], branch: Branch, prefix: [u8], path: [u8]) -> Bool {
  start_alike(prefix, path, branch.depth)
    and path.get(branch.depth) is some(byte)
    and branch.edge_bytes.find(byte) is some(edge)
    and if nth_target(states, branch.targets_at, edge) is some(target) {
      search(states, target, path, branch.depth + 1) is not :absent
    }
}

pub spec fn Walk.has_yet_to_visit(self, path: [u8]) -> Bool {
  if not @has_started { return search(@states, 0, path, 0) is not :absent }
  any branch in @branches { takes_branch(@states, branch, @path, path) }
}

// A run of one-byte states lets through only the paths that spell it out.
proof fn through_plain_states(states: [u8], at: Int, count: Int, prefix: [u8], path: [u8]) {
  require 0 <= at <= at + count <= states.size, every n in at..at + count { states[n] >= 0x20 }
  require passes_through(states, at, prefix, path)
  decreases count
  claim passes_through(states, at + count, prefix + states[at..at + count], path)

  if count > 0 { through_plain_states(states, at, count - 1, prefix, path) }
}

// Taking the first edge off a branch leaves each other edge with its target.
proof fn first_edge_or_later(states: [u8], whole: Branch, rest: Branch, byte: u8) {
  require whole.edge_bytes.size > 0, rest.edge_bytes == whole.edge_bytes[1..]
  require after_varints(states, whole.targets_at, 1) == rest.targets_at
  claim if whole.edge_bytes.find(byte) is some(edge) and edge > 0 {
    rest.edge_bytes.find(byte) == edge - 1
      and nth_target(states, rest.targets_at, edge - 1)
        == nth_target(states, whole.targets_at, edge)
  }

  if whole.edge_bytes.find(byte) is some(edge) and edge > 0 {
    one_varint_at_a_time(states, whole.targets_at, edge)
  }
}

proof fn one_varint_at_a_time(bytes: [u8], at: Int, count: Int) {
  require count > 0
  decreases bytes.size - at
  claim if after_varints(bytes, at, 1) is some(next) {
    after_varints(bytes, at, count) == after_varints(bytes, next, count - 1)
  }

  if 0 <= at < bytes.size { one_varint_at_a_time(bytes, at + 1, count) }
}
