// The invariants and lemmas behind the claims on `look_up` and `Walk`.
part of automaton

// Reading a number and skipping it end at the same place.
proof fn number_is_one_varint(bytes: [u8], at: Int) {
  claim if number_at(bytes, at) is some((_, end)) { after_varints(bytes, at, 1) == end }

  unfold number_at(bytes, at)
  if 0 <= at <= bytes.size { rest_of_varint(bytes, at, 0) }
}

proof fn rest_of_varint(bytes: [u8], at: Int, done: Int) {
  require 0 <= at <= bytes.size, 0 <= done <= 10
  decreases 10 - done

  spec size = leb128.end(bytes[at..], done)
  claim size == 0 or after_varints(bytes, at + done, 1) == at + size

  if done < 10 { rest_of_varint(bytes, at, done + 1) }
}
