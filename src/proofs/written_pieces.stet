// A piece that's added to a rewrite's code adds just its own text to the destination.
part of rewrites

pub proof fn plain_code(code: [u8], path: [u8]) {
  claim if plain_destination(code, path) is some(made) { destination_by(code, path) == made }
  claim if code == [0] { plain_destination(code, path) is some([]) }
}

proof fn text_reads_back(before: [u8], code: [u8], text: [u8], path: [u8]) {
  require text.size <= 1 << 48
  require code
    == if text.is_empty() { before } else { before + leb128.encoding(2 * text.size) + text }
  claim if plain_destination(before, path) is some(made) {
    plain_destination(code, path) == made + text
  }

  if before.size > 0 and text.size > 0 {
    pieces = code[1..]
    earlier_pieces_stay(before[1..], pieces, 0, path)
  }
}

proof fn segments_read_back(before: [u8], code: [u8], head: Int, last: Int, path: [u8]) {
  require 0 <= head <= 1 << 56, head % 2 == 1, 0 <= last <= 1 << 56
  require code == before + leb128.encoding(head) + leb128.encoding(last)
  claim if plain_destination(before, path) is some(made)
      and segments_between(path, signed(head / 2), signed(last)) is some(copied) {
    plain_destination(code, path) == made + copied
  }

  if before.size > 0 and segments_between(path, signed(head / 2), signed(last)) is some(copied) {
    pieces = code[1..]
    number_reads_back(pieces, before.size - 1 + leb128.encoding(head).size, last)
    no_swap_before(plain(pieces).spelling, copied, copied.size)
    earlier_pieces_stay(before[1..], pieces, 0, path)
  }
}

proof fn number_reads_back(bytes: [u8], at: Int, number: Int) {
  require 0 <= number <= 1 << 56, appears_at(bytes, leb128.encoding(number), at)
  claim number_at(bytes, at) == (number, at + leb128.encoding(number).size)
}

proof fn earlier_pieces_stay(pieces: [u8], longer: [u8], at: Int, path: [u8]) {
  require pieces.is_prefix_of(longer), at <= pieces.size
  decreases pieces.size - at
  claim if plain(pieces).made_from(at, path) is some(made) {
    plain(longer).made_from(at, path) == joined(made, plain(longer).made_from(pieces.size, path))
  }

  if piece_at(pieces, at, false) is some((_, end)) {
    number_stays(pieces, longer, at)
    prove piece_at(longer, at, false) == piece_at(pieces, at, false)
    earlier_pieces_stay(pieces, longer, end, path)
  }
}

proof fn number_stays(bytes: [u8], longer: [u8], at: Int) {
  require bytes.is_prefix_of(longer)
  claim number_at(bytes, at) is none or number_at(longer, at) == number_at(bytes, at)

  if 0 <= at <= bytes.size {
    end_stays(bytes[at..], longer[at..], 0)
    value_stays(bytes[at..], longer[at..], leb128.end(bytes[at..], 0))
  }
}

proof fn end_stays(bytes: [u8], longer: [u8], done: Int) {
  require bytes.is_prefix_of(longer), 0 <= done <= 10
  decreases 10 - done
  claim leb128.end(bytes, done) == 0 or leb128.end(longer, done) == leb128.end(bytes, done)

  if done < 10 { end_stays(bytes, longer, done + 1) }
}

proof fn value_stays(bytes: [u8], longer: [u8], size: Int) {
  require bytes.is_prefix_of(longer), size <= bytes.size
  claim leb128.value(longer, size) == leb128.value(bytes, size)

  if size > 0 { value_stays(bytes, longer, size - 1) }
}
