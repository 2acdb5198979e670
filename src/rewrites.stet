// A rewrite makes a destination from fixed text and from segments of the old path, which it may
// respell. A segment ends at / ? & or =, so "/p?id=7" has four: "", "p", "id" and "7". They're
// numbered from 0, or back from -1. A rewrite may also cut one segment into an id and a title.
//
// A rewrite is run straight from its code:
//
//   1 byte    twice its number of swaps, plus 1 if it turns capitals to lower case, and 16 if it
//             has a cut
//   swaps     for each, the text to find and the text to put there, each after a varint of its size
//   cut       if it has one (cuts.stet)
//   the rest  pieces. The varint 2n and then n bytes is fixed text. 2f + 1 and then l copies the
//             segments from f to l and what's between them, where f and l are in zigzag form.
//             After a cut, 0 and then 0 copies the id, and 0 and then 1 copies the title
must not panic

part rewrite_meaning, proofs/rewrites, proofs/written_pieces

import leb128
import ./automaton { Damaged, number_at, read_number }
import ./cuts { Cut, PlainCut }

pub const separators = ascii_set("/?&=")
pub const max_swaps = 4
const cut_flag = 16

// Replaces each `find` in the copied segments. Where two swaps fit, the earlier one is made.
pub data Swap { find: [u8], put: [u8] }

pub type Piece = text([u8]) | segments(first: Int, last: Int) | id | title

pub type Rewrite {
  pub readonly is_lowercased: Bool,
  pub readonly swaps: [Swap; max_swaps],
  pub readonly swap_count: Size,
  pub readonly cut: Cut?,
  pub readonly pieces: [u8],
} where swap_count <= max_swaps

pub fn put_spelling(edit code: List<u8>, is_lowercased: Bool, swaps: [Swap]) {
  require swaps.size <= max_swaps
  claim if swaps.is_empty() and not is_lowercased { code == old code + [0] }

  code.push(u8(2 * swaps.size + Int(is_lowercased)))
  put_swaps(edit code, swaps)
}

// The same, for a rewrite whose cut comes next.
pub fn put_cut_spelling(edit code: List<u8>, is_lowercased: Bool, swaps: [Swap]) {
  require swaps.size <= max_swaps

  code.push(u8(2 * swaps.size + Int(is_lowercased) + cut_flag))
  put_swaps(edit code, swaps)
}

fn put_swaps(edit code: List<u8>, swaps: [Swap]) {
  for swap in swaps {
    put_sized(edit code, swap.find)
    put_sized(edit code, swap.put)
  }
}

pub fn put_sized(edit code: List<u8>, text: [u8]) {
  leb128.put(edit code, u64(text.size))
  code.extend(text)
}

pub fn put_id(edit code: List<u8>) { code.extend([0, 0]) }
pub fn put_title(edit code: List<u8>) { code.extend([0, 1]) }

pub fn put_text(edit code: List<u8>, text: [u8]) {
  claim every path: List<u8> {
    if plain_destination(old code, path) is some(made) {
      plain_destination(code, path) == made + text
    }
  } by {
    text_reads_back(old code, code, text, path)
  }

  if text.is_empty() { return }
  leb128.put(edit code, u64(2 * text.size))
  code.extend(text)
}

pub fn put_segments(edit code: List<u8>, first: i32, last: i32) {
  claim every path: List<u8> {
    if plain_destination(old code, path) is some(made)
        and segments_between(path, first, last) is some(copied) {
      plain_destination(code, path) == made + copied
    }
  } by {
    segments_read_back(old code, code, segments_head(first), leb128.zigzag(last), path)
  }

  leb128.put(edit code, segments_head(first))
  leb128.put_zigzag(edit code, last)
  prove signed(leb128.zigzag(last)) == last
}

fn segments_head(first: i32) -> u64 {
  u64(if first >= 0 { 4 * Int(first) + 1 } else { -4 * Int(first) - 1 })
}

pub fn has_cut(code: [u8]) -> Bool { code.first() is some(head) and head >= cut_flag }

pub inline fn decode(code: [u8]) -> Rewrite fails Damaged {
  claim succeeds == (meaning_of(code) is not none)
  claim if succeeds { meaning_of(code) == result.meaning() }

  head = code.first() else fail Damaged {}
  swap_count = Int(head % cut_flag / 2)
  if swap_count > max_swaps or head >= 2 * cut_flag { fail Damaged {} }

  var swaps = [Swap { find: code[..0], put: code[..0] }; max_swaps]
  var at: Size = 1
  for index in 0..swap_count {
    invariant swaps_in(code, index) == (pairs_of(swaps[..index]), at)

    proof fewer_swaps(code, index + 1, swap_count)
    find = read_sized(code, edit at)
    if find.is_empty() { fail Damaged {} }
    swaps[index] = Swap { find, put: read_sized(code, edit at) }
  }

  cut: Cut? = if head >= cut_flag { cuts.read_cut(code, edit at) } else { none }
  pieces = code.slice(at, code.size) else fail Damaged {}
  Rewrite { is_lowercased: head % 2 == 1, swaps, swap_count, cut, pieces }
}

// Appends the destination to `out`. Returns false if the path lacks a segment that's needed, or the
// cut doesn't fit it.
pub fn Rewrite.apply(self, path: [u8], edit out: List<u8>) -> Bool fails Damaged {
  spec made = @meaning().destination(path)
  claim (succeeds and result) == (made is not none)
  claim if made is some(destination) { out == old out + destination }

  var sent: Sent = proof_only([])
  @run(path, edit sent, part => {
    invariant out == old out + sent

    out.extend(part)
    true
  })
}

// Whether the rewrite turns this path into this destination. It stops at the first difference.
pub fn Rewrite.explains(self, path: [u8], destination: [u8]) -> Bool fails Damaged {
  claim (succeeds and result) == (@meaning().destination(path) == destination)

  var rest = destination, sent: Sent = proof_only([])
  matches = @run(path, edit sent, part => {
    invariant destination == sent + rest

    rest = rest.strip_prefix(part) else return false
    true
  })

  matches and rest.is_empty()
}

pub fn Rewrite.piece_list(self) -> List<Piece> fails Damaged {
  var pieces = List<Piece>(), at: Size = 0
  while at < @pieces.size { pieces.push(@read_piece(edit at)) }
  pieces
}

// A pack in format 1 has no cuts. It's described without doubled braces, so nor can it have fixed
// text that would be mistaken for a segment's number.
pub fn Rewrite.needs_format_2(self) -> Bool fails Damaged {
  if @cut is not none { return true }

  var at: Size = 0
  while at < @pieces.size {
    if @read_piece(edit at) is :text(fixed) and looks_like_segment(fixed) { return true }
  }

  false
}

fn looks_like_segment(fixed: [u8]) -> Bool {
  for at, byte in fixed {
    if byte == '{' and fixed.get(at + 1) is some('-' | '0'..='9') { return true }
  }

  false
}

// Returns the rewrite as a person would read it, such as `/shop/{2..-1} with "_" as "-"`.
pub fn Rewrite.describe(self, doubles_braces: Bool = true) -> List<u8> fails Damaged {
  var text = List<u8>()
  var at: Size = 0
  while at < @pieces.size {
    match @read_piece(edit at) {
      :text(fixed) if doubles_braces => text.extend(escaped(fixed))
      :text(fixed) => text.extend(fixed)
      :segments(first, last) if first == last => text.extend("\{{first}}")
      :segments(first, last) => text.extend("\{{first}..{last}}")
      :id => text.extend(`{id}`)
      :title => text.extend(`{title}`)
    }
  }

  if @cut is some(cut) and not cut.divider.is_empty() {
    text.extend(concat([" split at capitals by \"", cut.divider, "\""]))
  }

  if @is_lowercased { text.extend(" in lower case") }
  for index, swap in @swaps[..@swap_count] {
    text.extend(if index == 0 { " with " } else { ", " })
    text.extend(concat(["\"", swap.find, "\" as \"", swap.put, "\""]))
  }

  if @cut is some(cut) {
    text.extend(" where ")
    cut.describe(edit text)
  }

  text
}

pub fn escaped(fixed: [u8]) -> List<u8> { fixed.replace(`{`, `{{`) }

// All the parts that have been passed on so far.
type Sent = ProofOnly<List<u8>>

// Passes the destination to `emit` in parts, for as long as that returns true. A change to
// what it makes also belongs in `readings.run_loosely`, which runs rewrites for `odd`.
inline fn Rewrite.run(self, path: [u8], edit sent: Sent, emit: fn([u8]) -> Bool) -> Bool
    fails Damaged {
  var at: Size = 0
  while at < @pieces.size {
    invariant joined(sent, @meaning().made_from(at, path))
      == joined(old sent, @meaning().destination(path))

    goes_on = match @read_piece(edit at) {
      :text(fixed) => send(fixed, edit sent, emit)
      :segments(first, last) =>
        segments_of(path, first, last) is some(copied) and @send_copy(copied, edit sent, emit)
      :id => @id_and_title(path) is some((id, _)) and send(id, edit sent, emit)
      :title => @id_and_title(path) is some((_, title)) and @send_copy(title, edit sent, emit)
    }

    if not goes_on { return false }
  }

  true
}

pub fn Rewrite.id_and_title(self, path: [u8]) -> ([u8], [u8])? {
  claim result == @meaning().id_and_title(path)

  cut = try @cut
  cut.id_and_title(try segments_of(path, -cut.from_end, -cut.from_end))
}

inline fn Rewrite.send_copy(self, text: [u8], edit sent: Sent, emit: fn([u8]) -> Bool) -> Bool {
  cut = @cut else return @respell(text, edit sent, emit)
  @respell(cut.tidied(text, @is_lowercased), edit sent, emit)
}

inline fn Rewrite.respell(self, text: [u8], edit sent: Sent, emit: fn([u8]) -> Bool) -> Bool {
  var rest = text
  loop {
    invariant sent + @meaning().spelling.of(rest) == old sent + @meaning().spelling.of(text)

    (kept, next) = @next_swap(rest)
    goes_on = if @is_lowercased {
      send_lowercased(kept, edit sent, emit)
    } else {
      send(kept, edit sent, emit)
    }

    if not goes_on { return false }
    (put, after) = next else return true
    if not send(put, edit sent, emit) { return false }
    rest = after
  }
}

// Returns the text before the first swap. If there is one, it also returns what that puts in, and
// the text after it.
inline fn Rewrite.next_swap(self, text: [u8]) -> ([u8], ([u8], [u8])?) {
  spec spelling = @meaning().spelling
  claim spelling.of(text)
    == spelling.cased(result.0)
      + if result.1 is some((put, after)) { put + spelling.of(after) } else { [] }

  if @swap_count == 0 {
    proof no_swap_before(spelling, text, text.size)
    return (text, none)
  }

  for at, byte in text {
    invariant every earlier in 0..at { spelling.swap_at(text[earlier..]) is none }

    for index, swap in @swaps[..@swap_count] {
      invariant every earlier in 0..index { not fits(spelling.swaps[earlier].0, text[at..]) }

      if swap.find.first() == byte and text[at..].strip_prefix(swap.find) is some(after) {
        prove spelling.swap_at(text[at..]) == index
        proof no_swap_before(spelling, text, at)
        return (text[..at], (swap.put, after))
      }
    }
  }

  (text, none)
}

inline fn send_lowercased(text: [u8], edit sent: Sent, emit: fn([u8]) -> Bool) -> Bool {
  var lowered = [u8(0); 64], rest = text
  while not rest.is_empty() {
    invariant sent + lowercased(rest) == old sent + lowercased(text)

    chunk = rest.first_items(64)
    for at, byte in chunk { lowered[at] = byte.lower_ascii() }

    prove lowercased(rest) == lowered[..chunk.size] + lowercased(rest[chunk.size..])
    if not send(lowered[..chunk.size], edit sent, emit) { return false }
    rest = rest[chunk.size..]
  }

  true
}

inline fn send(part: [u8], edit sent: Sent, emit: fn([u8]) -> Bool) -> Bool {
  goes_on = emit(part)
  sent = proof_only(sent + part)
  goes_on
}

inline fn Rewrite.read_piece(self, edit at: Size) -> Piece fails Damaged {
  claim succeeds == (piece_at(@pieces, old at, @cut is not none) is not none)
  claim if succeeds and piece_at(@pieces, old at, @cut is not none) is some((piece, end)) {
    at == end and match result {
      :text(fixed) => piece == :text(fixed)
      :segments(first, last) => piece == :segments(first, last)
      :id => piece == :id
      :title => piece == :title
    }
  }

  head = read_number(@pieces, edit at)
  if head == 0 and @cut is not none {
    return if read_number(@pieces, edit at) == 0 { :id } else { :title }
  }

  if head % 2 == 0 { return :text(read_bytes(@pieces, edit at, head / 2)) }
  :segments(
    leb128.from_zigzag(u64(head / 2)),
    leb128.from_zigzag(u64(read_number(@pieces, edit at))),
  )
}

// Reads a varint, and then that many bytes.
pub inline fn read_sized(bytes: [u8], edit at: Size) -> [u8] fails Damaged {
  claim succeeds == (sized_at(bytes, old at) is not none)
  claim if succeeds { sized_at(bytes, old at) == (result, at) }

  size = read_number(bytes, edit at)
  read_bytes(bytes, edit at, size)
}

inline fn read_bytes(bytes: [u8], edit at: Size, size: Size) -> [u8] fails Damaged {
  taken = bytes.slice(at, at + size) else fail Damaged {}
  at += size
  taken
}

pub fn segments_of(path: [u8], first: Int, last: Int) -> [u8]? {
  claim result == segments_between(path, first, last)

  start = try segment_start(path, first)
  proof segment_has_no_separator(path, path.size, starts(path).size - 1)
  if last == -1 { return path[start..] }
  last_start = try segment_start(path, last)
  if last_start < start { return none }
  path[start..last_start + path[last_start..].find_in_or_end(separators)]
}

fn segment_start(path: [u8], number: Int) -> Size? {
  claim if result is some(start) { start <= path.size }
  claim result == start_of(path, number)

  if number == 0 { return 0 }
  var passed = 0
  if number > 0 {
    for at, byte in path {
      invariant passed < number and passed + 1 == starts_within(path, at).size

      proof starts_only_grow(path, at + 1, path.size)
      passed += Int(separators.has(byte))
      if passed == number { return at + 1 }
    }

    return none
  }

  for at, byte in reverse path {
    invariant passed > number and passed == starts_within(path, at).size - starts(path).size

    passed -= Int(separators.has(byte))
    if passed == number { return at + 1 }
  }

  if passed - 1 == number { 0 } else { none }
}
