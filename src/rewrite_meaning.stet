// What a rewrite's code means, written as plainly as it can be. None of this runs. `apply` and
// `explains` are both proved to agree with it, and so with each other.
part of rewrites

// Where this code sends the path, unless it's damaged or doesn't fit the path.
pub spec fn destination_by(code: [u8], path: [u8]) -> [u8]? {
  opaque

  (try meaning_of(code)).destination(path)
}

// The same, but only for code that respells nothing.
pub spec fn plain_destination(code: [u8], path: [u8]) -> [u8]? {
  opaque

  if code.first() == 0 { plain(code[1..]).destination(path) } else { none }
}

spec fn plain(pieces: [u8]) -> Meaning {
  Meaning { spelling: Spelling { is_lowercased: false, swaps: [] }, cut: none, pieces }
}

pub spec data Meaning { spelling: Spelling, cut: PlainCut?, pieces: List<u8> }
pub spec data Spelling { is_lowercased: Bool, swaps: List<(List<u8>, List<u8>)> }

pub spec fn meaning_of(code: [u8]) -> Meaning? {
  head = try code.first()
  if head % 16 / 2 > max_swaps or head >= 32 { return none }
  (swaps, swaps_end) = try swaps_in(code, head % 16 / 2)
  spelling = Spelling { is_lowercased: head % 2 == 1, swaps }
  if head < 16 {
    return Meaning { spelling, cut: none, pieces: code[swaps_end..] }
  }

  (cut, cut_end) = try cuts.cut_at(code, swaps_end)
  Meaning { spelling, cut, pieces: code[cut_end..] }
}

pub spec fn Rewrite.meaning(self) -> Meaning {
  swaps = pairs_of(@swaps[..@swap_count])
  Meaning {
    spelling: Spelling { is_lowercased: @is_lowercased, swaps },
    cut: if @cut is some(cut) { cut.meaning() } else { none },
    pieces: @pieces,
  }
}

spec fn pairs_of(swaps: [Swap]) -> List<(List<u8>, List<u8>)> {
  swaps.map(swap => (swap.find, swap.put))
}

// The code's first swaps, and where they end.
spec fn swaps_in(code: [u8], count: Int) -> (List<(List<u8>, List<u8>)>, Int)? {
  claim if result is some((_, end)) { 1 <= end <= max(code.size, 1) }

  if count <= 0 { return ([], 1) }
  (earlier, find_at) = try swaps_in(code, count - 1)
  (find, put_at) = try sized_at(code, find_at)
  (put, end) = try sized_at(code, put_at)
  if find.is_empty() { none } else { (earlier + [(find, put)], end) }
}

pub spec fn sized_at(bytes: [u8], at: Int) -> (List<u8>, Int)? {
  (size, start) = try number_at(bytes, at)
  if start + size > bytes.size { none } else { (bytes[start..start + size], start + size) }
}

pub spec fn Meaning.destination(self, path: [u8]) -> [u8]? { @made_from(0, path) }

// What the pieces from `at` on make of the path.
spec fn Meaning.made_from(self, at: Int, path: [u8]) -> [u8]? {
  decreases @pieces.size - at

  if at >= @pieces.size { return some([]) }
  (piece, end) = try piece_at(@pieces, at, @cut is not none)
  made = match piece {
    :text(fixed) => fixed
    :segments(first, last) => @copy_of(try segments_between(path, first, last))
    :id => (try @id_and_title(path)).0
    :title => @copy_of((try @id_and_title(path)).1)
  }

  joined(made, @made_from(end, path))
}

spec fn Meaning.copy_of(self, text: [u8]) -> [u8] {
  cut = @cut else return @spelling.of(text)
  @spelling.of(cut.tidied(text, @spelling.is_lowercased))
}

spec fn Meaning.id_and_title(self, path: [u8]) -> ([u8], [u8])? {
  cut = try @cut
  cut.id_and_title(try segments_between(path, -cut.from_end, -cut.from_end))
}

spec fn joined(start: [u8], rest: [u8]?) -> [u8]? { start + try rest }

spec type PlainPiece = text(List<u8>) | segments(first: Int, last: Int) | id | title

// The piece at `at`, and where it ends.
spec fn piece_at(pieces: [u8], at: Int, has_cut: Bool) -> (PlainPiece, Int)? {
  claim if result is some((_, end)) { at < end <= pieces.size }

  (head, start) = try number_at(pieces, at)
  if head == 0 and has_cut {
    (which, end) = try number_at(pieces, start)
    return (if which == 0 { :id } else { :title }, end)
  }

  if head % 2 == 1 {
    (last, end) = try number_at(pieces, start)
    return (:segments(signed(head / 2), signed(last)), end)
  }

  end = start + head / 2
  if end > pieces.size { none } else { (:text(pieces[start..end]), end) }
}

spec fn signed(zigzag: Int) -> Int {
  if zigzag % 2 == 0 { zigzag / 2 } else { -(zigzag / 2) - 1 }
}

pub spec fn segments_between(path: [u8], first: Int, last: Int) -> [u8]? {
  (start, last_start) = (try start_of(path, first), try start_of(path, last))
  if last_start < start { return none }
  path[start..last_start + path[last_start..].find_in_or_end(separators)]
}

spec fn start_of(path: [u8], number: Int) -> Int? {
  starts(path).get(if number < 0 { starts(path).size + number } else { number })
}

// Where each of the path's segments starts.
pub spec fn starts(path: [u8]) -> List<Int> { starts_within(path, path.size) }

pub spec fn starts_within(path: [u8], size: Int) -> List<Int> {
  require 0 <= size <= path.size
  claim result.size > 0 and result[0] == 0 and every start in result { 0 <= start <= size }

  if size == 0 { return [0] }
  starts_within(path, size - 1) + if separators.has(path[size - 1]) { [size] } else { [] }
}

spec fn Spelling.of(self, text: [u8]) -> [u8] {
  decreases text.size

  if text.is_empty() { return [] }
  index = @swap_at(text) else return @cased(text[..1]) + @of(text[1..])
  (find, put) = @swaps[index]
  put + @of(text[find.size..])
}

spec fn Spelling.swap_at(self, text: [u8]) -> Int? { @swaps.find_where(swap => fits(swap.0, text)) }

spec fn fits(find: [u8], text: [u8]) -> Bool { find.size > 0 and text.starts_with(find) }

spec fn Spelling.cased(self, text: [u8]) -> [u8] {
  if @is_lowercased { lowercased(text) } else { text }
}

spec fn lowercased(text: [u8]) -> [u8] {
  text.map(byte => if 'A' <= byte <= 'Z' { u8(byte + 32) } else { byte })
}
