// Describes one move as a rewrite, in the way that's likeliest to fit other moves too.
part proofs/proposer

import ./moves { Move }
import ./respelling { Spelling }
import ./rewrites {
  destination_by, plain_destination, segments_between, separators, starts, starts_within,
}
import ./words { Span }

// Matching segments takes quadratic time, so a move with more than this is just spelled out.
const max_segments = 64

// Which of the old path's segments a proposal copies.
pub type Copying =
  | only_unchanged
  | respelled_too  // Also those whose spelling has changed in a way that a few swaps explain.

// Holds only scratch space, so that a million moves need no allocation each.
pub type Proposer {
  old_segments: List<Span> = [],
  new_segments: List<Span> = [],
  sources: List<Int?> = [],  // For each new segment, the old one that it's copied from.
}

pub fn Proposer.new() -> Proposer { Proposer {} }

// Sets `code` to a rewrite that copies the segments that it can, and has the rest as fixed text.
pub fn Proposer.propose(edit self, move: Move, copying: Copying, edit code: List<u8>) {
  claim gives(code, move)

  split(move.path, edit @old_segments)
  split(move.destination, edit @new_segments)
  @sources.clear()
  @sources.grow_to(@new_segments.size, none)

  var spelling = Spelling(), is_guess = false
  if max(@old_segments.size, @new_segments.size) <= max_segments {
    @match_equal_segments(move)
    is_guess = copying is :respelled_too and @match_respelled_segments(move, edit spelling)
  }

  code.clear()
  spelling.put(edit code)
  @put_pieces(move, edit code)
  proof rewrites.plain_code(code, move.path)
  if is_guess and not explains(code, move) { @propose(move, :only_unchanged, edit code) }
}

// Whether the rewrite gives the move's destination.
pub spec fn gives(code: [u8], move: Move) -> Bool {
  destination_by(code, move.path) == move.destination
}

// For code that this program has just made, which can't be damaged.
pub fn explains(code: [u8], move: Move) -> Bool {
  claim result == gives(code, move)

  rewrites.decode(code).explains(move.path, move.destination) catch _ {
    panic("a rewrite was proposed that can't be read")
  }
}

// Returns the segments of the move's path and of its destination, unless either has too many.
pub inline fn split_move(move: Move) -> (List<Span>, List<Span>)? {
  var old_segments = List<Span>(), new_segments = List<Span>()
  split(move.path, edit old_segments)
  split(move.destination, edit new_segments)
  if max(old_segments.size, new_segments.size) > max_segments { return none }
  (old_segments, new_segments)
}

fn split(path: [u8], edit segments: List<Span>) {
  claim is_split(path, segments)

  segments.clear()
  var start = 0
  for at, byte in path {
    invariant starts_within(path, at) == segments.map(span => span.start) + [start]
    invariant every number, span in segments {
      span.start <= span.end and span.end + 1 == starts_within(path, at)[number + 1]
    }

    if separators.has(byte) {
      segments.push(Span { start, end: at })
      start = at + 1
    }
  }

  segments.push(Span { start, end: path.size })
}

// Where a segment appears twice, as in /2019/05/05, the one that carries on a copy is preferred.
fn Proposer.match_equal_segments(edit self, move: Move) {
  proved require @copies_exactly(move)
  claim @copies_exactly(move)

  for index, span in @new_segments {
    segment = span.of(move.destination)
    if index > 0
        and @sources[index - 1] is some(before)
        and @old_segments.get(before + 1) is some(next)
        and next.of(move.path) == segment {
      @sources[index] = before + 1
    } else if not segment.is_empty() {
      @sources[index] = @old_segments.find_where(each => each.of(move.path) == segment)
    }
  }
}

// Returns whether it matched any. It shrinks each new segment's span to the part that's copied.
fn Proposer.match_respelled_segments(edit self, take move: Move, edit spelling: Spelling) -> Bool {
  claim result or (identical(self, old self) and identical(spelling, old spelling))

  var has_matched = false
  for index in reverse 0..@new_segments.size {
    invariant has_matched or (identical(self, old self) and identical(spelling, old spelling))

    if @sources[index] is not none { continue }
    span = @new_segments[index]
    for source in reverse 0..@old_segments.size {
      if @sources.has(source) { continue }
      added = spelling.compare(@old_segments[source].of(move.path), span.of(move.destination))
        else continue
      @new_segments[index] = Span { start: span.start + added.before, end: span.end - added.after }
      @sources[index] = source
      has_matched = true
      break
    }
  }

  has_matched
}

fn Proposer.put_pieces(self, move: Move, edit code: List<u8>) {
  spec is_exact = @copies_exactly(move) and plain_destination(old code, move.path) is some([])
  claim if is_exact { plain_destination(code, move.path) == move.destination }

  var written = 0, index = 0
  while index < @new_segments.size {
    invariant if is_exact {
      plain_destination(code, move.path) == move.destination[..written]
    }

    first = @sources[index] else {
      index += 1
      continue
    }

    rewrites.put_text(edit code, move.destination[written..@new_segments[index].start])
    var last = first
    spec start = @new_segments[index].start
    while @joins_next(move, index, last) {
      invariant if is_exact { @is_copy(move, first, last, start, index) }

      (index, last) = (index + 1, last + 1)
    }

    proof if is_exact { spans_are_segments(move.path, @old_segments, first, last) }
    @put_segments(first, last, edit code)
    written = @new_segments[index].end
    index += 1
  }

  rewrites.put_text(edit code, move.destination[written..])
}

// Whether a copy that has reached this new segment, and this old one, can take the next ones too.
fn Proposer.joins_next(self, move: Move, index: Int, source: Int) -> Bool {
  index + 1 < @sources.size
    and @sources[index + 1] == source + 1
    and @new_segments[index + 1].start == @new_segments[index].end + 1
    and move.path[@old_segments[source].end] == move.destination[@new_segments[index].end]
}

// Counts from the path's end where that's likely to suit deeper paths too: for its last segment
// alone, and for the end of a copy of several, if nothing after them is used.
fn Proposer.put_segments(self, first: Int, last: Int, edit code: List<u8>) {
  claim every path: List<u8> {
    if starts(path).size == @old_segments.size
        and 0 <= first <= last < @old_segments.size
        and plain_destination(old code, path) is some(made)
        and segments_between(path, first, last) is some(copied) {
      plain_destination(code, path) == made + copied
    }
  }

  from_end = last - @old_segments.size
  is_last_used = @sources.all(source => (source else 0) <= last)
  if first == last {
    number = if from_end == -1 { -1 } else { last }
    rewrites.put_segments(edit code, i32(number), i32(number))
  } else {
    rewrites.put_segments(edit code, i32(first), i32(if is_last_used { from_end } else { last }))
  }
}
