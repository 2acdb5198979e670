// Why a proposal that respells nothing gives its move's destination, without being tried.
part of proposer

// The spans are the path's segments, as a rewrite numbers them.
spec fn is_split(path: [u8], spans: [Span]) -> Bool {
  spans.size == starts(path).size and every number, span in spans {
    0 <= span.start <= span.end <= path.size
      and span.start == starts(path)[number]
      and span.end == if number + 1 < spans.size { starts(path)[number + 1] - 1 } else { path.size }
  }
}

// Each new segment that has a source is equal to it.
spec fn Proposer.copies_exactly(self, move: Move) -> Bool {
  is_split(move.path, @old_segments)
    and is_split(move.destination, @new_segments)
    and @sources.size == @new_segments.size
    and every index in 0..@sources.size {
      if @sources[index] is some(source) {
        0 <= source < @old_segments.size
          and move.path[@old_segments[source].start..@old_segments[source].end]
            == move.destination[@new_segments[index].start..@new_segments[index].end]
      }
    }
}

// The old segments from `first` to `last` spell the destination from `start` to the end of the new
// segment at `index`.
spec fn Proposer.is_copy(self, move: Move, first: Int, last: Int, start: Int, index: Int) -> Bool {
  0 <= first <= last < @old_segments.size
    and 0 <= index < @new_segments.size
    and 0
      <= @old_segments[first].start
      <= @old_segments[last].start
      <= @old_segments[last].end
      <= move.path.size
    and 0 <= start <= @new_segments[index].end <= move.destination.size
    and move.path[@old_segments[first].start..@old_segments[last].end]
      == move.destination[start..@new_segments[index].end]
}

proof fn copy_grows(proposer: Proposer, move: Move, first: Int, last: Int, start: Int, index: Int) {
  require proposer.copies_exactly(move), proposer.is_copy(move, first, last, start, index)
  require index + 1 < proposer.sources.size, proposer.sources[index + 1] == last + 1
  require move.path.get(proposer.old_segments[last].end)
    == move.destination.get(proposer.new_segments[index].end)
  claim proposer.is_copy(move, first, last + 1, start, index + 1)

  (from, to) = (proposer.old_segments[last + 1], proposer.new_segments[index + 1])
  around_byte(move.path, proposer.old_segments[first].start, from.start - 1, from.end)
  around_byte(move.destination, start, to.start - 1, to.end)
}

proof fn around_byte(text: [u8], start: Int, at: Int, end: Int) {
  require 0 <= start <= at < end <= text.size
  claim text[start..end] == text[start..at] + [text[at]] + text[at + 1..end]
}

proof fn spans_are_segments(path: [u8], spans: [Span], first: Int, last: Int) {
  require is_split(path, spans),
    0 <= first <= last < spans.size,
    spans[first].start <= spans[last].start
  claim segments_between(path, first, last) == path[spans[first].start..spans[last].end]

  rewrites.segment_has_no_separator(path, path.size, last)
  prove path[spans[last].start..].find_in_or_end(separators) == spans[last].end - spans[last].start
}
