// Why a proposal that respells nothing gives its move's destination, without being tried.
part of proposer

// The spans are the path's segments, as a rewrite numbers them.
pub spec fn is_split(path: [u8], spans: [Span]) -> Bool {
  spans.size == starts(path).size and every number, span in spans {
    0 <= span.start <= span.end <= path.size
      and span.start == starts(path)[number]
      and span.end == if number + 1 < spans.size { starts(path)[number + 1] - 1 } else { path.size }
  }
}

// Each new segment that has a source is equal to it.
spec fn Proposer.copies_exactly(self, move: Move) -> Bool {
  is_split(move.path, @old_segments)
    and is_split(move.destination, @new_segments)
    and @sources.size == @new_segments.size
    and every index in 0..@sources.size {
      if @sources[index] is some(source) {
        0 <= source < @old_segments.size
          and move.path[@old_segments[source].start..@old_segments[source].end]
            == move.destination[@new_segments[index].start..@new_segments[index].end]
      }
    }
}

// The old segments from `first` to `last` spell the destination from `start` to the end of the new
// segment at `index`.
spec fn Proposer.is_copy(self, move: Move, first: Int, last: Int, start: Int, index: Int) -> Bool {
  0 <= first <= last < @old_segments.size
    and 0 <= index < @new_segments.size
    and 0
      <= @old_segments[first].start
      <= @old_segments[last].start
      <= @old_segments[last].end
      <= move.path.size
    and 0 <= start <= @new_segments[index].end <= move.destination.size
    and move.path[@old_segments[first].start..@old_segments[last].end]
      == move.destination[start..@new_segments[index].end]
}

proof fn spans_are_segments(path: [u8], spans: [Span], first: Int, last: Int) {
  require is_split(path, spans),
    0 <= first <= last < spans.size,
    spans[first].start <= spans[last].start
  claim segments_between(path, first, last) == path[spans[first].start..spans[last].end]

  rewrites.segment_has_no_separator(path, path.size, last)
}
