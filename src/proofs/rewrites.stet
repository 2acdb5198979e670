// The lemmas behind the claims on rewrites.
part of rewrites

// If some swaps can be read, so can the first few of them.
proof fn fewer_swaps(code: [u8], fewer: Int, count: Int) {
  require 0 <= fewer <= count
  claim if swaps_in(code, fewer) is none { swaps_in(code, count) is none }

  if fewer < count { fewer_swaps(code, fewer, count - 1) }
}

proof fn starts_only_grow(path: [u8], less: Int, size: Int) {
  require 0 <= less <= size <= path.size
  claim starts_within(path, less).is_prefix_of(starts_within(path, size))

  if less < size { starts_only_grow(path, less, size - 1) }
}

// A segment runs to the first separator after its start, and the next one begins after that.
pub proof fn segment_has_no_separator(path: [u8], size: Int, number: Int) {
  require 0 <= size <= path.size

  spec all = starts_within(path, size)

  require 0 <= number < all.size

  spec end = if number + 1 < all.size { all[number + 1] - 1 } else { size }
  claim all[number] <= end
    and (number + 1 == all.size or separators.has(path[end]))
    and every at in all[number]..end { not separators.has(path[at]) }

  if size > 0 and number < starts_within(path, size - 1).size {
    segment_has_no_separator(path, size - 1, number)
  }
}

// Up to the first swap, only the case of a text changes.
proof fn no_swap_before(spelling: Spelling, text: [u8], end: Int) {
  require 0 <= end <= text.size, every at in 0..end { spelling.swap_at(text[at..]) is none }
  decreases end
  claim spelling.of(text) == spelling.cased(text[..end]) + spelling.of(text[end..])

  if end > 0 { no_swap_before(spelling, text, end - 1) }
}
