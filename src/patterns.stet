// How many moves have to share a rewrite before it counts as a pattern.

// A rewrite that fewer moves than this need isn't offered to others. Otherwise one misspelled
// destination could become part of the usual rewrite, as a swap that no other path happens to meet.
pub const min_pattern_size = 3

// A rewrite is rare in a folder if another is used there at least this many times as often.
const rare_ratio = 50

pub fn is_rare(uses: Int, most_uses: Int) -> Bool { uses * rare_ratio <= most_uses }

pub fn is_pattern(uses: Int, most_uses: Int) -> Bool {
  uses >= min_pattern_size and not is_rare(uses, most_uses)
}
