// Finds a run of words that an old name and a new one share, as "Big%20Anvil" and "big-anvil" do.
import ./respelling { Spelling, is_same_word, lookahead }
import ./words { Span, gap_end, is_number, stem_of, word_end, word_from }

// Where the words are in each name, and how they've changed.
pub data Run {
  old_place: Span,
  new_place: Span,
  spelling: Spelling = Spelling(),
  divider: [u8] = "",
}

// Returns the longest that could be a title, which is more than a number or an extension.
pub fn longest_run(take old_name: [u8], take new_name: [u8]) -> Run? {
  var longest: Run? = none
  var old_end = 0
  stem = stem_of(old_name)
  for _ in 0..lookahead {
    old_word = word_from(stem, old_end, :gaps) else break
    old_end = old_word.end
    var new_end = 0
    for _ in 0..lookahead {
      new_word = word_from(new_name, new_end, :gaps) else break
      new_end = new_word.end
      if stem[old_word.start].lower_ascii() != new_name[new_word.start].lower_ascii() { continue }

      start = Run {
        old_place: Span { start: old_word.start, end: old_word.start },
        new_place: Span { start: new_word.start, end: new_word.start },
      }

      run = start.extended(old_name, new_name) else continue
      if run.new_place.size() > (longest?.new_place.size() else 0)
          and not is_number(run.new_place.of(new_name)) {
        longest = run
      }
    }
  }

  longest
}

// Adds as many words as match. Returns none unless that reaches the end of a word of the new name.
pub fn Run.extended(take self, take old_name: [u8], take new_name: [u8]) -> Run? {
  var run = self, whole: Run? = none
  loop {
    old_at = run.old_place.end
    old_word = old_name[old_at..word_end(old_name, old_at, :gaps_and_capitals)]
    new_word = new_name[run.new_place.end..].first_items(old_word.size)
    if old_word.is_empty() or not is_same_word(old_word, new_word) { return whole }

    if old_word != new_word { run.spelling.note_lower_case() }
    run.old_place.end += old_word.size
    run.new_place.end += new_word.size

    old_gap = old_name[run.old_place.end..gap_end(old_name, run.old_place.end)]
    new_gap = new_name[run.new_place.end..gap_end(new_name, run.new_place.end)]
    if not new_gap.is_empty() or run.new_place.end == new_name.size { whole = run }

    if old_gap.is_empty() {
      run.divider = new_gap
    } else {
      run.spelling.note_swap(old_gap, new_gap)
    }

    run.old_place.end += old_gap.size
    run.new_place.end += new_gap.size
  }
}
