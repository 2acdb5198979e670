// Compares a segment with a respelled one, word by word, as in "Acme_Saw.html" and "zenith-saw".
// What it finds is only a guess, which the caller has to try.
import ./cuts { Cut }
import ./rewrites { Swap, max_swaps }
import ./words { escaped_space, without_punctuation, word_from }

// How many words may be passed over, on each side, in search of one that the segments share.
pub const lookahead = 6

// The changes that have been seen in a move's segments.
pub type Spelling {
  is_lowercased: Bool = false,
  swaps: [Swap; max_swaps] = [Swap { find: "", put: "" }; max_swaps],
  swap_count: Size = 0,
}

// How many bytes were added at the start of a segment and at its end, which no swap can do.
pub data Added { before: Int, after: Int }

pub fn Spelling.new() -> Spelling { Spelling {} }

pub fn Spelling.put(self, edit code: List<u8>) {
  rewrites.put_spelling(edit code, @is_lowercased, @swaps[..@swap_count])
}

pub fn Spelling.put_with_cut(self, edit code: List<u8>, cut: Cut) {
  rewrites.put_cut_spelling(edit code, @is_lowercased, @swaps[..@swap_count])
  cut.put(edit code)
}

pub fn Spelling.swaps_spaces(self) -> Bool {
  @swaps[..@swap_count].any(swap => swap.find.contains(escaped_space))
}

pub fn Spelling.drops_text(self) -> Bool { @swaps[..@swap_count].any(swap => swap.put.is_empty()) }

pub fn Spelling.note_lower_case(edit self) { @is_lowercased = true }

// Notes what has changed. Returns none, and notes nothing, if the segments share no word.
pub fn Spelling.compare(edit self, take old_segment: [u8], take new_segment: [u8]) -> Added? {
  var shared = try first_shared_word(old_segment, new_segment)
  var old_rest = old_segment, new_rest = new_segment
  before = @note_gap(old_rest[..shared.old_at], new_rest[..shared.new_at])
  loop {
    old_end = shared.old_at + shared.size
    new_end = shared.new_at + shared.size
    if old_rest[shared.old_at..old_end] != new_rest[shared.new_at..new_end] {
      @is_lowercased = true
    }

    (old_rest, new_rest) = (old_rest[old_end..], new_rest[new_end..])

    shared = first_shared_word(old_rest, new_rest) else break
    _ = @note_gap(old_rest[..shared.old_at], new_rest[..shared.new_at])
  }

  Added { before, after: @note_gap(old_rest, new_rest) }
}

// Notes the change to what's between two shared words. If there was nothing there, it returns how
// many bytes were added. "_acme_" to "-zenith-" is taken apart, as each change may also come alone.
fn Spelling.note_gap(edit self, take old_gap: [u8], take new_gap: [u8]) -> Int {
  if old_gap.is_empty() { return new_gap.size }
  if old_gap == new_gap { return 0 }

  if without_punctuation(old_gap) is some(old_words)
      and without_punctuation(new_gap) is some(new_words)
      and (old_words.start == 0) == (new_words.start == 0)
      and (old_words.end == old_gap.size) == (new_words.end == new_gap.size) {
    @note_swap(old_gap[..old_words.start], new_gap[..new_words.start])
    @note_swap(old_words.of(old_gap), new_words.of(new_gap))
    @note_swap(old_gap[old_words.end..], new_gap[new_words.end..])
  } else {
    @note_swap(old_gap, new_gap)
  }

  0
}

// Swaps are kept longest first, so that the order in which they're seen makes no difference.
pub fn Spelling.note_swap(edit self, take find: [u8], take put: [u8]) {
  if find == put or @swap_count == max_swaps { return }
  if @swaps[..@swap_count].any(swap => swap.find == find) { return }

  var at = @swap_count
  while at > 0 and (find.size, find) > (@swaps[at - 1].find.size, @swaps[at - 1].find) {
    @swaps[at] = @swaps[at - 1]
    at -= 1
  }

  @swaps[at] = Swap { find, put }
  @swap_count += 1
}

data SharedWord { old_at: Int, new_at: Int, size: Int }

fn first_shared_word(old_text: [u8], new_text: [u8]) -> SharedWord? {
  var old_end = 0
  for _ in 0..lookahead {
    old_word = try word_from(old_text, old_end, :punctuation)
    old_end = old_word.end
    var new_end = 0
    for _ in 0..lookahead {
      new_word = word_from(new_text, new_end, :punctuation) else break
      new_end = new_word.end
      if new_word.size() == old_word.size()
          and is_same_word(old_word.of(old_text), new_word.of(new_text)) {
        return SharedWord { old_at: old_word.start, new_at: new_word.start, size: old_word.size() }
      }
    }
  }

  none
}

// A word may have lost its capitals, but not gained any.
pub fn is_same_word(old_word: [u8], new_word: [u8]) -> Bool {
  old_word == new_word
    or (old_word.equals_no_case_ascii(new_word) and not new_word.any(byte => byte is 'A'..='Z'))
}
