// Blanks at either end of a text make no difference to its words.
part of moves

proof fn trimming_keeps_words(text: [u8]) {
  claim words(text.trim_chars(blanks)) == words(text)

  kept = text.trim_end_chars(blanks)
  trailing_blanks(text, kept.size)
}

proof fn leading_blanks(text: [u8], start: Int, end: Int) {
  require 0 <= start <= end <= text.size, every at in start..end { is_blank(text[at]) }
  decreases end - start
  claim words(text[start..]) == words(text[end..])

  if start < end { leading_blanks(text, start + 1, end) }
}

proof fn trailing_blanks(text: [u8], size: Int) {
  require 0 <= size <= text.size, every at in size..text.size { is_blank(text[at]) }
  decreases size
  claim words(text[..size]) == words(text)

  if size == 0 {
    // A text that's all blanks has no words.
    leading_blanks(text, 0, text.size)
  } else if is_blank(text[0]) {
    trailing_blanks(text[1..], size - 1)
  } else {
    end = text.find_where(byte => is_blank(byte)) else text.size
    trailing_blanks(text[end..], size - end)
  }
}
