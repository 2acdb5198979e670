// Finds the words and the numbers in a page's name, such as "123-Big%20Anvil.html".
pub const punctuation = ascii_set_where(c => not (c.is_letter() or c.is_digit()))
const digits = ascii_set("0123456789")

pub const escaped_space = "%20"

pub data Span { start: Int, end: Int }

pub fn Span.of(self, text: [u8]) -> [u8] { text[@start..@end] }
pub fn Span.size(self) -> Int { @end - @start }
pub fn Span.overlaps(self, other: Span) -> Bool { @start < other.end and other.start < @end }

// Returns where the gap at `start` ends. A gap is a run of punctuation and escaped spaces.
pub fn gap_end(text: [u8], start: Int) -> Int {
  var at = start
  while at < text.size and punctuation.has(text[at]) {
    at += if text[at..].starts_with(escaped_space) { escaped_space.size } else { 1 }
  }

  at
}

// Returns the first word at or after `from`. An accented letter is part of its word.
pub fn word_from(text: [u8], from: Int) -> Span? {
  start = gap_end(text, from)
  if start == text.size { return none }
  Span { start, end: start + text[start..].find_in_or_end(punctuation) }
}

pub fn words_of(text: [u8]) -> List<Span> {
  var found = List<Span>()
  while word_from(text, found.last()?.end else 0) is some(word) { found.push(word) }
  found
}

pub fn is_number(text: [u8]) -> Bool { not text.is_empty() and text.skip(0, digits) == text.size }

// Returns each run of digits, but for those of an escaped space.
pub fn numbers_of(text: [u8]) -> List<Span> {
  var found = List<Span>(), at = gap_end(text, 0)
  while at < text.size {
    end = text.skip(at, digits)
    if end > at { found.push(Span { start: at, end }) }
    at = gap_end(text, max(end, at + 1))
  }

  found
}

// Returns the name without an extension such as ".html" or ".mp3".
pub fn stem_of(name: [u8]) -> [u8] {
  (stem, some(extension)) = name.cut_last('.') else return name
  is_extension = extension.first() is some(first)
    and first.is_letter()
    and extension.find_in(punctuation) is none
  if is_extension { stem } else { name }
}
