// Finds the words and the numbers in a page's name, such as "123-Big%20Anvil.html".
import ./cuts { starts_inner_word }

pub const punctuation = ascii_set_where(c => not (c.is_letter() or c.is_digit()))
const digits = ascii_set("0123456789")

pub const escaped_space = "%20"

pub data Span { start: Int, end: Int }

pub fn Span.of(self, text: [u8]) -> [u8] { text[@start..@end] }
pub fn Span.size(self) -> Int { @end - @start }
pub fn Span.overlaps(self, other: Span) -> Bool { @start < other.end and other.start < @end }

// Where a name breaks into words. The three ways differ on purpose, since each serves a kind of
// rewrite, and using another would change what's learned. In "Big%20RedSaw":
//
// - `punctuation` finds "Big" and "20RedSaw". It's for respelling.stet, whose rewrites need no cut.
//   Those can't split at capitals, and a name with "%20" is left for a cut to explain.
// - `gaps` finds "Big" and "RedSaw". It's for where a title may start, which isn't within a name
//   that's run together.
// - `gaps_and_capitals` finds "Big", "Red" and "Saw". It's for matching a title's words with the
//   new name's, as a cut may put a divider between them.
pub table Breaks    | at_escaped_space: Bool | at_capitals: Bool {
  punctuation       | false                  | false
  gaps              | true                   | false
  gaps_and_capitals | true                   | true
}

// Returns where the gap at `start` ends. A gap is a run of punctuation and escaped spaces.
pub fn gap_end(text: [u8], start: Int) -> Int {
  var at = start
  while at < text.size and punctuation.has(text[at]) {
    at += if text[at..].starts_with(escaped_space) { escaped_space.size } else { 1 }
  }

  at
}

// Returns where the word at `start` ends, which is `start` if there's none. An accented letter is
// part of its word.
pub inline fn word_end(text: [u8], start: Int, breaks: Breaks) -> Int {
  rest = text[start..]
  if not breaks.at_capitals { return start + rest.find_in_or_end(punctuation) }
  for at, byte in rest {
    if punctuation.has(byte) or starts_inner_word(rest, at) { return start + at }
  }

  text.size
}

// Returns the first word at or after `from`.
pub inline fn word_from(text: [u8], from: Int, breaks: Breaks) -> Span? {
  start = if breaks.at_escaped_space { gap_end(text, from) } else { text.skip(from, punctuation) }
  if start == text.size { none } else { Span { start, end: word_end(text, start, breaks) } }
}

pub fn words_of(text: [u8], breaks: Breaks) -> List<Span> {
  var found = List<Span>()
  while word_from(text, found.last()?.end else 0, breaks) is some(word) { found.push(word) }
  found
}

// Returns what's left without the punctuation at either end, unless that's nothing.
pub fn without_punctuation(text: [u8]) -> Span? {
  last = try text.find_last_where(byte => not punctuation.has(byte))
  Span { start: text.skip(0, punctuation), end: last + 1 }
}

pub fn is_number(text: [u8]) -> Bool { not text.is_empty() and text.skip(0, digits) == text.size }

// Returns each run of digits, but for those of an escaped space.
pub fn numbers_of(text: [u8]) -> List<Span> {
  var found = List<Span>(), at = gap_end(text, 0)
  while at < text.size {
    end = text.skip(at, digits)
    if end > at { found.push(Span { start: at, end }) }
    at = gap_end(text, max(end, at + 1))
  }

  found
}

// Returns the name without an extension such as ".html" or ".mp3".
pub fn stem_of(name: [u8]) -> [u8] {
  (stem, some(extension)) = name.cut_last('.') else return name
  is_extension = extension.first() is some(first)
    and first.is_letter()
    and extension.find_in(punctuation) is none
  if is_extension { stem } else { name }
}
