// Reads the list of moves. Each line has an old path and a new one, with spaces or tabs between.
must not panic

// An old path, and where it's sent.
pub data Move { path: [u8], destination: [u8] }

// Sorted moves point all over the input, so a loop over them asks for each one a little early.
pub inline fn prefetch_after(moves: [Move], at: Size) {
  move = moves.get(at + 8) else return
  move.path.prefetch(0)
  move.destination.prefetch(0)
  move.destination.prefetch(move.destination.size - 1)
}

// A move as the list gives it, before any chain is followed.
pub data Listing { path: [u8], destination: [u8], line: Size }

pub table Fault     | message: Str {
  not_two_paths     | "expected an old path and a new one, with spaces or tabs between them"
  control_character | "a path can't contain a control character"
}

pub data BadLine { line: Size, fault: Fault }

const byte_order_mark: [u8; 3] = [0xef, 0xbb, 0xbf]
const blanks = ascii_set(" \t")
const not_in_paths = ascii_set_where(c => c <= ' ' or c == 0x7f)

// One bad line fails the whole list, since skipping it could change where other chains end.
pub fn parse(input: [u8]) -> List<Listing> fails BadLine {
  var listings = List<Listing>()
  for index, raw in (input.strip_prefix(byte_order_mark) else input).lines() {
    line = index + 1
    text = raw.trim_chars(blanks)
    if text.is_empty() or text[0] == '#' { continue }

    (path, rest) = first_word(text) else fail BadLine { line, fault: :control_character }
    (destination, extra) = first_word(rest) else fail BadLine { line, fault: :control_character }
    if destination.is_empty() or not extra.is_empty() {
      fail BadLine { line, fault: :not_two_paths }
    }

    listings.push(Listing { path, destination, line })
  }

  listings
}

// Returns the first word and what follows its blanks, or none if it ends at a control character.
fn first_word(text: [u8]) -> ([u8], [u8])? {
  end = text.find_in_or_end(not_in_paths)
  if end < text.size and not blanks.has(text[end]) { return none }
  (text[..end], text[text.skip(end, blanks)..])
}
