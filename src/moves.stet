// Reads the list of moves. Each line has an old path and a new one, with spaces or tabs between.
must not panic

part proofs/moves

// An old path, and where it's sent.
pub data Move { path: [u8], destination: [u8] }

// Sorted moves point all over the input, so a loop over them asks for each one a little early.
pub inline fn prefetch_after(moves: [Move], at: Size) { prefetch(moves, at + 8) }
pub inline fn prefetch_before(moves: [Move], at: Size) { prefetch(moves, at - 8) }

inline fn prefetch(moves: [Move], at: Int) {
  move = moves.get(at) else return
  move.path.prefetch(0)
  move.destination.prefetch(0)
  move.destination.prefetch(move.destination.size - 1)
}

// A move as the list gives it, before any chain is followed.
pub data Listing { path: [u8], destination: [u8], line: Size }

pub table Fault     | message: Str {
  not_two_paths     | "expected an old path and a new one, with spaces or tabs between them"
  control_character | "a path can't contain a control character"
  byte_order_mark   | "a path can't start with a byte-order mark"
  no_page           | "a destination needs a page before its #"
  lone_cr           | "a line has to end with LF or CR LF, and not with CR alone"
  no_line_end       | "there's no line end, so the list may be cut short. If it's whole, add a newline at its end"
}

pub data BadLine { line: Size, fault: Fault }
pub data NoMoves {}

const byte_order_mark: [u8; 3] = [0xef, 0xbb, 0xbf]
const blanks = ascii_set(" \t")
const not_in_paths = ascii_set_where(c => c <= ' ' or c == 0x7f)

// Like `parse`, but also refuses what a failed export leaves behind.
pub fn parse_whole(input: [u8]) -> List<Listing> fails BadLine | NoMoves {
  spec lines = input.line_list().map(line => without_mark(line))
  spec are_lines_good = every line in lines { is_skipped(line) or is_move(line) }
  claim succeeds
    == (are_lines_good and input.last() == '\n' and any line in lines { is_move(line) })

  // A bad line is named first, and then a missing line end.
  claim if not are_lines_good { fails BadLine(bad) and is_first_bad_line(lines, bad.line) }
  claim if are_lines_good and input.size > 0 and input.last() != '\n' {
    fails BadLine(bad) and bad.line == lines.size and bad.fault is :no_line_end
  }

  listings = parse(input)
  if not input.is_empty() and not input.ends_with("\n") {
    fail BadLine { line: input.lines().size, fault: :no_line_end }
  }

  if listings.is_empty() { fail NoMoves {} }
  listings
}

// One bad line fails the whole list, since skipping it could change where other chains end.
pub fn parse(input: [u8]) -> List<Listing> fails BadLine {
  // A line means the same wherever it is, so lists can be joined.
  spec lines = input.line_list().map(line => without_mark(line))

  // A list is refused just if it has a bad line, and the first of those is named.
  claim succeeds == every line in lines { is_skipped(line) or is_move(line) }
  claim if fails bad { is_first_bad_line(lines, bad.line) }
  claim if succeeds { are_read_from(result, lines, lines.size) }

  var listings = List<Listing>()
  for index, raw in input.lines() {
    invariant every at in 0..index { is_skipped(lines[at]) or is_move(lines[at]) }
    invariant are_read_from(listings, lines, index)

    line = index + 1
    (path, destination) = parse_line(raw.strip_prefix(byte_order_mark) else raw, line) else continue
    listings.push(Listing { path, destination, line })
  }

  listings
}

// Returns the line's two paths, or none if it's blank or a comment.
fn parse_line(raw: [u8], line: Size) -> ([u8], [u8])? fails BadLine {
  claim succeeds == (is_skipped(raw) or is_move(raw))
  claim if fails bad { bad.line == line }
  claim if succeeds { (result is none) == is_skipped(raw) }
  claim if succeeds and result is some((path, destination)) { words(raw) == [path, destination] }

  text = raw.trim_chars(blanks)
  proof trimming_keeps_words(raw)
  if text.is_empty() { return none }
  if text[0] == '#' {
    if raw.has('\r') { fail BadLine { line, fault: :lone_cr } }
    return none
  }

  (path, rest) = first_word(text, line)
  (destination, extra) = first_word(rest, line)
  if destination.is_empty() or not extra.is_empty() { fail BadLine { line, fault: :not_two_paths } }
  if destination[0] == '#' { fail BadLine { line, fault: :no_page } }

  (path, destination)
}

// Returns the first word and what follows its blanks. It fails if that word isn't a path.
fn first_word(text: [u8], line: Size) -> ([u8], [u8]) fails BadLine {
  proved require text.is_empty() or not is_blank(text[0])
  claim if succeeds and result is (word, rest) {
    (rest.is_empty() or not is_blank(rest[0]))
      and if text.is_empty() {
        word.is_empty() and rest.is_empty()
      } else {
        is_path(word) and words(text) == [word] + words(rest)
      }
  }

  claim if fails bad {
    bad.line == line and words(text).size > 0 and not is_path(words(text)[0])
  }

  end = text.find_in_or_end(not_in_paths)
  if end < text.size and not blanks.has(text[end]) {
    fail BadLine { line, fault: :control_character }
  }

  if text[..end].starts_with(byte_order_mark) { fail BadLine { line, fault: :byte_order_mark } }
  proof leading_blanks(text, end, text.skip(end, blanks))
  (text[..end], text[text.skip(end, blanks)..])
}

spec fn is_blank(byte: u8) -> Bool { byte == ' ' or byte == '\t' }

// The runs of bytes between blanks.
spec fn words(text: [u8]) -> List<List<u8>> {
  decreases text.size

  if text.is_empty() { return [] }
  if is_blank(text[0]) { return words(text[1..]) }
  end = text.find_where(byte => is_blank(byte)) else text.size
  [text[..end]] + words(text[end..])
}

spec fn without_mark(text: [u8]) -> List<u8> { text.strip_prefix([0xef, 0xbb, 0xbf]) else text }

pub spec fn is_path(word: [u8]) -> Bool {
  word.size > 0
    and not word.starts_with([0xef, 0xbb, 0xbf])
    and every byte in word { byte > ' ' and byte != 0x7f }
}

// An editor would show what follows a CR as another line, so a comment can't hide that.
spec fn is_skipped(line: [u8]) -> Bool {
  words(line).is_empty() or (words(line)[0].first() == '#' and not line.has('\r'))
}

spec fn is_move(line: [u8]) -> Bool {
  words(line) is [path, destination]
    and path.first() != '#'
    and destination.first() != '#'
    and is_path(path)
    and is_path(destination)
}

spec fn is_first_bad_line(lines: [List<u8>], number: Int) -> Bool {
  0 < number <= lines.size
    and not (is_skipped(lines[number - 1]) or is_move(lines[number - 1]))
    and every at in 0..number - 1 { is_skipped(lines[at]) or is_move(lines[at]) }
}

// Of the first `count` lines, each that isn't skipped has one listing, in order, with its two
// paths.
spec fn are_read_from(listings: [Listing], lines: [List<u8>], count: Int) -> Bool {
  require 0 <= count <= lines.size

  none_is_made_up = every each in listings {
    0 < each.line <= count
      and not is_skipped(lines[each.line - 1])
      and words(lines[each.line - 1]) == [each.path, each.destination]
  }

  none_is_lost = every at in 0..count {
    is_skipped(lines[at]) or any each in listings { each.line == at + 1 }
  }

  none_is_made_up
    and none_is_lost
    and every at in 1..listings.size { listings[at - 1].line < listings[at].line }
}
