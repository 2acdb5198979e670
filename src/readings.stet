// Works out where a folder's rewrite may be taken to send a path, when its moves are judged.
//
// A rewrite is run to the letter, but the rule that it was learned from may have been looser. It
// may have renamed "ace" and left "fireplace" alone, or have given a slash to pages and not to
// files.
import ./automaton { Damaged }
import ./destinations { address_of }
import ./pack { Pack }
import ./rewrites { Piece, Rewrite, Swap, separators }
import ./slashes
import ./words { punctuation }

// What a folder's moves are compared with, which is its commonest rewrite.
pub data Standard { rewrite: Size, slashes: Slashes }

// A pack doesn't say whether it was made with `--slash`, so each folder's pages have to show it.
pub type Slashes =
  | as_written  // They show no sign of it.
  | in_rewrite  // The rewrite gives them their slashes, but would give one to a file too.
  | on_pages    // They have slashes that the rewrite doesn't give, as in a folder of files.

// What one move shows of that.
pub type Ending =
  | slashed  // Its rewrite has put a slash where `--slash` would.
  | bare     // It lacks a slash that `--slash` would put.
  | neither

// Where a renamed word is replaced.
type Reach = whole_words | anywhere

pub fn ending_of(opened: Pack, rewrite: Size, destination: [u8]) -> Ending fails Damaged {
  if slash_in(opened, destination) is :added(_) { return :bare }
  if not slashes.has_wanted_slash(destination) { return :neither }
  if without_slash(opened.rewrite(rewrite).piece_list()) is none { :neither } else { :slashed }
}

// Returns the reading that's most like the move's destination, or none if the rewrite doesn't fit
// its path.
pub fn Standard.nearest(self, opened: Pack, path: [u8], destination: [u8]) -> List<u8>?
    fails Damaged {
  rewrite = opened.rewrite(@rewrite)
  if @slashes is :in_rewrite and rewrite.explains(path, destination) { return copy destination }

  var pieces = rewrite.piece_list()
  if @slashes is :in_rewrite {
    pieces = without_slash(pieces) else panic("it has put a slash")
  }

  var readings = readings_of(pieces, rewrite, path)
  if @slashes is not :as_written {
    readings.append(readings_of(with_whole_name(pieces, path), rewrite, path))
    for edit reading in readings {
      if slash_in(opened, reading) is :added(slashed) { reading = slashed }
    }
  }

  readings.max_by(reading => (reading == destination, likeness(reading, destination)))
}

// What `--slash` would do with this destination, going by the old paths that the pack has.
fn slash_in(opened: Pack, destination: [u8]) -> slashes.Slash fails Damaged {
  slashes.slash_for(destination, path => opened.has(path))
}

// Takes out the slash at the end of the address. Returns none unless that's fixed text.
fn without_slash(pieces: [Piece]) -> List<Piece>? {
  for at, piece in pieces {
    :text(fixed) = piece else continue
    address = address_of(fixed)
    if address.size == fixed.size and at + 1 < pieces.size { continue }
    around = [Piece.text(try address.strip_suffix("/")), Piece.text(fixed[address.size..])]
    return pieces[..at] + around + pieces[at + 1..]
  }

  none
}

// A rewrite that copies just the last segment stands for one that copies a name with any final
// slash or query. It would have been learned that way, if the slashes hadn't set those moves apart.
fn with_whole_name(pieces: [Piece], path: [u8]) -> List<Piece> {
  from pieces

  address = address_of(path)
  name_end = (address.strip_suffix("/") else address).size
  first = -1 - path[name_end..].count(byte => separators.has(byte))
  pieces.map(piece => if piece is :segments(-1, -1) { Piece.segments(first, -1) } else { piece })
}

// How many bytes two texts share at their starts and at their ends.
fn likeness(one: [u8], other: [u8]) -> Int {
  one.common_prefix(other).size + one.reversed().common_prefix(other.reversed()).size
}

fn readings_of(pieces: [Piece], rewrite: Rewrite, path: [u8]) -> List<List<u8>> {
  Reach.all.filter_map(reach => made_of(pieces, rewrite, path, reach))
}

fn made_of(pieces: [Piece], rewrite: Rewrite, path: [u8], reach: Reach) -> List<u8>? {
  var made = List<u8>()
  for piece in pieces {
    made.extend(match piece {
      :text(fixed) => fixed
      :segments(first, last) =>
        respelled(try rewrites.segments_of(path, first, last), rewrite, reach)
      :id => (try rewrite.id_and_title(path)).0
      :title => respelled((try rewrite.id_and_title(path)).1, rewrite, reach)
    })
  }

  made
}

fn respelled(copied: [u8], rewrite: Rewrite, reach: Reach) -> List<u8> {
  text = rewrite.cut?.tidied(copied, rewrite.is_lowercased) else copy copied
  var made = List<u8>(), at = 0
  while at < text.size {
    next = rewrite.swaps[..rewrite.swap_count].first_where(swap => {
      text[at..].starts_with(swap.find)
        and (reach is :anywhere or not is_inside_word(swap, text, at))
    })

    if next is some(swap) {
      made.extend(swap.put)
      at += swap.find.size
    } else {
      made.push(if rewrite.is_lowercased { text[at].lower_ascii() } else { text[at] })
      at += 1
    }
  }

  made
}

// Whether the swap renames a word, as one of "_" or ".html" doesn't, and a letter touches it here.
fn is_inside_word(swap: Swap, text: [u8], at: Int) -> Bool {
  is_word = not punctuation.has(swap.find[0]) and not punctuation.has(swap.find[swap.find.size - 1])
  is_word
    and [at - 1, at + swap.find.size].any(beside => text.get(beside) is some('A'..='Z' | 'a'..='z'))
}
