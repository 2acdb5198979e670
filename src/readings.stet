// Works out where a folder's rewrite may be taken to send a path, when its moves are judged.
//
// A rewrite is run to the letter, but the rule that it was learned from may have been looser. It
// may have renamed "ace" and left "fireplace" alone, or have given a slash to pages and not to
// files.
import ./automaton { Damaged }
import ./destinations { address_of }
import ./pack { Pack }
import ./rewrites { Piece, Rewrite, Swap, separators }
import ./slash_signs { Signs, slash_in }
import ./words { punctuation }

// What a folder's moves are compared with, which is its commonest rewrite.
pub data Standard { rewrite: Size, slashes: Signs }

// Where a renamed word is replaced.
type Reach = whole_words | anywhere

// Returns the reading that's most like the move's destination, or none if the rewrite doesn't fit
// its path.
pub fn Standard.likeliest(self, opened: Pack, path: [u8], destination: [u8]) -> List<u8>?
    fails Damaged {
  rewrite = opened.rewrite(@rewrite)
  if @slashes.in_rewrite and rewrite.explains(path, destination) { return copy destination }

  as_saved = rewrite.piece_list()
  pieces = @slashes.unslashed(as_saved)
    else return most_like(destination, readings_of(as_saved, rewrite, path))

  var readings = readings_of(pieces, rewrite, path)
  readings.append(readings_of(with_whole_name(pieces, path), rewrite, path))
  for edit reading in readings {
    if slash_in(opened, reading) is :added(slashed) { reading = slashed }
  }

  most_like(destination, readings)
}

fn most_like(destination: [u8], readings: [List<u8>]) -> List<u8>? {
  readings.max_by(reading => (reading == destination, likeness(reading, destination)))
}

// A rewrite that copies just the last segment stands for one that copies a name with any final
// slash or query. It would have been learned that way, if the slashes hadn't set those moves apart.
fn with_whole_name(pieces: [Piece], path: [u8]) -> List<Piece> {
  from pieces

  address = address_of(path)
  name_end = (address.strip_suffix("/") else address).size
  first = -1 - path[name_end..].count(byte => separators.has(byte))
  pieces.map(piece => if piece is :segments(-1, -1) { Piece.segments(first, -1) } else { piece })
}

// How many bytes two texts share at their starts and at their ends.
fn likeness(one: [u8], other: [u8]) -> Int {
  one.common_prefix(other).size + one.reversed().common_prefix(other.reversed()).size
}

fn readings_of(pieces: [Piece], rewrite: Rewrite, path: [u8]) -> List<List<u8>> {
  Reach.all.filter_map(reach => run_loosely(pieces, rewrite, path, reach))
}

// Runs a rewrite with other pieces, or renaming only whole words. `Rewrite.run` can do neither, as
// it works straight from a pack's code. It's also what `resolve` runs and is proved of, so a guess
// at what was meant is kept out of it.
//
// Given the rewrite's own pieces and `:anywhere`, the two have to agree, or a move that follows the
// rewrite could be called odd. readings.tests checks that.
fn run_loosely(pieces: [Piece], rewrite: Rewrite, path: [u8], reach: Reach) -> List<u8>? {
  var made = List<u8>()
  for piece in pieces {
    made.extend(match piece {
      :text(fixed) => fixed
      :segments(first, last) => copy_of(try rewrites.segments_of(path, first, last), rewrite, reach)
      :id => (try rewrite.id_and_title(path)).0
      :title => copy_of((try rewrite.id_and_title(path)).1, rewrite, reach)
    })
  }

  made
}

// What the rewrite makes of text that it copies.
fn copy_of(copied: [u8], rewrite: Rewrite, reach: Reach) -> List<u8> {
  text = rewrite.cut?.tidied(copied, rewrite.is_lowercased) else copy copied
  var made = List<u8>(), at = 0
  while at < text.size {
    next = rewrite.swaps[..rewrite.swap_count].first_where(swap => {
      text[at..].starts_with(swap.find)
        and (reach is :anywhere or not is_inside_word(swap, text, at))
    })

    if next is some(swap) {
      made.extend(swap.put)
      at += swap.find.size
    } else {
      made.push(if rewrite.is_lowercased { text[at].lower_ascii() } else { text[at] })
      at += 1
    }
  }

  made
}

// Whether the swap renames a word, as one of "_" or ".html" doesn't, and a letter touches it here.
// Only ASCII letters count, so "2ace" has the word, though to words.stet it's all one word.
fn is_inside_word(swap: Swap, text: [u8], at: Int) -> Bool {
  is_word = not punctuation.has(swap.find[0]) and not punctuation.has(swap.find[swap.find.size - 1])
  is_word
    and [at - 1, at + swap.find.size].any(beside => text.get(beside) is some('A'..='Z' | 'a'..='z'))
}
