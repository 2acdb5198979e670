// Works out where a folder's rewrite may be taken to send a path, when its moves are judged.
//
// A rewrite is run to the letter, but the rule that it was learned from may have been looser. It
// may have renamed "ace" and left "fireplace" alone.
import ./automaton { Damaged }
import ./rewrites { Piece, Rewrite, Swap }
import ./words { punctuation }

// Where a renamed word is replaced.
type Reach = whole_words | anywhere

// Returns the reading that's most like the move's destination, or none if the rewrite doesn't fit
// its path.
pub fn nearest(rewrite: Rewrite, path: [u8], destination: [u8]) -> List<u8>? fails Damaged {
  pieces = rewrite.piece_list()
  readings = Reach.all.filter_map(reach => made_of(pieces, rewrite, path, reach))
  readings.max_by(reading => (reading == destination, likeness(reading, destination)))
}

// How many bytes two texts share at their starts and at their ends.
fn likeness(one: [u8], other: [u8]) -> Int {
  one.common_prefix(other).size + one.reversed().common_prefix(other.reversed()).size
}

fn made_of(pieces: [Piece], rewrite: Rewrite, path: [u8], reach: Reach) -> List<u8>? {
  var made = List<u8>()
  for piece in pieces {
    made.extend(match piece {
      :text(fixed) => fixed
      :segments(first, last) =>
        respelled(try rewrites.segments_of(path, first, last), rewrite, reach)
      :id => (try rewrite.id_and_title(path)).0
      :title => respelled((try rewrite.id_and_title(path)).1, rewrite, reach)
    })
  }

  made
}

fn respelled(copied: [u8], rewrite: Rewrite, reach: Reach) -> List<u8> {
  text = rewrite.cut?.tidied(copied, rewrite.is_lowercased) else copy copied
  var made = List<u8>(), at = 0
  while at < text.size {
    next = rewrite.swaps[..rewrite.swap_count].first_where(swap => {
      text[at..].starts_with(swap.find)
        and (reach is :anywhere or not is_inside_word(swap, text, at))
    })

    if next is some(swap) {
      made.extend(swap.put)
      at += swap.find.size
    } else {
      made.push(if rewrite.is_lowercased { text[at].lower_ascii() } else { text[at] })
      at += 1
    }
  }

  made
}

// Whether the swap renames a word, as one of "_" or ".html" doesn't, and a letter touches it here.
fn is_inside_word(swap: Swap, text: [u8], at: Int) -> Bool {
  is_word = not punctuation.has(swap.find[0]) and not punctuation.has(swap.find[swap.find.size - 1])
  is_word
    and [at - 1, at + swap.find.size].any(beside => text.get(beside) is some('A'..='Z' | 'a'..='z'))
}
