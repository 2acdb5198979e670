// Adds a renamed word, or another change of spelling, to a rewrite that has a cut.
//
// One move can't show whether "acme" at the edge of its title is a word that's renamed, or fixed
// text. The rewrite that its neighbors use may already say where the title is. If they all have the
// word too, each has to guess, and the votes decide.
import ./moves { Move }
import ./proposer { explains, gives, split_move }
import ./reshaping { Plan }
import ./respelling { Spelling, is_same_word, lookahead }
import ./rewrites { Swap }
import ./words { Span, is_number, stem_of, word_from }

// Returns the rewrite with more swaps or lower case, if that's all that the move needs of it.
pub fn renamed(code: [u8], move: Move) -> List<u8>? {
  claim if result is some(amended) { gives(amended, move) }

  amended = with_more_swaps(code, move) catch _ {
    panic("a rewrite was proposed that can't be read")
  }

  if explains(try amended, move) { amended } else { none }
}

fn with_more_swaps(code: [u8], move: Move) -> List<u8>? {
  rewrite = rewrites.decode(code)
  var made = List<u8>(), spelling = Spelling()
  if not rewrite.apply(move.path, edit made) { return none }
  _ = try spelling.compare(made, move.destination)

  // Text that has to go is a sign of another cut, such as one with a longer marker.
  if spelling.drops_text() { return none }

  if rewrite.is_lowercased { spelling.note_lower_case() }
  for swap in rewrite.swaps[..rewrite.swap_count] { spelling.note_swap(swap.find, swap.put) }

  var amended = List<u8>()
  spelling.put_with_cut(edit amended, try rewrite.cut)
  amended.extend(rewrite.pieces)
  amended
}

// Guesses which word was renamed, and then the cut that the move would need if it hadn't been.
pub fn guess(move: Move, plan: Plan) -> List<u8>? {
  claim if result is some(code) { gives(code, move) }

  (old_segments, new_segments) = try split_move(move)
  (word, title_index) = try renamed_word(move, old_segments, new_segments)
  var old_word = copy word.find
  if word.put == word.put.lower_ascii() { old_word = old_word.lower_ascii() }

  // The new name stays wherever it's fixed text.
  var destination = List<u8>()
  for index, span in new_segments {
    segment = span.of(move.destination)
    undone = segment.replace(word.put, old_word)
    is_copied = index == title_index
      or (plan.copies_folders
        and old_segments.any(each => is_same_word(each.of(move.path), undone)))
    destination.extend(if is_copied { undone[..] } else { segment })
    destination.extend(move.destination[span.end..].first_items(1))
  }

  renamed(try reshaping.guess(Move { ..move, destination }, plan), move)
}

// Returns the word, and the index of the new segment that has it.
fn renamed_word(move: Move, old_segments: [Span], new_segments: [Span]) -> (Swap, Int)? {
  from move

  new_names = new_segments.map(span => {
    segment = span.of(move.destination)
    if old_segments.any(each => each.of(move.path) == segment) { Name() } else { name_of(segment) }
  })

  for span in reverse old_segments {
    segment = span.of(move.path)
    if new_segments.any(each => each.of(move.destination) == segment) { continue }
    old_name = name_of(segment)
    if old_name.size < 2 { continue }
    for index, new_name in reverse new_names {
      if changed_word(old_name, new_name) is some(word) { return (word, index) }
    }
  }

  none
}

// The words of a segment, apart from its extension.
type Name = List<[u8]>

fn name_of(segment: [u8]) -> Name {
  stem = stem_of(segment)
  var name = Name(), end = 0
  while word_from(stem, end, :gaps_and_capitals) is some(word) {
    name.push(word.of(stem))
    end = word.end
  }

  name
}

// Looks at each end of a run of words that the names share. A word between two runs is the surest,
// since one at the edge of a title may be fixed text.
fn changed_word(old_name: Name, new_name: Name) -> Swap? {
  for old_at in 0..min(old_name.size, lookahead) {
    for new_at in 0..min(new_name.size, lookahead) {
      var size = 0
      while is_shared(old_name, old_at + size, new_name, new_at + size) { size += 1 }
      if size == 0 { continue }

      before = swap_at(old_name, old_at - 1, new_name, new_at - 1)
      after = swap_at(old_name, old_at + size, new_name, new_at + size)
      is_between = is_shared(old_name, old_at + size + 1, new_name, new_at + size + 1)
      word = if is_between { after else before } else { before else after }
      if word is not none { return word }
    }
  }

  none
}

fn is_shared(old_name: Name, old_at: Int, new_name: Name, new_at: Int) -> Bool {
  old_name.get(old_at) is some(old_word)
    and new_name.get(new_at) is some(new_word)
    and is_same_word(old_word, new_word)
}

// A word that's renamed isn't a number, and is nowhere in the new name.
fn swap_at(old_name: Name, old_at: Int, new_name: Name, new_at: Int) -> Swap? {
  (find, put) = (try old_name.get(old_at), try new_name.get(new_at))
  if is_number(find) or is_number(put) { return none }
  if new_name.any(word => is_same_word(find, word)) { none } else { Swap { find, put } }
}
