// Adds a renamed word, or another change of spelling, to a rewrite that has a cut.
//
// One move can't show whether "acme" at the edge of its title is a word that's renamed, or fixed
// text. But the rewrite that its neighbors use already says where the title is.
import ./moves { Move }
import ./proposer { explains, gives }
import ./respelling { Spelling }
import ./rewrites

// Returns the rewrite with more swaps or lower case, if that's all that the move needs of it.
pub fn renamed(code: [u8], move: Move) -> List<u8>? {
  claim if result is some(amended) { gives(amended, move) }

  amended = respelled(code, move) catch _ { panic("a rewrite was proposed that can't be read") }
  if explains(try amended, move) { amended } else { none }
}

fn respelled(code: [u8], move: Move) -> List<u8>? {
  rewrite = rewrites.decode(code)
  var made = List<u8>(), spelling = Spelling()
  if not rewrite.apply(move.path, edit made) { return none }
  _ = try spelling.compare(made, move.destination)

  // Text that has to go is a sign of another cut, such as one with a longer marker.
  if spelling.drops_text() { return none }

  if rewrite.is_lowercased { spelling.note_lower_case() }
  for swap in rewrite.swaps[..rewrite.swap_count] { spelling.note_swap(swap.find, swap.put) }

  var amended = List<u8>()
  spelling.put_with_cut(edit amended, try rewrite.cut)
  amended.extend(rewrite.pieces)
  amended
}
