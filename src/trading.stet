// The last stage of learning, in which moves trade their rewrites for ones that explain more.
//
// One that swaps "acme" for "zenith" also fits the pages that don't mention the name.
import ./catalog { Catalog }
import ./learned { all_suit }
import ./moves { Move, prefetch_after, prefetch_before }
import ./proposer { explains }
import ./recent { Recent }
import ./rewrites { has_cut }

// Gives each move the best rewrite that explains it, of those before it and then of those after it.
//
// One that was proposed in a nearer folder comes first. Otherwise a larger section's rewrite could
// take most of a folder, and leave the moves that need the folder's own looking odd.
//
// Returns each move's lender, which is the move whose proposal it took, or itself if it took none.
pub fn trade_up(
  moves: [Move],
  edit choices: [Size],
  proposed: Catalog,
  scores: [Int],
) -> List<Size> {
  proved require all_suit(proposed, choices, moves)
  claim all_suit(proposed, choices, moves)

  proposals = choices.list()
  var last_proposer = List<Size>.filled(scores.size, 0)  // For each rewrite.
  var nearness_of_choice = List.filled(moves.size, -1)   // For each move, or -1 until it trades.
  var lenders = List.filled_by(moves.size, at => Size(at)), recent = Recent {}
  for step in 0..2 * moves.size {
    invariant all_suit(proposed, choices, moves)

    at = if step < moves.size { step } else { 2 * moves.size - 1 - step }
    if step < moves.size { prefetch_after(moves, at) } else { prefetch_before(moves, at) }
    own = proposals[at]
    last_proposer[own] = at
    var best = choices[at]
    for entry in recent.entries {
      other = entry.rewrite
      if (scores[other], other) <= (scores[own], own) { continue }
      nearness = shared_folder_size(moves[at].path, moves[last_proposer[other]].path)
      is_better = (nearness, scores[other], other) > (nearness_of_choice[at], scores[best], best)
      if is_better and explains(proposed.get(other), moves[at]) {
        best = other
        nearness_of_choice[at] = nearness
        lenders[at] = last_proposer[other]
      }
    }

    choices[at] = best
    if edit recent.entries.first_where(entry => entry.rewrite == best) is some(entry) {
      entry.used_at = step
    } else if scores[best] > 0 {
      _ = recent.add(best, step, tie_break: scores)
    }
  }

  lenders
}

// A lender may have given up its proposal for a broader cut, which its borrowers then take too.
// Each lender's proposal ranks above its borrower's, so a chain of them ends.
pub fn follow_lenders(moves: [Move], edit choices: [Size], proposed: Catalog, lenders: [Size]) {
  proved require all_suit(proposed, choices, moves)
  claim all_suit(proposed, choices, moves)

  for at, move in moves {
    var lender = lenders[at]
    while lenders[lender] != lender {
      code = proposed.get(choices[lender])
      if not has_cut(code) or not explains(code, move) { break }
      choices[at] = choices[lender]
      lender = lenders[lender]
    }
  }
}

// Returns the length of the name of the smallest folder that has both paths.
fn shared_folder_size(one: [u8], other: [u8]) -> Size {
  (one.common_prefix(other).find_last('/') else -1) + 1
}
