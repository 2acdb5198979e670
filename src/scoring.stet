// The third stage of learning, which counts how many moves each rewrite would explain.
import ./catalog { Catalog }
import ./moves { Move, prefetch_after, prefetch_before }
import ./patterns { min_pattern_size }
import ./recent { Recent }

// Returns roughly how many moves each rewrite explains, or 0 if it isn't to be offered to others.
//
// Each is tried on the moves that follow one that proposed it, for as long as it's among the
// recent.
pub fn score(moves: [Move], choices: [Size], proposed: Catalog, votes: [Int]) -> List<Int> {
  var scores = List.filled(votes.size, 0), dropped_at = List<Size>.filled(votes.size, 0)
  var recent = Recent {}, gaps = List<Gap>()
  for at, move in moves {
    prefetch_after(moves, at)
    own = choices[at]
    if votes[own] >= min_pattern_size and not recent.entries.any(entry => entry.rewrite == own) {
      gaps.push(Gap { start: dropped_at[own], end: at, rewrite: own })
      if recent.add(own, at, tie_break: votes) is some(dropped) { dropped_at[dropped] = at }
    }

    recent.try_each(move, own, at, proposed, edit scores)
  }

  score_gaps(moves, choices, proposed, votes, gaps, edit scores)
  scores
}

// Moves that a rewrite hasn't been tried on. The move at `end` proposed it.
data Gap { start: Size, end: Size, rewrite: Size }

// Goes back through the moves, and tries each rewrite on its gaps. Without this, one could lose to
// a narrower rewrite that was only proposed sooner.
fn score_gaps(
  moves: [Move],
  choices: [Size],
  proposed: Catalog,
  votes: [Int],
  take gaps: List<Gap>,
  edit scores: [Int],
) {
  var recent = Recent {}, starts = List<Size>.filled(scores.size, 0)
  for at, move in reverse moves {
    prefetch_before(moves, at)
    step = moves.size - at
    if gaps.last() is some(gap) and gap.end == at + 1 {
      starts[gap.rewrite] = gap.start
      _ = recent.add(gap.rewrite, step, tie_break: votes)
      _ = gaps.pop()
    }

    recent.entries.retain(entry => starts[entry.rewrite] <= at)
    recent.try_each(move, choices[at], step, proposed, edit scores)
  }
}
