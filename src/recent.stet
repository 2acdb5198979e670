// Sorted moves that are alike are near each other. So in scoring and in trading, each move only has
// to try the rewrites that its neighbors use.
import ./catalog { Catalog }
import ./moves { Move }
import ./proposer { explains }

// How many of its neighbors' rewrites each move tries.
pub const recent_count = 6

pub data Entry { rewrite: Size, used_at: Int, missed_at: Int = -1 }

// The last few rewrites that explained a move.
pub data Recent { entries: List<Entry> = [] }

// Returns the rewrite that had to make room, which is the one that has gone unused for longest.
// Among equals it's the last to have missed a move, since a broad rewrite may have few votes, and
// then the one that's lowest in `tie_break`, which has a number for each rewrite.
pub fn Recent.add(edit self, rewrite: Size, step: Int, tie_break: [Int]) -> Size? {
  entry = Entry { rewrite, used_at: step }
  if @entries.size < recent_count {
    @entries.push(entry)
    return none
  }

  oldest =
    try @entries.find_min_by(each => (each.used_at, -each.missed_at, tie_break[each.rewrite]))
  replace(edit @entries[oldest], entry).rewrite
}

// Adds one to the score of each rewrite that explains the move, as its `own` is known to.
pub fn Recent.try_each(
  edit self,
  move: Move,
  own: Size,
  step: Int,
  proposed: Catalog,
  edit scores: [Int],
) {
  for edit entry in @entries {
    if entry.rewrite == own or explains(proposed.get(entry.rewrite), move) {
      entry.used_at = step
      scores[entry.rewrite] += 1
    } else {
      entry.missed_at = step
    }
  }
}
