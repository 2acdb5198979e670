// Chooses a rewrite for each move, so that a few rewrites explain nearly all of them.
//
// Each move proposes the rewrite that it needs. But one that swaps "acme" for "zenith" also fits
// the pages that don't mention the name, so moves then trade theirs for ones that explain more.
// Sorted moves that are alike are near each other, so each only has to try what its neighbors use.
import parallel
import ./catalog { Catalog }
import ./moves { Move, prefetch_after, prefetch_before }
import ./patterns { min_pattern_size }
import ./proposer { Proposer, explains, gives }
import ./renaming
import ./reshaping
import ./rewrites { has_cut }

// How many of its neighbors' rewrites each move tries.
const recent_count = 6

// How many moves a thread proposes rewrites for at a time.
const batch_size = 1 << 15

// In each stretch of this many moves, only the first few with each proposal are tried with a cut.
const stretch_size = 64

pub data Learned {
  rewrites: Catalog,    // Their codes, with the most used first.
  choices: List<Size>,  // For each move, the number of its rewrite.
}

pub fn learn(moves: [Move]) -> Learned {
  // Each move gets a rewrite that gives its destination.
  claim result.choices.size == moves.size
  claim every at, move in moves { suits(result.rewrites, result.choices[at], move) }

  var proposed = Catalog()
  var choices = propose_all(moves, true, edit proposed)
  reconsider_rare(moves, edit choices, edit proposed)
  reconsider_shapes(moves, edit choices, edit proposed)

  votes = count_uses(choices, proposed)
  scores = score(moves, choices, proposed, votes)
  lenders = trade_up(moves, edit choices, proposed, scores)
  follow_lenders(moves, edit choices, proposed, lenders)

  renumber(choices, proposed)
}

// Adds each move's proposal to the catalog, and returns their numbers.
fn propose_all(moves: [Move], may_respell: Bool, edit proposed: Catalog) -> List<Size> {
  claim all_suit(proposed, result, moves)
  claim extends(proposed, old proposed)

  batches = parallel.filled_by(moves.size.ceil_div(batch_size), batch => {
    propose_batch(moves.chunk_up_to(batch, batch_size), may_respell)
  })

  var choices = List<Size>()
  for index, batch in batches {
    invariant choices.size == min(index * batch_size, moves.size)
    invariant all_suit(proposed, choices, moves[..choices.size])

    merged = merge(batch, edit proposed)
    choices.extend(merged)
  }

  choices
}

fn propose_batch(moves: [Move], may_respell: Bool) -> Learned {
  claim all_suit(result.rewrites, result.choices, moves)

  var proposer = Proposer(), code = List<u8>(), codes = Catalog(), choices = List<Size>()
  for at, move in moves {
    prefetch_after(moves, at)
    proposer.propose(move, may_respell, edit code)
    choices.push(codes.add(code))
  }

  Learned { rewrites: codes, choices }
}

// Adds a batch's rewrites to the catalog, and returns its choices as they're numbered there.
fn merge(batch: Learned, edit proposed: Catalog) -> List<Size> {
  claim extends(proposed, old proposed)
  claim are_renumbered(proposed, result, batch.rewrites, batch.choices)

  var numbers = List<Size>()
  for number in 0..batch.rewrites.count() {
    invariant extends(proposed, old proposed) and numbers.size == number
    invariant every done in 0..number {
      batch.rewrites.string(done) is some(code) and proposed.string(numbers[done]) == code
    }

    numbers.push(proposed.add(batch.rewrites.get(number)))
  }

  batch.choices.map(choice => numbers[choice])
}

// When many pages move to /gone.html, each looks like a respelling of its own, since they share a
// word. So a move whose proposal is rare makes a plainer one too, and keeps the better of them.
fn reconsider_rare(moves: [Move], edit choices: [Size], edit proposed: Catalog) {
  proved require all_suit(proposed, choices, moves)
  claim all_suit(proposed, choices, moves)

  votes = count_uses(choices, proposed)
  var rare = List<Size>()
  for at, choice in choices {
    if votes[choice] < min_pattern_size { rare.push(at) }
  }

  plain_choices = propose_all(rare.map(at => moves[at]), false, edit proposed)
  var all_votes = count_uses(choices, proposed)
  for index, plain in plain_choices { all_votes[plain] += Int(plain != choices[rare[index]]) }

  for index, plain in plain_choices {
    edit choice = choices[rare[index]]
    if (all_votes[plain], -proposed.get(plain).size)
        > (all_votes[choice], -proposed.get(choice).size) {
      choice = plain
    }
  }
}

// A move whose name was cut up proposes a rewrite that fits few others. So some moves make a guess
// with a cut too, and take it if more of them agree on that. In a tie, they keep the one they have.
fn reconsider_shapes(moves: [Move], edit choices: [Size], edit proposed: Catalog) {
  proved require all_suit(proposed, choices, moves)
  claim all_suit(proposed, choices, moves)

  sample = sample_of(choices, proposed)
  var guesses = List<List<u8>?>()

  // A renamed word comes first, since it fits more titles than the same word as fixed text.
  for is_renamed in [true, false] {
    for plan in reshaping.Plan.all {
      if is_renamed and not plan.keeps_title { continue }

      // Folders are only worth a try where the same plan without them has just found a cut.
      guesses = parallel.filled_by(sample.size, index => {
        if plan.copies_folders and guesses[index] is none { return none }
        move = moves[sample[index]]
        if is_renamed { renaming.guess(move, plan) } else { reshaping.guess(move, plan) }
      })

      votes = count_uses(sample.map(at => choices[at]), proposed)
      adopt(
        moves,
        sample,
        guesses,
        sample.map(at => votes[choices[at]]),
        edit choices,
        edit proposed,
      )
    }
  }

  // A renaming is taken even from a cut with more votes, which has the word as its fixed text.
  for order in [sample, sample.reversed()] {
    guesses = guess_renamings(moves, order, choices, proposed)
    adopt(moves, order, guesses, order.map(_ => 0), edit choices, edit proposed)
  }
}

// Each sampled move takes its guess, if that has enough votes, and more than its rival has.
fn adopt(
  moves: [Move],
  sample: [Size],
  guesses: [List<u8>?],
  rival_votes: [Int],
  edit choices: [Size],
  edit proposed: Catalog,
) {
  proved require all_suit(proposed, choices, moves), all_give(guesses, sample, moves)
  claim all_suit(proposed, choices, moves)

  for index, votes in votes_for(guesses) {
    code = guesses[index] else continue
    if votes >= min_pattern_size and votes > rival_votes[index] {
      choices[sample[index]] = proposed.add(code)
    }
  }
}

// For each move in turn, tries a renamed word on the last cut that a move before it needed.
fn guess_renamings(
  moves: [Move],
  order: [Size],
  choices: [Size],
  proposed: Catalog,
) -> List<List<u8>?> {
  claim all_give(result, order, moves)

  var guesses = List<List<u8>?>(), example: Size? = none
  for at in order {
    own = proposed.get(choices[at])
    var guess: List<u8>? = none
    if example is some(earlier) {
      base = proposed.get(choices[earlier])
      if explains(base, moves[at]) {
        guesses.push(none)
        continue
      }

      // A cut that explains both moves is the better one to go on with.
      if not (has_cut(own) and explains(own, moves[earlier])) {
        guess = renaming.renamed(base, moves[at])
      }
    }

    if guess is none and has_cut(own) { example = at }
    guesses.push(guess)
  }

  guesses
}

// Returns the moves that are tried with a cut. Where the proposals agree already, those are few.
fn sample_of(choices: [Size], proposed: Catalog) -> List<Size> {
  var sample = List<Size>(), seen = List.filled(proposed.count(), 0)
  for start in 0..choices.size by stretch_size {
    stretch = choices[start..].first_items(stretch_size)
    for at, choice in stretch {
      seen[choice] += 1
      if seen[choice] <= min_pattern_size { sample.push(start + at) }
    }

    for choice in stretch { seen[choice] = 0 }
  }

  sample
}

// For each guess, returns how many are the same as it.
fn votes_for(guesses: [List<u8>?]) -> List<Int> {
  var codes = Catalog()
  no_guess = codes.add([])
  numbers = guesses.map(guess => if guess is some(code) { codes.add(code) } else { no_guess })
  uses = count_uses(numbers, codes)
  numbers.map(number => uses[number])
}

fn count_uses(choices: [Size], codes: Catalog) -> List<Int> {
  claim every choice in choices { choice < result.size and result[choice] > 0 }

  var uses = List.filled(codes.count(), 0)
  for choice in choices { uses[choice] += 1 }
  uses
}

// Returns roughly how many moves each rewrite explains, or 0 if it isn't to be offered to others.
//
// Each is tried on the moves that follow one that proposed it, for as long as it's among the
// recent.
fn score(moves: [Move], choices: [Size], proposed: Catalog, votes: [Int]) -> List<Int> {
  var scores = List.filled(votes.size, 0), dropped_at = List<Size>.filled(votes.size, 0)
  var recent = Recent {}, gaps = List<Gap>()
  for at, move in moves {
    prefetch_after(moves, at)
    own = choices[at]
    if votes[own] >= min_pattern_size and not recent.entries.any(entry => entry.rewrite == own) {
      entry = Entry { rewrite: own, used_at: at, worth: votes[own] }
      gaps.push(Gap { start: dropped_at[own], end: at, rewrite: own, votes: votes[own] })
      if recent.add(entry) is some(dropped) { dropped_at[dropped.rewrite] = at }
    }

    recent.try_each(move, own, at, proposed, edit scores)
  }

  score_gaps(moves, choices, proposed, gaps, edit scores)
  scores
}

// Moves that a rewrite hasn't been tried on. The move at `end` proposed it.
data Gap { start: Size, end: Size, rewrite: Size, votes: Int }

// Goes back through the moves, and tries each rewrite on its gaps. Without this, one could lose to
// a narrower rewrite that was only proposed sooner.
fn score_gaps(
  moves: [Move],
  choices: [Size],
  proposed: Catalog,
  take gaps: List<Gap>,
  edit scores: [Int],
) {
  var recent = Recent {}, starts = List<Size>.filled(scores.size, 0)
  for at, move in reverse moves {
    prefetch_before(moves, at)
    step = moves.size - at
    if gaps.last() is some(gap) and gap.end == at + 1 {
      starts[gap.rewrite] = gap.start
      _ = recent.add(Entry { rewrite: gap.rewrite, used_at: step, worth: gap.votes })
      _ = gaps.pop()
    }

    recent.entries.retain(entry => starts[entry.rewrite] <= at)
    recent.try_each(move, choices[at], step, proposed, edit scores)
  }
}

// Gives each move the best rewrite that explains it, of those before it and then of those after it.
//
// One that was proposed in a nearer folder comes first. Otherwise a larger section's rewrite could
// take most of a folder, and leave the moves that need the folder's own looking odd.
//
// Returns each move's lender, which is the move whose proposal it took, or itself if it took none.
fn trade_up(moves: [Move], edit choices: [Size], proposed: Catalog, scores: [Int]) -> List<Size> {
  proved require all_suit(proposed, choices, moves)
  claim all_suit(proposed, choices, moves)

  proposals = choices.list()
  var last_proposer = List<Size>.filled(scores.size, 0)  // For each rewrite.
  var nearness_of_choice = List.filled(moves.size, -1)   // For each move, or -1 until it trades.
  var lenders = List.filled_by(moves.size, at => Size(at)), recent = Recent {}
  for step in 0..2 * moves.size {
    invariant all_suit(proposed, choices, moves)

    at = if step < moves.size { step } else { 2 * moves.size - 1 - step }
    if step < moves.size { prefetch_after(moves, at) } else { prefetch_before(moves, at) }
    own = proposals[at]
    last_proposer[own] = at
    var best = choices[at]
    for entry in recent.entries {
      other = entry.rewrite
      if (entry.worth, other) <= (scores[own], own) { continue }
      nearness = shared_folder_size(moves[at].path, moves[last_proposer[other]].path)
      is_better = (nearness, entry.worth, other) > (nearness_of_choice[at], scores[best], best)
      if is_better and explains(proposed.get(other), moves[at]) {
        best = other
        nearness_of_choice[at] = nearness
        lenders[at] = last_proposer[other]
      }
    }

    choices[at] = best
    if edit recent.entries.first_where(entry => entry.rewrite == best) is some(entry) {
      entry.used_at = step
    } else if scores[best] > 0 {
      _ = recent.add(Entry { rewrite: best, used_at: step, worth: scores[best] })
    }
  }

  lenders
}

// A lender may have given up its proposal for a broader cut, which its borrowers then take too.
// Each lender's proposal ranks above its borrower's, so a chain of them ends.
fn follow_lenders(moves: [Move], edit choices: [Size], proposed: Catalog, lenders: [Size]) {
  proved require all_suit(proposed, choices, moves)
  claim all_suit(proposed, choices, moves)

  for at, move in moves {
    var lender = lenders[at]
    while lenders[lender] != lender {
      code = proposed.get(choices[lender])
      if not has_cut(code) or not explains(code, move) { break }
      choices[at] = choices[lender]
      lender = lenders[lender]
    }
  }
}

// Returns the length of the name of the smallest folder that has both paths.
fn shared_folder_size(one: [u8], other: [u8]) -> Size {
  (one.common_prefix(other).find_last('/') else -1) + 1
}

// Drops the rewrites that no move uses, and gives the shortest numbers to the most used.
fn renumber(take choices: List<Size>, proposed: Catalog) -> Learned {
  claim are_renumbered(result.rewrites, result.choices, proposed, old choices)

  uses = count_uses(choices, proposed)
  ranking = most_used_first(uses)
  var rewrites = Catalog(), numbers = List<Size>.filled(uses.size, 0)
  for rank, number in ranking {
    invariant every done in ranking[..rank] {
      0 <= done < numbers.size
        and proposed.string(done) is some(code)
        and rewrites.string(numbers[done]) == code
    }

    numbers[number] = rewrites.add(proposed.get(number))
  }

  for edit choice in choices { choice = numbers[choice] }
  Learned { rewrites, choices }
}

fn most_used_first(uses: [Int]) -> List<Int> {
  claim every number, count in uses { count <= 0 or result.has(number) }

  var ranking = List.filled_by(uses.size, number => number)
  ranking.retain(number => uses[number] > 0)
  ranking.sort_by_int(number => -uses[number])
  ranking
}

// A rewrite's `worth` is its score, or its votes while the scores are still being counted.
data Entry { rewrite: Size, used_at: Int, worth: Int, missed_at: Int = -1 }

// The last few rewrites that explained a move.
type Recent { entries: List<Entry> = [] }

// Returns the entry that had to make room, which is the one that has gone unused for longest. Among
// equals it's the last to have missed a move, since a broad rewrite may have few votes, and then
// the one that's worth least.
fn Recent.add(edit self, entry: Entry) -> Entry? {
  if @entries.size < recent_count {
    @entries.push(entry)
    return none
  }

  oldest = try @entries.find_min_by(each => (each.used_at, -each.missed_at, each.worth))
  replace(edit @entries[oldest], entry)
}

// Adds one to the score of each rewrite that explains the move, as its `own` is known to.
fn Recent.try_each(
  edit self,
  move: Move,
  own: Size,
  step: Int,
  proposed: Catalog,
  edit scores: [Int],
) {
  for edit entry in @entries {
    if entry.rewrite == own or explains(proposed.get(entry.rewrite), move) {
      entry.used_at = step
      scores[entry.rewrite] += 1
    } else {
      entry.missed_at = step
    }
  }
}

spec fn suits(codes: Catalog, choice: Int, move: Move) -> Bool {
  codes.string(choice) is some(code) and gives(code, move)
}

spec fn all_suit(codes: Catalog, choices: [Size], moves: [Move]) -> Bool {
  choices.size == moves.size and every at, move in moves { suits(codes, choices[at], move) }
}

spec fn all_give(guesses: [List<u8>?], sample: [Size], moves: [Move]) -> Bool {
  every index, guess in guesses {
    if guess is some(code) {
      sample.get(index) is some(at) and moves.get(at) is some(move) and gives(code, move)
    }
  }
}

// Each number names the same rewrite as it did before.
spec fn extends(now: Catalog, before: Catalog) -> Bool {
  every number: Size {
    if before.string(number) is some(code) { now.string(number) == code }
  }
}

// Each choice names the same rewrite as it did before, though in another catalog.
spec fn are_renumbered(now: Catalog, choices: [Size], before: Catalog, earlier: [Size]) -> Bool {
  choices.size == earlier.size
    and every at, choice in choices { now.string(choice) == before.string(earlier[at]) }
}
