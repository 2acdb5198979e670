// The second stage of learning, in which some moves guess rewrites with cuts, and vote on them.
import parallel
import ./catalog { Catalog }
import ./learned { all_suit, count_uses }
import ./moves { Move }
import ./patterns { min_pattern_size }
import ./proposer { explains, gives }
import ./renaming
import ./reshaping
import ./rewrites { has_cut }

// In each stretch of this many moves, only the first few with each proposal are tried with a cut.
pub const stretch_size = 64

// A move whose name was cut up proposes a rewrite that fits few others. So some moves make a guess
// with a cut too, and take it if more of them agree on that. In a tie, they keep the one they have.
pub fn reconsider_shapes(moves: [Move], edit choices: [Size], edit proposed: Catalog) {
  proved require all_suit(proposed, choices, moves)
  claim all_suit(proposed, choices, moves)

  sample = sample_of(choices, proposed)
  var guesses = List<List<u8>?>()

  // A renamed word comes first, since it fits more titles than the same word as fixed text.
  for is_renamed in [true, false] {
    for plan in reshaping.Plan.all {
      if is_renamed and not plan.keeps_title { continue }

      // Folders are only worth a try where the same plan without them has just found a cut.
      guesses = parallel.filled_by(sample.size, index => {
        if plan.copies_folders and guesses[index] is none { return none }
        move = moves[sample[index]]
        if is_renamed { renaming.guess(move, plan) } else { reshaping.guess(move, plan) }
      })

      votes = count_uses(sample.map(at => choices[at]), proposed)
      adopt(
        moves,
        sample,
        guesses,
        sample.map(at => votes[choices[at]]),
        edit choices,
        edit proposed,
      )
    }
  }

  // A renaming is taken even from a cut with more votes, which has the word as its fixed text.
  for order in [sample, sample.reversed()] {
    guesses = guess_renamings(moves, order, choices, proposed)
    adopt(moves, order, guesses, order.map(_ => 0), edit choices, edit proposed)
  }
}

// Each sampled move takes its guess, if that has enough votes, and more than its rival has.
fn adopt(
  moves: [Move],
  sample: [Size],
  guesses: [List<u8>?],
  rival_votes: [Int],
  edit choices: [Size],
  edit proposed: Catalog,
) {
  proved require all_suit(proposed, choices, moves), all_give(guesses, sample, moves)
  claim all_suit(proposed, choices, moves)

  for index, votes in votes_for(guesses) {
    code = guesses[index] else continue
    if votes >= min_pattern_size and votes > rival_votes[index] {
      choices[sample[index]] = proposed.add(code)
    }
  }
}

// For each move in turn, tries a renamed word on the last cut that a move before it needed.
fn guess_renamings(
  moves: [Move],
  order: [Size],
  choices: [Size],
  proposed: Catalog,
) -> List<List<u8>?> {
  claim all_give(result, order, moves)

  var guesses = List<List<u8>?>(), example: Size? = none
  for at in order {
    own = proposed.get(choices[at])
    var guess: List<u8>? = none
    if example is some(earlier) {
      base = proposed.get(choices[earlier])
      if explains(base, moves[at]) {
        guesses.push(none)
        continue
      }

      // A cut that explains both moves is the better one to go on with.
      if not (has_cut(own) and explains(own, moves[earlier])) {
        guess = renaming.renamed(base, moves[at])
      }
    }

    if guess is none and has_cut(own) { example = at }
    guesses.push(guess)
  }

  guesses
}

// Returns the moves that are tried with a cut. Where the proposals agree already, those are few.
fn sample_of(choices: [Size], proposed: Catalog) -> List<Size> {
  var sample = List<Size>(), seen = List.filled(proposed.count(), 0)
  for start in 0..choices.size by stretch_size {
    stretch = choices[start..].first_items(stretch_size)
    for at, choice in stretch {
      seen[choice] += 1
      if seen[choice] <= min_pattern_size { sample.push(start + at) }
    }

    for choice in stretch { seen[choice] = 0 }
  }

  sample
}

// For each guess, returns how many are the same as it.
fn votes_for(guesses: [List<u8>?]) -> List<Int> {
  var codes = Catalog()
  no_guess = codes.add([])
  numbers = guesses.map(guess => if guess is some(code) { codes.add(code) } else { no_guess })
  uses = count_uses(numbers, codes)
  numbers.map(number => uses[number])
}

spec fn all_give(guesses: [List<u8>?], sample: [Size], moves: [Move]) -> Bool {
  every index, guess in guesses {
    if guess is some(code) {
      sample.get(index) is some(at) and moves.get(at) is some(move) and gives(code, move)
    }
  }
}
