// The second stage of learning, in which some moves guess rewrites with cuts, and vote on them.
//
// A renamed word is learned here in two ways, since neither finds them all:
// - A move guesses the word and the cut together, in the first round. That's the only way if every
//   title has the word, but it needs a title with another word that's kept.
// - After the rounds, a move adds the word to a cut that a neighbor has. That also works for a
//   title that's just the word, but it needs a neighbor whose cut is right.
import parallel
import ./catalog { Catalog }
import ./learned { all_suit, count_uses }
import ./moves { Move }
import ./patterns { min_pattern_size }
import ./proposer { explains, gives }
import ./renaming
import ./reshaping { Plan }
import ./rewrites { has_cut }

// In each stretch of this many moves, only the first few with each proposal are tried with a cut.
pub const stretch_size = 64

// What the moves vote on, in this order, so that an earlier round wins a tie. A renamed word comes
// first, since it fits more titles than the same word as fixed text.
table Round     | renames: Bool | name_only: Plan | with_folders: Plan {
  renamed_title | true          | :title          | :title_and_folders
  title         | false         | :title          | :title_and_folders
  id            | false         | :id             | :id_and_folders
}

// A move whose name was cut up proposes a rewrite that fits few others. So some moves make a guess
// with a cut too, and take it if more of them agree on that.
pub fn reconsider_shapes(moves: [Move], edit choices: [Size], edit proposed: Catalog) {
  proved require all_suit(proposed, choices, moves)
  claim all_suit(proposed, choices, moves)

  sample = sample_of(choices, proposed)
  for round in Round.all {
    hold_round(round, moves, sample, edit choices, edit proposed)
  }

  for order in [sample, sample.reversed()] {
    rename_from_neighbors(moves, order, edit choices, edit proposed)
  }
}

fn hold_round(
  round: Round,
  moves: [Move],
  sample: [Size],
  edit choices: [Size],
  edit proposed: Catalog,
) {
  proved require all_suit(proposed, choices, moves)
  claim all_suit(proposed, choices, moves)

  name_only = parallel.map(sample, at => round.guess(moves[at], round.name_only))
  adopt_winners(moves, sample, name_only, edit choices, edit proposed)

  // Folders are only worth a try where a cut was found without them.
  with_folders = parallel.filled_by(sample.size, index => {
    if name_only[index] is none { return none }
    round.guess(moves[sample[index]], round.with_folders)
  })

  adopt_winners(moves, sample, with_folders, edit choices, edit proposed)
}

fn Round.guess(self, move: Move, plan: Plan) -> List<u8>? {
  if @renames { renaming.guess(move, plan) } else { reshaping.guess(move, plan) }
}

// Each sampled move takes its guess, if that has enough votes, and more than the rewrite that the
// move has now.
fn adopt_winners(
  moves: [Move],
  sample: [Size],
  guesses: [List<u8>?],
  edit choices: [Size],
  edit proposed: Catalog,
) {
  proved require all_suit(proposed, choices, moves), all_give(guesses, sample, moves)
  claim all_suit(proposed, choices, moves)

  rival_votes = count_uses(sample.map(at => choices[at]), proposed)
  for index, votes in votes_for(guesses) {
    code = guesses[index] else continue
    edit choice = choices[sample[index]]
    if votes >= min_pattern_size and votes > rival_votes[choice] { choice = proposed.add(code) }
  }
}

// A renaming with enough votes is taken even from a cut that has more, since that cut has the word
// as its fixed text.
fn rename_from_neighbors(
  moves: [Move],
  order: [Size],
  edit choices: [Size],
  edit proposed: Catalog,
) {
  proved require all_suit(proposed, choices, moves)
  claim all_suit(proposed, choices, moves)

  guesses = guess_from_neighbors(moves, order, choices, proposed)
  for index, votes in votes_for(guesses) {
    code = guesses[index] else continue
    if votes >= min_pattern_size { choices[order[index]] = proposed.add(code) }
  }
}

// For each move in turn, tries a renamed word on the last cut that a move before it needed.
fn guess_from_neighbors(
  moves: [Move],
  order: [Size],
  choices: [Size],
  proposed: Catalog,
) -> List<List<u8>?> {
  claim all_give(result, order, moves)

  var guesses = List<List<u8>?>(), example: Size? = none
  for at in order {
    own = proposed.get(choices[at])
    var guess: List<u8>? = none
    if example is some(earlier) {
      base = proposed.get(choices[earlier])
      if explains(base, moves[at]) {
        guesses.push(none)
        continue
      }

      // A cut that explains both moves is the better one to go on with.
      if not (has_cut(own) and explains(own, moves[earlier])) {
        guess = renaming.renamed(base, moves[at])
      }
    }

    if guess is none and has_cut(own) { example = at }
    guesses.push(guess)
  }

  guesses
}

// Returns the moves that are tried with a cut. Where the proposals agree already, those are few.
fn sample_of(choices: [Size], proposed: Catalog) -> List<Size> {
  var sample = List<Size>(), seen = List.filled(proposed.count(), 0)
  for start in 0..choices.size by stretch_size {
    stretch = choices[start..].first_items(stretch_size)
    for at, choice in stretch {
      seen[choice] += 1
      if seen[choice] <= min_pattern_size { sample.push(start + at) }
    }

    for choice in stretch { seen[choice] = 0 }
  }

  sample
}

// For each guess, returns how many are the same as it.
fn votes_for(guesses: [List<u8>?]) -> List<Int> {
  var codes = Catalog()
  no_guess = codes.add([])
  numbers = guesses.map(guess => if guess is some(code) { codes.add(code) } else { no_guess })
  uses = count_uses(numbers, codes)
  numbers.map(number => uses[number])
}

spec fn all_give(guesses: [List<u8>?], sample: [Size], moves: [Move]) -> Bool {
  every index, guess in guesses {
    if guess is some(code) {
      sample.get(index) is some(at) and moves.get(at) is some(move) and gives(code, move)
    }
  }
}
