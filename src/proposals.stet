// The first stage of learning, in which each move proposes a rewrite that has no cut.
import parallel
import ./catalog { Catalog }
import ./learned { Learned, all_suit, are_renumbered, count_uses, extends }
import ./moves { Move, prefetch_after }
import ./patterns { min_pattern_size }
import ./proposer { Copying, Proposer }

// How many moves a thread proposes rewrites for at a time.
pub const batch_size = 1 << 15

// Adds each move's proposal to the catalog, and returns their numbers.
pub fn propose_all(moves: [Move], copying: Copying, edit proposed: Catalog) -> List<Size> {
  claim all_suit(proposed, result, moves)
  claim extends(proposed, old proposed)

  batches = parallel.filled_by(moves.size.ceil_div(batch_size), batch => {
    propose_batch(moves.chunk_up_to(batch, batch_size), copying)
  })

  var choices = List<Size>()
  for index, batch in batches {
    invariant choices.size == min(index * batch_size, moves.size)
    invariant all_suit(proposed, choices, moves[..choices.size])

    merged = merge(batch, edit proposed)
    choices.extend(merged)
  }

  choices
}

fn propose_batch(moves: [Move], copying: Copying) -> Learned {
  claim all_suit(result.rewrites, result.choices, moves)

  var proposer = Proposer(), code = List<u8>(), codes = Catalog(), choices = List<Size>()
  for at, move in moves {
    prefetch_after(moves, at)
    proposer.propose(move, copying, edit code)
    choices.push(codes.add(code))
  }

  Learned { rewrites: codes, choices }
}

// Adds a batch's rewrites to the catalog, and returns its choices as they're numbered there.
fn merge(batch: Learned, edit proposed: Catalog) -> List<Size> {
  claim extends(proposed, old proposed)
  claim are_renumbered(proposed, result, batch.rewrites, batch.choices)

  var numbers = List<Size>()
  for number in 0..batch.rewrites.count() {
    invariant extends(proposed, old proposed) and numbers.size == number
    invariant every done in 0..number {
      batch.rewrites.string(done) is some(code) and proposed.string(numbers[done]) == code
    }

    numbers.push(proposed.add(batch.rewrites.get(number)))
  }

  batch.choices.map(choice => numbers[choice])
}

// When many pages move to /gone.html, each looks like a respelling of its own, since they share a
// word. So a move whose proposal is rare makes a plainer one too, and keeps the better of them.
pub fn reconsider_rare(moves: [Move], edit choices: [Size], edit proposed: Catalog) {
  proved require all_suit(proposed, choices, moves)
  claim all_suit(proposed, choices, moves)

  votes = count_uses(choices, proposed)
  var rare = List<Size>()
  for at, choice in choices {
    if votes[choice] < min_pattern_size { rare.push(at) }
  }

  plain_choices = propose_all(rare.map(at => moves[at]), :only_unchanged, edit proposed)
  var all_votes = count_uses(choices, proposed)
  for index, plain in plain_choices { all_votes[plain] += Int(plain != choices[rare[index]]) }

  for index, plain in plain_choices {
    edit choice = choices[rare[index]]
    if (all_votes[plain], -proposed.get(plain).size)
        > (all_votes[choice], -proposed.get(choice).size) {
      choice = plain
    }
  }
}
