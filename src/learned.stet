// What each stage of learning works on: a catalog of rewrites, and each move's choice among them.
import ./catalog { Catalog }
import ./moves { Move }
import ./proposer { gives }

pub data Learned {
  rewrites: Catalog,    // Their codes.
  choices: List<Size>,  // For each move, the number of its rewrite.
}

pub fn count_uses(choices: [Size], codes: Catalog) -> List<Int> {
  claim every choice in choices { choice < result.size and result[choice] > 0 }

  var uses = List.filled(codes.count(), 0)
  for choice in choices { uses[choice] += 1 }
  uses
}

// Drops the rewrites that no move uses, and gives the shortest numbers to the most used.
pub fn renumber(take choices: List<Size>, proposed: Catalog) -> Learned {
  claim are_renumbered(result.rewrites, result.choices, proposed, old choices)

  uses = count_uses(choices, proposed)
  ranking = most_used_first(uses)
  var rewrites = Catalog(), numbers = List<Size>.filled(uses.size, 0)
  for rank, number in ranking {
    invariant every done in ranking[..rank] {
      0 <= done < numbers.size
        and proposed.string(done) is some(code)
        and rewrites.string(numbers[done]) == code
    }

    numbers[number] = rewrites.add(proposed.get(number))
  }

  for edit choice in choices { choice = numbers[choice] }
  Learned { rewrites, choices }
}

fn most_used_first(uses: [Int]) -> List<Int> {
  claim every number, count in uses { count <= 0 or result.has(number) }

  var ranking = List.filled_by(uses.size, number => number)
  ranking.retain(number => uses[number] > 0)
  ranking.sort_by_int(number => -uses[number])
  ranking
}

pub spec fn suits(codes: Catalog, choice: Int, move: Move) -> Bool {
  codes.string(choice) is some(code) and gives(code, move)
}

pub spec fn all_suit(codes: Catalog, choices: [Size], moves: [Move]) -> Bool {
  choices.size == moves.size and every at, move in moves { suits(codes, choices[at], move) }
}

// Each number names the same rewrite as it did before.
pub spec fn extends(now: Catalog, before: Catalog) -> Bool {
  every number: Size {
    if before.string(number) is some(code) { now.string(number) == code }
  }
}

// Each choice names the same rewrite as it did before, though in another catalog.
pub spec fn are_renumbered(
  now: Catalog,
  choices: [Size],
  before: Catalog,
  earlier: [Size],
) -> Bool {
  choices.size == earlier.size
    and every at, choice in choices { now.string(choice) == before.string(earlier[at]) }
}
