// Chooses a rewrite for each move, so that a few rewrites explain nearly all of them.
//
// 1. Each move proposes the rewrite that it needs (proposals.stet).
// 2. Some also guess a cut or a renamed word, and take a guess that others share (voting.stet).
// 3. Each rewrite that several moves have is scored by how many it would explain (scoring.stet).
// 4. Each move trades its rewrite for a neighbor's that scored better (trading.stet).
//
// It's proved that each stage leaves every move with a rewrite that gives its destination. So a
// poor guess can make the pack larger, or mislead `odd`, but can't send anyone to the wrong page.
import ./catalog { Catalog }
import ./learned { Learned, count_uses, renumber, suits }
import ./moves { Move }
import ./proposals
import ./scoring
import ./trading
import ./voting

// The most used rewrite comes first.
pub fn learn(moves: [Move]) -> Learned {
  // Each move gets a rewrite that gives its destination.
  claim result.choices.size == moves.size
  claim every at, move in moves { suits(result.rewrites, result.choices[at], move) }

  var proposed = Catalog()
  var choices = proposals.propose_all(moves, :respelled_too, edit proposed)
  proposals.reconsider_rare(moves, edit choices, edit proposed)
  voting.reconsider_shapes(moves, edit choices, edit proposed)

  votes = count_uses(choices, proposed)
  scores = scoring.score(moves, choices, proposed, votes)
  lenders = trading.trade_up(moves, edit choices, proposed, scores)
  trading.follow_lenders(moves, edit choices, proposed, lenders)

  renumber(choices, proposed)
}
