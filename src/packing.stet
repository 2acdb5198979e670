// Makes the pack for a flattened list, and reads it back before anyone may save it.
part proofs/packing

import parallel
import ./builder { Builder }
import ./by_hand
import ./flatten { Flattened, LeftOut }
import ./learning
import ./moves { Listing, Move, prefetch_after }
import ./pack { Pack, Paths }
import ./slashes

const batch_size = 1 << 14

pub data Packed { bytes: List<u8>, rewrite_count: Size, state_count: Size }

// The moves have to be sorted by path, with no path twice.
pub fn pack_moves(moves: [Move]) -> Packed {
  require every at in 0..moves.size { not moves[at].path.is_empty() }
  require every at in 1..moves.size { moves[at - 1].path < moves[at].path }
  claim holds_exactly(result.bytes, moves)
  claim answers_exactly(pack.open(result.bytes), moves)

  learned = learning.learn(moves)
  var builder = Builder()
  for at, move in moves {
    prefetch_after(moves, at)

    // allow(slow-guard): it compares two paths that are about to be read anyway.
    builder.add(move.path, learned.choices[at])
  }

  built = builder.finish()

  var codes = List<[u8]>()
  for number in 0..learned.rewrites.count() { codes.push(learned.rewrites.get(number)) }
  bytes = pack.encode(codes, built.states)

  if not holds_exactly(bytes, moves) { panic("the pack doesn't match the list") }
  Packed { bytes, rewrite_count: codes.size, state_count: built.state_count }
}

// Whether the pack sends each of these paths to its destination, and has no other path.
pub fn holds_exactly(bytes: [u8], moves: [Move]) -> Bool {
  claim if result and are_sorted(moves) { answers_exactly(pack.open(bytes), moves) }

  {
    opened = pack.open(bytes)
    if opened.path_count() != moves.size or not resolves_all(opened, moves) { return false }
    proof if are_sorted(moves) { no_room_for_others(opened, moves) }
    true
  } catch _ {
    false
  }
}

fn resolves_all(opened: Pack, moves: [Move]) -> Bool {
  claim if succeeds and result { sends_all(opened, moves) }

  verdicts = parallel.filled_by(moves.size.ceil_div(batch_size), batch => {
    resolves_batch(opened, moves.chunk_up_to(batch, batch_size))
  })

  prove every batch, is_right in verdicts {
    is_right
      == sends_all(opened, moves[batch * batch_size..min((batch + 1) * batch_size, moves.size)])
  }

  if verdicts.has(false) { return false }
  prove every at, move in moves { opened.destination(move.path) == move.destination } by {
    prove verdicts[at / batch_size]
  }

  true
}

fn resolves_batch(opened: Pack, moves: [Move]) -> Bool {
  claim (succeeds and result) == sends_all(opened, moves)

  var destination = List<u8>()
  for at, move in moves {
    prefetch_after(moves, at)
    destination.clear()
    if not opened.resolve(move.path, edit destination) or destination != move.destination {
      return false
    }
  }

  true
}

// The spec's rules, for a list, its pack and its report.
pub spec fn is_pack_of(
  list: [Listing],
  adds_slashes: Bool,
  opened: Pack,
  left_out: [LeftOut],
) -> Bool {
  // Every listed path leads in one step to exactly its final destination, with any slash it's due.
  (every path: List<u8> {
    every end: List<u8> {
      if by_hand.is_final_destination(list, path, end) {
        opened.destination(path) == by_hand.as_packed(list, adds_slashes, end)
      }
    }
  })
    // No other path leads anywhere, and nobody is sent to a page that has moved.
    and (every path: List<u8> {
      if opened.destination(path) is some(sent_to) {
        not by_hand.has_moved(list, sent_to)
          and any end: List<u8> { by_hand.is_final_destination(list, path, end) }
      }
    })
    // The pack lacks just the paths that weren't listed, and those that are reported.
    and (every path: List<u8> {
      opened.lacks(path)
        == (not by_hand.is_listed(list, path) or flatten.is_reported(left_out, path))
    })
    and every report in left_out { flatten.is_true_report(list, report) }
}

pub spec fn answers_exactly(opened: Pack, moves: [Move]) -> Bool {
  sends_all(opened, moves) and every path: List<u8> {
    opened.lacks(path) or any move in moves { move.path == path }
  }
}

spec fn sends_all(opened: Pack, moves: [Move]) -> Bool {
  every move in moves { opened.destination(move.path) == move.destination }
}

spec fn are_sorted(moves: [Move]) -> Bool {
  every at in 1..moves.size { moves[at - 1].path < moves[at].path }
}
