// Makes the pack for a flattened list, and reads it back before anyone may save it.
import parallel
import ./builder { Builder }
import ./learning
import ./moves { Move, prefetch_after }
import ./pack { Pack }

const batch_size = 1 << 14

pub data Packed { bytes: List<u8>, rewrite_count: Size, state_count: Size }

// The moves have to be sorted by path, with no path twice.
pub fn pack_moves(moves: [Move]) -> Packed {
  require every at in 0..moves.size { not moves[at].path.is_empty() }
  require every at in 1..moves.size { moves[at - 1].path < moves[at].path }
  claim holds_exactly(result.bytes, moves)

  learned = learning.learn(moves)
  var builder = Builder()
  for at, move in moves {
    prefetch_after(moves, at)

    // allow(slow-guard): it compares two paths that are about to be read anyway.
    builder.add(move.path, learned.choices[at])
  }

  built = builder.finish()

  var codes = List<[u8]>()
  for number in 0..learned.rewrites.count() { codes.push(learned.rewrites.get(number)) }
  bytes = pack.encode(codes, built.states)

  if not holds_exactly(bytes, moves) { panic("the pack doesn't match the list") }
  Packed { bytes, rewrite_count: codes.size, state_count: built.state_count }
}

// Whether the pack sends each of these paths to its destination, and has no other path.
pub fn holds_exactly(bytes: [u8], moves: [Move]) -> Bool {
  {
    opened = pack.open(bytes)
    var count = 0
    opened.each_path((_, _) => count += 1)
    count == moves.size
      and parallel
        .map(moves.chunks(batch_size).list(), batch => resolves_all(opened, batch))
        .all(is_right => is_right)
  } catch _ {
    false
  }
}

fn resolves_all(opened: Pack, moves: [Move]) -> Bool {
  var destination = List<u8>()
  for at, move in moves {
    prefetch_after(moves, at)
    destination.clear()
    if not opened.resolve(move.path, edit destination) or destination != move.destination {
      return false
    }
  }

  true
}
