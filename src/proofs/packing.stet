// The lemmas behind the claims on packing.
part of packing

// A pack that has all of these paths, and no more paths than that, has no other.
proof fn no_room_for_others(opened: Pack, moves: [Move]) {
  require are_sorted(moves), sends_all(opened, moves)
  require any counted: Paths { counted.all.size == moves.size and opened.has_only(counted) }
  claim answers_exactly(opened, moves)

  prove every later in 0..moves.size {
    every earlier in 0..later { moves[earlier].path < moves[later].path }
  }

  prove every counted: Paths {
    if counted.all.size == moves.size and opened.has_only(counted) {
      answers_exactly(opened, moves)
    }
  } by {
    pigeonhole(moves, move => move.path, counted.all)
  }
}
