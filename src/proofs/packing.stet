// The lemmas behind the claims on packing.
part of packing

// A pack that has all of these paths, and no more paths than that, has no other.
proof fn no_room_for_others(opened: Pack, moves: [Move]) {
  require are_sorted(moves), sends_all(opened, moves)
  require any counted: Paths { counted.all.size == moves.size and opened.has_only(counted) }
  claim answers_exactly(opened, moves)

  prove every counted: Paths {
    if counted.all.size == moves.size and opened.has_only(counted) {
      answers_exactly(opened, moves)
    }
  } by {
    pigeonhole(moves, move => move.path, counted.all)
  }
}

// Together, the claims on `flatten`, the slashes and `pack_moves` give the spec's rules.
pub proof fn flattened_and_packed(
  list: [Listing],
  flat: Flattened,
  adds_slashes: Bool,
  slashed: Flattened,
  opened: Pack,
) {
  spec plain = flat.moves()
  spec final = slashed.moves()

  require every move in plain {
    by_hand.is_final_destination(list, move.path, move.destination)
  }

  require every report in flat.left_out { flatten.is_true_report(list, report) }
  require every line in list { flat.accounts_for(line.path) }
  require if adds_slashes { slashes.are_added(flat, slashed) } else { identical(slashed, flat) }
  require answers_exactly(opened, final)

  claim is_pack_of(list, adds_slashes, opened, slashed.left_out)

  prove every path: List<u8> {
    every end: List<u8> {
      if by_hand.is_final_destination(list, path, end) {
        by_hand.is_listed(list, path)
          and not by_hand.never_arrives(list, path)
          and not by_hand.has_moved(list, end)
      }
    }
  } by {
    by_hand.final_is_settled(list, path, end)
  }

  // The old paths that the slashes were checked against are the list's, so each move got its due.
  prove every path: List<u8> { flat.accounts_for(path) == by_hand.is_listed(list, path) }
  prove every at, move in plain {
    final[at].path == move.path
      and final[at].destination == by_hand.as_packed(list, adds_slashes, move.destination)
  }

  prove every move in plain {
    every end: List<u8> {
      if by_hand.is_final_destination(list, move.path, end) { end == move.destination }
    }
  } by {
    by_hand.one_final_destination(list, move.path, end, move.destination)
  }
}
