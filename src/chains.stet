// Follows chains of moves to their ends. Here each old path is just its number.

// What the list says of an old path.
pub type Link =
  | final        // It moves to a path that stays put.
  | to(Size)     // It moves to another old path.
  | conflicting  // It has more than one destination.

// Where an old path's chain ends.
pub type Fate =
  | arrives(last: Size, hops: Size)  // It goes where `last` does, after `hops` other old paths.
  | left_out(Reason)

pub type Reason = two_destinations | in_loop | leads_to_two_destinations | leads_to_loop

// Takes time in proportion to the number of paths, however long their chains are.
pub fn follow(links: [Link]) -> List<Fate> {
  // A path counts as part of a loop until it's known not to be.
  var fates = List.filled(links.size, Fate.left_out(:in_loop))
  var is_visited = List.filled(links.size, false)
  var trail = List<Size>()
  for start in 0..links.size {
    // Walk forward to the chain's end, or to a path that has been seen before.
    var at = start
    while not is_visited[at] {
      is_visited[at] = true
      match links[at] {
        :final => fates[at] = :arrives(at, 0)
        :conflicting => fates[at] = :left_out(:two_destinations)
        :to(next) => {
          trail.push(at)
          at = next
        }
      }
    }

    // If the walk met its own trail, all of the trail from there on is a loop.
    if trail.find(at) is some(loop_start) { trail.truncate(loop_start) }

    while trail.pop() is some(before) {
      fates[before] = one_hop_before(fates[at])
      at = before
    }
  }

  fates
}

fn one_hop_before(fate: Fate) -> Fate {
  match fate {
    :arrives(last, hops) => :arrives(last, hops + 1)
    :left_out(:in_loop | :leads_to_loop) => :left_out(:leads_to_loop)
    :left_out(:two_destinations | :leads_to_two_destinations) =>
      :left_out(:leads_to_two_destinations)
  }
}
