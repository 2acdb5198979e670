// Follows chains of moves to their ends. Here each old path is just its number.
part proofs/chains

// What the list says of an old path.
pub type Link =
  | final        // It moves to a path that stays put.
  | to(Size)     // It moves to another old path.
  | conflicting  // It has more than one destination.

// Where an old path's chain ends.
pub type Fate =
  | arrives(hops: Size)  // It gets there by way of this many other old paths.
  | left_out(Reason)

pub type Reason = two_destinations | in_loop | leads_to_two_destinations | leads_to_loop

// Takes time in proportion to the number of paths, however long their chains are.
pub fn follow(links: [Link]) -> List<Fate> {
  require every at in 0..links.size {
    if links[at] is :to(next) { next < links.size }
  }

  claim result.size == links.size
  claim every at in 0..links.size { agrees_with_link(links, result, at) }

  // A path arrives just where following it by hand does, and is only left out if that never does.
  claim every at in 0..links.size {
    every max_hops: Int { is_right(links, at, result[at], max_hops) }
  } by {
    whole_chain(links, result, at, max_hops)
  }

  // The reason that's given for leaving a path out is true of it.
  claim every at in 0..links.size { has_true_reason(links, at, result[at]) }

  // A path counts as part of a loop until it's known not to be.
  var fates = List.filled(links.size, Fate.left_out(:in_loop))
  var is_visited = List.filled(links.size, false)
  var trail = List<Size>()
  for start in 0..links.size {
    // Each path before `start` has been visited, and each that has been visited has its true fate.
    invariant (every path in 0..start { is_visited[path] })
      and is_sound(links, fates, is_visited, trail)
      and has_true_reasons(links, fates, is_visited, trail)

    // Walk forward to the chain's end, or to a path that has been seen before.
    var at = start
    while not is_visited[at] {
      invariant (every path in 0..start { is_visited[path] }) and (at == start or is_visited[start])

      // The paths off the trail keep their fates, and the trail is a chain that leads here.
      invariant is_sound(links, fates, is_visited, trail)
      invariant leads_to(links, is_visited, trail, at)

      is_visited[at] = true
      match links[at] {
        :final => fates[at] = :arrives(0)
        :conflicting => fates[at] = :left_out(:two_destinations)
        :to(next) => {
          trail.push(at)
          at = next
        }
      }
    }

    // If the walk met its own trail, all of the trail from there on is a loop.
    if trail.find(at) is some(loop_start) {
      prove every step in loop_start..trail.size { reaches(links, trail[step], trail[step]) } by {
        around_loop(links, is_visited, trail, loop_start, step)
      }

      trail.truncate(loop_start)
    }

    while trail.pop() is some(before) {
      invariant is_visited[at] and not trail.has(at)
      invariant is_sound(links, fates, is_visited, trail)
      invariant has_true_reasons(links, fates, is_visited, trail)

      // The paths that have their fates lead only to each other, so none leads back to this one.
      prove every hops: Hops { after_hops(links, at, hops.count) != before } by {
        stays_off_trail(links, fates, is_visited, trail + [before], at, hops.count)
      }

      proof reason_one_hop_before(links, before, at, fates[at])
      fates[before] = one_hop_before(fates[at])
      at = before
    }
  }

  fates
}

fn one_hop_before(fate: Fate) -> Fate {
  match fate {
    :arrives(hops) => :arrives(hops + 1)
    :left_out(:in_loop | :leads_to_loop) => :left_out(:leads_to_loop)
    :left_out(:two_destinations | :leads_to_two_destinations) =>
      :left_out(:leads_to_two_destinations)
  }
}

// A path that moves to another shares that one's fate, with one more hop.
pub spec fn agrees_with_link(links: [Link], fates: [Fate], at: Int) -> Bool {
  match links[at] {
    :final => fates[at] is :arrives(hops) and hops == 0
    :conflicting => fates[at] is :left_out(:two_destinations)
    :to(next) => next < fates.size and match fates[next] {
      :arrives(hops) => fates[at] is :arrives(more) and more == hops + 1
      :left_out(:in_loop | :leads_to_loop) => fates[at] is :left_out(:in_loop | :leads_to_loop)
      :left_out(_) => fates[at] is :left_out(:leads_to_two_destinations)
    }
  }
}

// What a visitor finds who follows the list by hand: the last old path of the chain, if they reach
// it within this many hops, and without meeting a path that has two destinations.
pub spec fn followed_by_hand(links: [Link], at: Int, max_hops: Int) -> Int? {
  if max_hops < 0 or not 0 <= at < links.size { return none }
  match links[at] {
    :final => at
    :conflicting => none
    :to(next) => followed_by_hand(links, next, max_hops - 1)
  }
}

spec fn is_right(links: [Link], at: Int, fate: Fate, max_hops: Int) -> Bool {
  match fate {
    :arrives(hops) => if max_hops >= hops {
      followed_by_hand(links, at, max_hops) is some(last) and after_hops(links, at, hops) == last
    }
    :left_out(_) => followed_by_hand(links, at, max_hops) is none
  }
}

// Where a visitor is after this many hops, if each of them leads to an old path.
pub spec fn after_hops(links: [Link], at: Int, hops: Int) -> Int? {
  if not 0 <= at < links.size { return none }
  if hops <= 0 { return at }
  if links[at] is :to(next) { after_hops(links, next, hops - 1) } else { none }
}

pub spec fn reaches(links: [Link], start: Int, end: Int) -> Bool {
  any hops: Hops {
    hops.count > 0 and after_hops(links, start, hops.count) == end
  }
}

// A number of hops, which has no limit.
pub spec data Hops { count: Int }

pub spec fn has_true_reason(links: [Link], at: Int, fate: Fate) -> Bool {
  match fate {
    :arrives(_) => true
    :left_out(:two_destinations) => links.get(at) is some(:conflicting)
    :left_out(:in_loop) => reaches(links, at, at)
    :left_out(:leads_to_two_destinations) => any other in 0..links.size {
      reaches(links, at, other) and links[other] is :conflicting
    }
    :left_out(:leads_to_loop) => not reaches(links, at, at)
      and any other in 0..links.size { reaches(links, at, other) and reaches(links, other, other) }
  }
}
