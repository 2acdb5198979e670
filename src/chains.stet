// Follows chains of moves to their ends. Here each old path is just its number.

// What the list says of an old path.
pub type Link =
  | final        // It moves to a path that stays put.
  | to(Size)     // It moves to another old path.
  | conflicting  // It has more than one destination.

// Where an old path's chain ends.
pub type Fate =
  | arrives(last: Size, hops: Size)  // It goes where `last` does, after `hops` other old paths.
  | left_out(Reason)

pub type Reason = two_destinations | in_loop | leads_to_two_destinations | leads_to_loop

// Takes time in proportion to the number of paths, however long their chains are.
pub fn follow(links: [Link]) -> List<Fate> {
  require every at in 0..links.size {
    if links[at] is :to(next) { next < links.size }
  }

  claim result.size == links.size
  claim every at in 0..links.size { agrees_with_link(links, result, at) }

  // A path arrives just where following it by hand does, and is only left out if that never does.
  claim every at in 0..links.size {
    every max_hops: Int { is_right(links, at, result[at], max_hops) }
  } by {
    whole_chain(links, result, at, max_hops)
  }

  // A path counts as part of a loop until it's known not to be.
  var fates = List.filled(links.size, Fate.left_out(:in_loop))
  var is_visited = List.filled(links.size, false)
  var trail = List<Size>()
  for start in 0..links.size {
    invariant fates.size == links.size and is_visited.size == links.size and trail.size == 0
    invariant every path in 0..start { is_visited[path] }
    invariant is_sound(links, fates, is_visited, trail)

    // Walk forward to the chain's end, or to a path that has been seen before.
    var at = start
    while not is_visited[at] {
      invariant fates.size == links.size and is_visited.size == links.size and 0 <= at < links.size
      invariant (every path in 0..start { is_visited[path] }) and (at == start or is_visited[start])
      invariant is_sound(links, fates, is_visited, trail)
      invariant leads_to(links, is_visited, trail, at)

      is_visited[at] = true
      match links[at] {
        :final => fates[at] = :arrives(at, 0)
        :conflicting => fates[at] = :left_out(:two_destinations)
        :to(next) => {
          trail.push(at)
          at = next
        }
      }
    }

    // If the walk met its own trail, all of the trail from there on is a loop.
    if trail.find(at) is some(loop_start) { trail.truncate(loop_start) }

    while trail.pop() is some(before) {
      invariant fates.size == links.size and 0 <= at < links.size
      invariant is_visited[at] and not trail.has(at)
      invariant is_sound(links, fates, is_visited, trail)
      invariant leads_to(links, is_visited, trail, at)

      fates[before] = one_hop_before(fates[at])
      at = before
    }
  }

  fates
}

fn one_hop_before(fate: Fate) -> Fate {
  match fate {
    :arrives(last, hops) => :arrives(last, hops + 1)
    :left_out(:in_loop | :leads_to_loop) => :left_out(:leads_to_loop)
    :left_out(:two_destinations | :leads_to_two_destinations) =>
      :left_out(:leads_to_two_destinations)
  }
}

// A path that moves to another shares that one's fate, with one more hop.
spec fn agrees_with_link(links: [Link], fates: [Fate], at: Int) -> Bool {
  match links[at] {
    :final => fates[at] is :arrives(last, hops) and last == at and hops == 0
    :conflicting => fates[at] is :left_out(:two_destinations)
    :to(next) => next < fates.size and match fates[next] {
      :arrives(last, hops) => fates[at] is :arrives(end, more) and end == last and more == hops + 1
      :left_out(:in_loop | :leads_to_loop) => fates[at] is :left_out(:in_loop | :leads_to_loop)
      :left_out(_) => fates[at] is :left_out(:leads_to_two_destinations)
    }
  }
}

// A path that has been visited and isn't on the trail has its fate, and so has the one it moves to.
spec fn is_sound(links: [Link], fates: [Fate], is_visited: [Bool], trail: [Size]) -> Bool {
  every path in 0..links.size {
    if is_visited[path] and not trail.has(path) {
      agrees_with_link(links, fates, path)
        and if links[path] is :to(next) { is_visited[next] and not trail.has(next) }
    } else {
      fates[path] is :left_out(:in_loop)
    }
  }
}

// The trail is a chain of visited paths, with none twice, that leads to `end`.
spec fn leads_to(links: [Link], is_visited: [Bool], trail: [Size], end: Int) -> Bool {
  every step in 0..trail.size {
    trail[step] < links.size
      and is_visited[trail[step]]
      and links[trail[step]] is :to(next)
      and next == (if step + 1 < trail.size { trail[step + 1] } else { end })
      and every earlier in 0..step { trail[earlier] != trail[step] }
  }
}

// What a visitor finds who follows the list by hand: the last old path of the chain, if they reach
// it within this many hops, and without meeting a path that has two destinations.
spec fn followed_by_hand(links: [Link], at: Int, max_hops: Int) -> Int? {
  if max_hops < 0 or not 0 <= at < links.size { return none }
  match links[at] {
    :final => at
    :conflicting => none
    :to(next) => followed_by_hand(links, next, max_hops - 1)
  }
}

spec fn is_right(links: [Link], at: Int, fate: Fate, max_hops: Int) -> Bool {
  match fate {
    :arrives(last, hops) => if max_hops >= hops { followed_by_hand(links, at, max_hops) == last }
    :left_out(_) => followed_by_hand(links, at, max_hops) is none
  }
}

// Fates that agree with each link agree with whole chains.
proof fn whole_chain(links: [Link], fates: [Fate], at: Int, max_hops: Int) {
  require fates.size == links.size, 0 <= at < links.size
  require every path in 0..links.size { agrees_with_link(links, fates, path) }
  claim is_right(links, at, fates[at], max_hops)

  if max_hops >= 0 and links[at] is :to(next) { whole_chain(links, fates, next, max_hops - 1) }
}
