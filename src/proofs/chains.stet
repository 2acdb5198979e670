// The invariants and lemmas behind the claims on `follow`.
part of chains

// A path that has been visited and isn't on the trail has its fate, and so has the one it moves to.
spec fn is_sound(links: [Link], fates: [Fate], is_visited: [Bool], trail: [Size]) -> Bool {
  every path in 0..links.size {
    if is_visited[path] and not trail.has(path) {
      agrees_with_link(links, fates, path)
        and if links[path] is :to(next) { is_visited[next] and not trail.has(next) }
    } else {
      fates[path] is :left_out(:in_loop)
    }
  }
}

// The trail is a chain of visited paths, with none twice, that leads to `end`.
spec fn leads_to(links: [Link], is_visited: [Bool], trail: [Size], end: Int) -> Bool {
  every step in 0..trail.size {
    trail[step] < links.size
      and is_visited[trail[step]]
      and links[trail[step]] is :to(next)
      and next == (if step + 1 < trail.size { trail[step + 1] } else { end })
      and every earlier in 0..step { trail[earlier] != trail[step] }
  }
}

// Each path that has its fate has a true reason, if it's left out.
spec fn has_true_reasons(links: [Link], fates: [Fate], is_visited: [Bool], trail: [Size]) -> Bool {
  every path in 0..links.size {
    if is_visited[path] and not trail.has(path) { has_true_reason(links, path, fates[path]) }
  }
}

// Fates that agree with each link agree with whole chains.
proof fn whole_chain(links: [Link], fates: [Fate], at: Int, max_hops: Int) {
  require fates.size == links.size, 0 <= at < links.size
  require every path in 0..links.size { agrees_with_link(links, fates, path) }
  claim is_right(links, at, fates[at], max_hops)

  if max_hops >= 0 and links[at] is :to(next) { whole_chain(links, fates, next, max_hops - 1) }
}

proof fn reaches_in(links: [Link], start: Int, end: Int, hops: Hops) {
  require hops.count > 0, after_hops(links, start, hops.count) == end
  claim reaches(links, start, end)
}

// Hops from one step of the trail pass through each later one.
proof fn along_trail(
  links: [Link],
  is_visited: [Bool],
  trail: [Size],
  end: Int,
  step: Int,
  last: Int,
  more: Int,
) {
  require is_visited.size == links.size, leads_to(links, is_visited, trail, end)
  require 0 <= step <= last < trail.size, more >= 0
  decreases last - step
  claim after_hops(links, trail[step], last - step + more) == after_hops(links, trail[last], more)

  if step < last {
    along_trail(links, is_visited, trail, end, step + 1, last, more)
  }
}

// If the trail leads back to one of its steps, each step from there on comes back to itself.
proof fn around_loop(links: [Link], is_visited: [Bool], trail: [Size], loop_start: Int, step: Int) {
  require 0 <= loop_start <= step < trail.size
  require is_visited.size == links.size, leads_to(links, is_visited, trail, trail[loop_start])
  claim reaches(links, trail[step], trail[step])

  along_trail(
    links,
    is_visited,
    trail,
    trail[loop_start],
    step,
    trail.size - 1,
    1 + step - loop_start,
  )
  along_trail(links, is_visited, trail, trail[loop_start], loop_start, step, 0)

  // Those two stretches make one lap.
  reaches_in(links, trail[step], trail[step], Hops { count: trail.size - loop_start })
}

// No number of hops leads from a path that has its fate to one on the trail.
proof fn stays_off_trail(
  links: [Link],
  fates: [Fate],
  is_visited: [Bool],
  trail: [Size],
  at: Size,
  hops: Int,
) {
  require fates.size == links.size, is_visited.size == links.size, at < links.size
  require is_sound(links, fates, is_visited, trail), is_visited[at], not trail.has(at)
  claim every path in trail { after_hops(links, at, hops) != path }

  if hops > 0 and links[at] is :to(next) {
    stays_off_trail(links, fates, is_visited, trail, next, hops - 1)
  }
}

// A path reaches all that the next one does, and is only in a loop if that one leads back to it.
proof fn reason_one_hop_before(links: [Link], before: Size, at: Size, fate: Fate) {
  require before < links.size, at < links.size, links[before] == :to(at)
  require has_true_reason(links, at, fate)
  require every hops: Hops { after_hops(links, at, hops.count) != before }
  claim if fate is :left_out(_) { has_true_reason(links, before, one_hop_before(fate)) }

  reaches_in(links, before, at, Hops { count: 1 })
  prove every hops: Hops {
    if hops.count > 0 { after_hops(links, before, hops.count) != before }
  } by {
    spec fewer = Hops { count: hops.count - 1 }
    prove after_hops(links, at, fewer.count) != before
  }

  prove every other in 0..links.size {
    every hops: Hops {
      if hops.count > 0 and after_hops(links, at, hops.count) == other {
        reaches(links, before, other)
      }
    }
  } by {
    reaches_in(links, before, other, Hops { count: hops.count + 1 })
  }
}
