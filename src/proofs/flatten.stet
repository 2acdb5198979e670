// Ties the numbered links that `chains` follows to the paths in the list.
part of flatten

spec fn are_sorted_groups(groups: [List<Listing>]) -> Bool {
  (every group in groups { group.size > 0 }) and every later in 0..groups.size {
    every earlier in 0..later { groups[earlier][0].path < groups[later][0].path }
  }
}

// Each group has the list's lines for one path, and each line is in a group.
spec fn are_groups(list: [Listing], groups: [List<Listing>]) -> Bool {
  if not are_sorted_groups(groups) { return false }
  none_is_made_up = every group in groups {
    every line in group { line.path == group[0].path and list.has(line) }
  }

  none_is_made_up and every line in list {
    any group in groups { group.has(line) }
  }
}

spec fn is_no_path_of(groups: [List<Listing>], path: [u8]) -> Bool {
  every group in groups { group.size == 0 or group[0].path != path }
}

spec fn is_link(groups: [List<Listing>], group: [Listing], link: Link) -> Bool {
  require are_sorted_groups(groups)

  if group.is_empty() { return false }
  destination = group[0].destination
  lines_agree = every line in group { line.destination == destination }
  next_path = if is_no_path_of(groups, destination) {
    by_hand.page_of(destination)
  } else {
    destination
  }

  match link {
    :conflicting => not lines_agree
    :to(next) => lines_agree and next < groups.size and groups[next][0].path == next_path
    :final => lines_agree and is_no_path_of(groups, next_path)
  }
}

spec fn are_links(groups: [List<Listing>], links: [Link]) -> Bool {
  are_sorted_groups(groups)
    and links.size == groups.size
    and every at in 0..links.size { is_link(groups, groups[at], links[at]) }
}

spec fn are_fates(links: [Link], fates: [Fate]) -> Bool {
  fates.size == links.size
    and every at in 0..links.size { chains.agrees_with_link(links, fates, at) }
}

spec fn carried(groups: [List<Listing>], place: [u8], fragment: [u8]) -> [u8] {
  if not place.has('#') and is_no_path_of(groups, place + fragment) {
    place + fragment
  } else {
    place
  }
}

// A path that arrives ends at its own destination, or else where the next path does.
spec fn is_end(
  groups: [List<Listing>],
  links: [Link],
  fates: [Fate],
  ends: [End],
  at: Int,
) -> Bool {
  require are_sorted_groups(groups), 0 <= at < groups.size
  require links.size == groups.size, fates.size == groups.size, ends.size == groups.size

  destination = groups[at][0].destination
  if hops_of(fates[at]) == 0 { return ends[at].bytes() == destination }
  links[at] is :to(next)
    and next < groups.size
    and destination.slice(groups[next][0].path.size, destination.size) is some(fragment)
    and ends[at].bytes() == carried(groups, ends[next].bytes(), fragment)
}

proof fn sorted_runs_are_groups(list: [Listing]) {
  require list.sorted((a, b) => a.path < b.path)
  decreases list.size
  claim are_groups(list, list.chunks_by(listing => listing.path))

  if list.size > 0 {
    groups = list.chunks_by(listing => listing.path)
    size = groups[0].size
    sorted_runs_are_groups(list[size..])
    one_more_group(list, size, list[size..].chunks_by(listing => listing.path))
  }
}

proof fn one_more_group(list: [Listing], size: Int, later: [List<Listing>]) {
  require 0 < size <= list.size, are_groups(list[size..], later)
  require every at in 0..size { list[at].path == list[0].path }
  require every at in size..list.size { list[0].path < list[at].path }
  claim are_groups(list, [list[..size]] + later)
}

proof fn order_is_ignored(sorted: [Listing], list: [Listing], groups: [List<Listing>]) {
  require is_permutation(sorted, list), are_groups(sorted, groups)
  claim are_groups(list, groups)
}

proof fn same_paths(list: [Listing], groups: [List<Listing>], path: [u8]) {
  require are_groups(list, groups)
  claim is_no_path_of(groups, path) == not by_hand.is_listed(list, path)
}

// A link says what the list does.
proof fn one_hop(list: [Listing], groups: [List<Listing>], links: [Link], at: Int) {
  require are_groups(list, groups), are_links(groups, links), 0 <= at < links.size

  spec line = groups[at][0]
  claim list.has(line) and by_hand.is_listed(list, line.path)
  claim by_hand.has_two_destinations(list, line.path) == (links[at] is :conflicting)
  claim links[at] is :conflicting or by_hand.listed_destination(list, line.path) == line.destination
  claim match links[at] {
    :conflicting => by_hand.next_path(list, line.path) is none
    :to(next) => next < groups.size and by_hand.next_path(list, line.path) == groups[next][0].path
    :final => by_hand.next_path(list, line.path) == by_hand.page_of(line.destination)
      and not by_hand.has_moved(list, line.destination)
  }
}

proof fn same_hops(
  list: [Listing],
  groups: [List<Listing>],
  links: [Link],
  at: Int,
  end: Int,
  hops: Int,
) {
  require are_groups(list, groups), are_links(groups, links)
  require 0 <= at < links.size, 0 <= end < links.size
  claim (chains.after_hops(links, at, hops) == end)
    == (by_hand.after_hops(list, groups[at][0].path, hops) == groups[end][0].path)

  one_hop(list, groups, links, at)
  if hops > 0 and links[at] is :to(next) { same_hops(list, groups, links, next, end, hops - 1) }
}

proof fn arrival_is_final(
  list: [Listing],
  groups: [List<Listing>],
  links: [Link],
  fates: [Fate],
  ends: [End],
  at: Int,
  hops: Int,
) {
  require are_groups(list, groups), are_links(groups, links), are_fates(links, fates)
  require ends.size == groups.size,
    every path in 0..groups.size { is_end(groups, links, fates, ends, path) }
  require 0 <= at < links.size, fates[at] is :arrives(count) and count == hops
  decreases hops
  claim by_hand.end_of_chain(list, groups[at][0].path, hops + 1) == ends[at].bytes()
  claim by_hand.is_final_destination(list, groups[at][0].path, ends[at].bytes())

  one_hop(list, groups, links, at)
  if links[at] is :to(next) {
    one_hop(list, groups, links, next)
    arrival_is_final(list, groups, links, fates, ends, next, hops - 1)
    same_paths(
      list,
      groups,
      ends[next].bytes() + groups[at][0].destination[groups[next][0].path.size..],
    )
  }
}

proof fn reason_is_true(
  list: [Listing],
  groups: [List<Listing>],
  links: [Link],
  at: Int,
  reason: Reason,
) {
  require are_groups(list, groups), are_links(groups, links), 0 <= at < links.size
  require chains.has_true_reason(links, at, :left_out(reason))
  claim by_hand.is_true_reason(list, groups[at][0].path, reason)

  same_reach(list, groups, links, at, at)
  prove every other in 0..links.size {
    if chains.reaches(links, at, other) {
      list.has(groups[other][0])
        and by_hand.reaches(list, groups[at][0].path, groups[other][0].path)
        and (if links[other] is :conflicting {
          by_hand.has_two_destinations(list, groups[other][0].path)
        })
        and if chains.reaches(links, other, other) {
          by_hand.reaches(list, groups[other][0].path, groups[other][0].path)
        }
    }
  }
}

proof fn same_reach(list: [Listing], groups: [List<Listing>], links: [Link], at: Int, end: Int) {
  require are_groups(list, groups), are_links(groups, links)
  require 0 <= at < links.size, 0 <= end < links.size
  claim chains.reaches(links, at, end)
    == by_hand.reaches(list, groups[at][0].path, groups[end][0].path)

  prove every hops: Hops {
    (chains.after_hops(links, at, hops.count) == end)
      == (by_hand.after_hops(list, groups[at][0].path, hops.count) == groups[end][0].path)
  } by {
    same_hops(list, groups, links, at, end, hops.count)
  }
}

proof fn left_out_never_arrives(
  list: [Listing],
  groups: [List<Listing>],
  links: [Link],
  fates: [Fate],
  at: Int,
  hops: Int,
) {
  require are_groups(list, groups), are_links(groups, links), 0 <= at < links.size
  require fates.size == links.size, fates[at] is :left_out(_)
  require every path in 0..links.size { chains.agrees_with_link(links, fates, path) }
  claim if by_hand.after_hops(list, groups[at][0].path, hops) is some(reached) {
    by_hand.is_listed(list, reached)
  }

  if hops > 0 and links[at] is :to(next) {
    left_out_never_arrives(list, groups, links, fates, next, hops - 1)
  }
}
