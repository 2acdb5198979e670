// Turns the list as it was written into one move for each old path, straight to its chain's end.
part proofs/flatten

import parallel
import ./by_hand
import ./chains { Fate, Hops, Link, Reason }
import ./destinations { page_of }
import ./moves { Listing, Move }

// The list once its chains are followed. A `Move` only borrows its destination, so this keeps them,
// and lends them out through `moves`.
pub type Flattened {
  pub readonly paths: List<[u8]> = [],        // Sorted, with no path twice.
  ends: List<End> = [],                       // The final destination of each.
  pub readonly chain_count: Size = 0,         // How many of the moves took more than one step.
  pub readonly left_out: List<LeftOut> = [],  // In the order of their first lines.
} where paths.size == ends.size

// A destination is made if no line spells it out, as when a # part or a slash is added.
type End = listed([u8]) | made(List<u8>)

fn End.bytes(self) -> [u8] {
  match self {
    :listed(destination) => destination
    :made(destination) => destination
  }
}

// `listings` has the first line that gives each of the path's destinations.
pub data LeftOut { reason: Reason, listings: List<Listing> }

pub fn flatten(take listings: List<Listing>) -> Flattened {
  spec list = old listings
  claim every at in 1..result.paths.size { result.paths[at - 1] < result.paths[at] }

  // Each move goes to its path's final destination, and each report is true.
  claim every move in result.moves() {
    by_hand.is_final_destination(list, move.path, move.destination)
  }

  claim every report in result.left_out { is_true_report(list, report) }

  // Nobody is sent to a page that has moved.
  claim every move in result.moves() { not by_hand.has_moved(list, move.destination) } by {
    by_hand.final_is_settled(list, move.path, move.destination)
  }

  // Every listed path is either kept or reported.
  claim every line in list { result.accounts_for(line.path) }

  listings.sort_by(listing => listing.path)
  groups = listings.chunks_by(listing => listing.path)
  proof sorted_runs_are_groups(listings)
  proof order_is_ignored(listings, list, groups)
  links = links_between(groups)
  fates = chains.follow(links)
  ends = ends_of(groups, links, fates)

  var flat = Flattened {}
  for at, group in groups {
    invariant every n in 1..flat.paths.size { flat.paths[n - 1] < flat.paths[n] }
    invariant if at < groups.size {
      every path in flat.paths { path < groups[at][0].path }
    }

    invariant every n, path in flat.paths {
      by_hand.is_final_destination(list, path, flat.ends[n].bytes())
    }

    invariant every report in flat.left_out { is_true_report(list, report) }
    invariant every done in 0..at { flat.accounts_for(groups[done][0].path) }

    match fates[at] {
      :arrives(hops) => {
        proof arrival_is_final(list, groups, links, fates, ends, at, hops)
        flat.keep(group[0].path, ends[at])
        flat.chain_count += Int(hops > 0)
      }
      :left_out(reason) => {
        proof reason_is_true(list, groups, links, at, reason)
        prove every hops: Hops {
          if by_hand.after_hops(list, group[0].path, hops.count) is some(reached) {
            by_hand.is_listed(list, reached)
          }
        } by {
          left_out_never_arrives(list, groups, links, fates, at, hops.count)
        }

        flat.left_out.push(LeftOut { reason, listings: without_repeats(group) })
      }
    }
  }

  flat.left_out.sort_by_int(each => each.listings[0].line)
  flat
}

fn Flattened.keep(edit self, take path: [u8], take end: End) {
  @paths.push(path)
  @ends.push(end)
}

pub fn Flattened.moves(self) -> List<Move> {
  List.filled_by(@paths.size, at => Move { path: @paths[at], destination: @ends[at].bytes() })
}

pub fn Flattened.set_destination(edit self, at: Size, take destination: List<u8>) {
  @ends[at] = :made(destination)
}

// Each group has all the lines for one old path, and they're sorted by those paths.
fn links_between(groups: [[Listing]]) -> List<Link> {
  proved require are_sorted_groups(groups)
  claim are_links(groups, result)

  parallel.map(groups, group => link_of(group, groups))
}

fn link_of(group: [Listing], groups: [[Listing]]) -> Link {
  proved require are_sorted_groups(groups)
  claim is_link(groups, group, result)

  destination = group[0].destination
  if group[1..].any(other => other.destination != destination) { return :conflicting }
  if number_of(destination, groups) is some(next) { return :to(next) }
  page = page_of(destination)
  if page.size < destination.size and number_of(page, groups) is some(next) { return :to(next) }
  :final
}

// Returns none if it isn't an old path.
fn number_of(path: [u8], groups: [[Listing]]) -> Size? {
  proved require are_sorted_groups(groups)
  claim if result is some(at) { at < groups.size and groups[at][0].path == path }
  claim (result is none) == is_no_path_of(groups, path)

  at = groups.partition_point(group => group[0].path < path)
  if at < groups.size and groups[at][0].path == path { at } else { none }
}

// Returns the final destination of each path that has one. That depends on the next path's, so the
// shortest chains come first.
fn ends_of(groups: [[Listing]], links: [Link], fates: [Fate]) -> List<End> {
  proved require are_sorted_groups(groups), links.size == groups.size, are_fates(links, fates)
  claim result.size == groups.size
  claim every at in 0..groups.size { is_end(groups, links, fates, result, at) }

  var ends = groups.map(group => End.listed(group[0].destination))
  order = shortest_chains_first(fates)
  for step, at in order {
    invariant every other in 0..groups.size {
      if hops_of(fates[other]) == 0 or order[..step].has(other) {
        is_end(groups, links, fates, ends, other)
      }
    }

    :to(next) = links[at] else panic("a chain starts with a hop")
    fragment = groups[at][0].destination[groups[next][0].path.size..]
    ends[at] = with_fragment(ends[next], fragment, groups)
  }

  ends
}

// Returns the paths that arrive by way of other old paths.
fn shortest_chains_first(fates: [Fate]) -> List<Int> {
  claim every at in result { 0 <= at < fates.size and hops_of(fates[at]) > 0 }
  claim every at, fate in fates { hops_of(fate) == 0 or result.has(at) }
  claim every later in 0..result.size {
    every earlier in 0..later {
      hops_of(fates[result[earlier]]) <= hops_of(fates[result[later]])
    }
  }

  var order = List.filled_by(fates.size, at => at)
  order.retain(at => hops_of(fates[at]) > 0)
  order.sort_by_int(at => hops_of(fates[at]))
  order
}

fn hops_of(fate: Fate) -> Size {
  if fate is :arrives(hops) { hops } else { 0 }
}

// A move keeps its # part, unless the place that it goes to has its own or would be an old path.
fn with_fragment(take place: End, fragment: [u8], groups: [[Listing]]) -> End {
  proved require are_sorted_groups(groups)
  claim result.bytes() == carried(groups, (old place).bytes(), fragment)

  if fragment.is_empty() or place.bytes().has('#') { return place }
  joined = concat([place.bytes(), fragment])
  if number_of(joined, groups) is none { :made(joined) } else { place }
}

fn without_repeats(group: [Listing]) -> List<Listing> {
  claim every line in result { group.has(line) }
  claim every line in group {
    any kept in result { kept.destination == line.destination }
  }

  claim result.all_distinct(line => line.destination)

  var seen = Set<List<u8>>()
  group.filter(listing => seen.add(copy listing.destination))
}

// Returns a line for the report, such as "line 4: /a leads to a loop, by way of /b".
pub fn LeftOut.describe(self) -> List<u8> {
  first = @listings[0]
  var text = concat(["line {first.line}: ", first.path])
  text.extend(match @reason {
    :two_destinations => " has {@listings.size} destinations: "
    :in_loop => " is in a loop, and moves to "
    :leads_to_loop => " leads to a loop, by way of "
    :leads_to_two_destinations => " leads to a path with several destinations, by way of "
  })

  text.extend(first.destination)
  for other in @listings[1..] {
    text.extend(concat([", ", other.destination, " (line {other.line})"]))
  }

  text
}

pub spec fn Flattened.accounts_for(self, path: [u8]) -> Bool {
  @paths.has(path) or is_reported(@left_out, path)
}

pub spec fn is_reported(left_out: [LeftOut], path: [u8]) -> Bool {
  any report in left_out { report.listings.size > 0 and report.listings[0].path == path }
}

// Its path has no final destination, for the reason that it gives. It quotes lines of the list, one
// for each of the path's destinations.
pub spec fn is_true_report(list: [Listing], report: LeftOut) -> Bool {
  if report.listings.is_empty() { return false }
  path = report.listings[0].path
  by_hand.never_arrives(list, path)
    and by_hand.is_true_reason(list, path, report.reason)
    and report.listings.all_distinct(quoted => quoted.destination)
    and (every quoted in report.listings { quoted.path == path and list.has(quoted) })
    and every line in list {
      line.path != path or any quoted in report.listings { quoted.destination == line.destination }
    }
}
