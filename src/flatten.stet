// Turns the list as it was written into one move for each old path, straight to its chain's end.
part proofs/flatten

import parallel
import ./by_hand
import ./chains { Fate, Hops, Link, Reason }
import ./moves { Listing, Move }

pub data Flattened {
  moves: List<Move>,        // Sorted by path, with no path twice.
  chain_count: Size,        // How many of the moves took more than one step.
  left_out: List<LeftOut>,  // In the order of their first lines.
}

// `listings` has the first line that gives each of the path's destinations.
pub data LeftOut { reason: Reason, listings: List<Listing> }

pub fn flatten(take listings: List<Listing>) -> Flattened {
  spec list = old listings
  claim every at in 1..result.moves.size { result.moves[at - 1].path < result.moves[at].path }

  // Each move goes to its path's final destination, and each report is true.
  claim every move in result.moves {
    by_hand.is_final_destination(list, move.path, move.destination)
  }

  claim every report in result.left_out { is_true_report(list, report) }

  // Nobody is sent to a page that has moved.
  claim every move in result.moves { not by_hand.has_moved(list, move.destination) }

  // Every listed path is either kept or reported.
  claim every line in list { result.accounts_for(line.path) }

  listings.sort_by(listing => listing.path)
  groups = listings.chunks_by(listing => listing.path)
  proof sorted_runs_are_groups(listings)
  proof order_is_ignored(listings, list, groups)
  links = links_between(groups)
  fates = chains.follow(links)

  var flat = Flattened { moves: [], chain_count: 0, left_out: [] }
  for at, group in groups {
    invariant every n in 1..flat.moves.size { flat.moves[n - 1].path < flat.moves[n].path }
    invariant if at < groups.size {
      every move in flat.moves { move.path < groups[at][0].path }
    }

    invariant every move in flat.moves {
      by_hand.is_final_destination(list, move.path, move.destination)
    }

    invariant every report in flat.left_out { is_true_report(list, report) }
    invariant every done in 0..at { flat.accounts_for(groups[done][0].path) }

    match fates[at] {
      :arrives(last, hops) => {
        proof arrival_is_final(list, groups, links, at, last, hops)
        flat.moves.push(Move { path: group[0].path, destination: groups[last][0].destination })
        flat.chain_count += Int(hops > 0)
      }
      :left_out(reason) => {
        proof reason_is_true(list, groups, links, at, reason)
        prove every hops: Hops {
          if by_hand.after_hops(list, group[0].path, hops.count) is some(reached) {
            by_hand.is_listed(list, reached)
          }
        } by {
          left_out_never_arrives(list, groups, links, fates, at, hops.count)
        }

        flat.left_out.push(LeftOut { reason, listings: without_repeats(group) })
      }
    }
  }

  flat.left_out.sort_by_int(each => each.listings[0].line)
  flat
}

// Each group has all the lines for one old path, and they're sorted by those paths.
fn links_between(groups: [[Listing]]) -> List<Link> {
  proved require are_sorted_groups(groups)
  claim are_links(groups, result)

  parallel.map(groups, group => link_of(group, groups))
}

fn link_of(group: [Listing], groups: [[Listing]]) -> Link {
  proved require are_sorted_groups(groups)
  claim is_link(groups, group, result)

  destination = group[0].destination
  if group[1..].any(other => other.destination != destination) { return :conflicting }
  next = groups.partition_point(other => other[0].path < destination)
  if next < groups.size and groups[next][0].path == destination { :to(next) } else { :final }
}

fn without_repeats(group: [Listing]) -> List<Listing> {
  claim every line in result { group.has(line) }
  claim every line in group {
    any kept in result { kept.destination == line.destination }
  }

  claim result.all_distinct(line => line.destination)

  var seen = Set<List<u8>>()
  group.filter(listing => seen.add(copy listing.destination))
}

// Returns a line for the report, such as "line 4: /a leads to a loop, by way of /b".
pub fn LeftOut.describe(self) -> List<u8> {
  first = @listings[0]
  var text = concat(["line {first.line}: ", first.path])
  text.extend(match @reason {
    :two_destinations => " has {@listings.size} destinations: "
    :in_loop => " is in a loop, and moves to "
    :leads_to_loop => " leads to a loop, by way of "
    :leads_to_two_destinations => " leads to a path with several destinations, by way of "
  })

  text.extend(first.destination)
  for other in @listings[1..] {
    text.extend(concat([", ", other.destination, " (line {other.line})"]))
  }

  text
}

pub spec fn Flattened.accounts_for(self, path: [u8]) -> Bool {
  (any move in @moves { move.path == path }) or is_reported(@left_out, path)
}

pub spec fn is_reported(left_out: [LeftOut], path: [u8]) -> Bool {
  any report in left_out { report.listings.size > 0 and report.listings[0].path == path }
}

// Its path has no final destination, for the reason that it gives. It quotes lines of the list, one
// for each of the path's destinations.
pub spec fn is_true_report(list: [Listing], report: LeftOut) -> Bool {
  if report.listings.is_empty() { return false }
  path = report.listings[0].path
  by_hand.never_arrives(list, path)
    and by_hand.is_true_reason(list, path, report.reason)
    and report.listings.all_distinct(quoted => quoted.destination)
    and (every quoted in report.listings { quoted.path == path and list.has(quoted) })
    and every line in list {
      line.path != path or any quoted in report.listings { quoted.destination == line.destination }
    }
}
