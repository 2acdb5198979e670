// Turns the list as it was written into one move for each old path, straight to its chain's end.
import parallel
import ./chains { Link, Reason }
import ./moves { Listing, Move }

pub data Flattened {
  moves: List<Move>,        // Sorted by path, with no path twice.
  chain_count: Size,        // How many of the moves took more than one step.
  left_out: List<LeftOut>,  // In the order of their first lines.
}

// `listings` has the first line that gives each of the path's destinations.
pub data LeftOut { reason: Reason, listings: List<Listing> }

pub fn flatten(take listings: List<Listing>) -> Flattened {
  listings.sort_by(listing => listing.path)
  groups = listings.chunks_by(listing => listing.path)
  fates = chains.follow(links_between(groups))

  var flat = Flattened { moves: [], chain_count: 0, left_out: [] }
  for at, group in groups {
    match fates[at] {
      :arrives(last, hops) => {
        flat.moves.push(Move { path: group[0].path, destination: groups[last][0].destination })
        flat.chain_count += Int(hops > 0)
      }
      :left_out(reason) => flat.left_out.push(LeftOut { reason, listings: without_repeats(group) })
    }
  }

  flat.left_out.sort_by_int(each => each.listings[0].line)
  flat
}

// Each group has all the lines for one old path, and they're sorted by those paths.
fn links_between(groups: [[Listing]]) -> List<Link> {
  parallel.map(groups, group => {
    destination = group[0].destination
    if group[1..].any(other => other.destination != destination) { return Link.conflicting }
    next = groups.partition_point(other => other[0].path < destination)
    if next < groups.size and groups[next][0].path == destination {
      Link.to(next)
    } else {
      Link.final
    }
  })
}

fn without_repeats(group: [Listing]) -> List<Listing> {
  var seen = Set<List<u8>>()
  group.filter(listing => seen.add(copy listing.destination))
}

// Returns a line for the report, such as "line 4: /a leads to a loop, by way of /b".
pub fn LeftOut.describe(self) -> List<u8> {
  first = @listings[0]
  var text = concat(["line {first.line}: ", first.path])
  text.extend(match @reason {
    :two_destinations => " has {@listings.size} destinations: "
    :in_loop => " is in a loop, and moves to "
    :leads_to_loop => " leads to a loop, by way of "
    :leads_to_two_destinations => " leads to a path with several destinations, by way of "
  })

  text.extend(first.destination)
  for other in @listings[1..] {
    text.extend(concat([", ", other.destination, " (line {other.line})"]))
  }

  text
}
