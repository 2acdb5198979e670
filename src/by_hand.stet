// What a list of moves means, to someone who follows it by hand, one line at a time. The claims
// about flattening and packing are stated in these terms, which share nothing with that code.
import ./chains { Hops, Reason }
import ./moves { Listing }

pub spec fn is_listed(list: [Listing], path: [u8]) -> Bool {
  any line in list { line.path == path }
}

// What a browser asks for when it's sent to this destination.
pub spec fn page_of(destination: [u8]) -> [u8] {
  destination[..destination.find_where(byte => byte == '#') else destination.size]
}

// Whether a visitor who's sent here could be sent on again.
pub spec fn has_moved(list: [Listing], destination: [u8]) -> Bool {
  is_listed(list, destination) or is_listed(list, page_of(destination))
}

pub spec fn has_two_destinations(list: [Listing], path: [u8]) -> Bool {
  any one in list {
    any other in list {
      one.path == path and other.path == path and one.destination != other.destination
    }
  }
}

// Where the list sends a path, if that's to just one place.
pub spec fn listed_destination(list: [Listing], path: [u8]) -> [u8]? {
  opaque

  claim result is none or is_listed(list, path)

  if has_two_destinations(list, path) { return none }
  list[try list.find_where(line => line.path == path)].destination
}

// The path to look up next. That's the destination if it's an old path as written, or else its
// page.
pub spec fn next_path(list: [Listing], path: [u8]) -> [u8]? {
  opaque

  claim result is none or is_listed(list, path)

  destination = try listed_destination(list, path)
  if is_listed(list, destination) { destination } else { page_of(destination) }
}

pub spec fn after_hops(list: [Listing], path: [u8], hops: Int) -> [u8]? {
  if hops <= 0 { return path }
  after_hops(list, try next_path(list, path), hops - 1)
}

pub spec fn reaches(list: [Listing], start: [u8], end: [u8]) -> Bool {
  any hops: Hops {
    hops.count > 0 and after_hops(list, start, hops.count) == end
  }
}

// Where a path finally goes, if its chain has just this many hops.
pub spec fn end_of_chain(list: [Listing], path: [u8], hops: Int) -> [u8]? {
  opaque

  if hops <= 0 { return none }
  destination = try listed_destination(list, path)
  if is_listed(list, destination) { return end_of_chain(list, destination, hops - 1) }
  page = page_of(destination)
  if not is_listed(list, page) {
    return if hops == 1 { destination } else { none }
  }

  place = try end_of_chain(list, page, hops - 1)
  with_fragment = place + destination[page.size..]
  if place.has('#') or is_listed(list, with_fragment) { place } else { with_fragment }
}

pub spec fn is_final_destination(list: [Listing], path: [u8], destination: [u8]) -> Bool {
  any hops: Hops { end_of_chain(list, path, hops.count) == destination }
}

// However far a visitor gets from this path, they're at one that has moved too.
pub spec fn never_arrives(list: [Listing], path: [u8]) -> Bool {
  every hops: Hops {
    if after_hops(list, path, hops.count) is some(reached) { is_listed(list, reached) }
  }
}

pub spec fn is_true_reason(list: [Listing], path: [u8], reason: Reason) -> Bool {
  match reason {
    :two_destinations => has_two_destinations(list, path)
    :in_loop => reaches(list, path, path)
    :leads_to_two_destinations => any line in list {
      reaches(list, path, line.path) and has_two_destinations(list, line.path)
    }
    :leads_to_loop => not reaches(list, path, path) and any line in list {
      reaches(list, path, line.path) and reaches(list, line.path, line.path)
    }
  }
}

// A destination with a slash at the end of its address, unless it's one that stays as it is.
pub spec fn with_slash(destination: [u8]) -> List<u8>? {
  opaque

  end = destination.find_where(byte => byte == '?' or byte == '#') else destination.size
  address = destination[..end]
  is_on_this_site = address.get(0) == '/' and address.get(1) != '/'
  is_file = any dot in 0..address.size {
    address[dot] == '.' and every later in dot..address.size { address[later] != '/' }
  }

  if not is_on_this_site or is_file or address.last() == '/' { return none }
  address + ['/'] + destination[end..]
}

// What a pack holds for a final destination. It gets no slash that would make it or its page an
// old path.
pub spec fn as_packed(list: [Listing], adds_slashes: Bool, destination: [u8]) -> [u8] {
  slashed = with_slash(destination) else return destination
  if adds_slashes and not has_moved(list, slashed) { slashed } else { destination }
}

// A chain ends where a visitor's hops do, at a page that hasn't moved.
pub proof fn chain_ends(list: [Listing], path: [u8], hops: Int) {
  require end_of_chain(list, path, hops) is not none
  claim hops > 0 and is_listed(list, path)
  claim after_hops(list, path, hops) is some(page) and not is_listed(list, page)
  claim end_of_chain(list, path, hops) is some(end) and not has_moved(list, end)

  if hops > 1 and next_path(list, path) is some(next) { chain_ends(list, next, hops - 1) }
}

pub proof fn final_is_settled(list: [Listing], path: [u8], end: [u8]) {
  require is_final_destination(list, path, end)
  claim is_listed(list, path) and not never_arrives(list, path) and not has_moved(list, end)

  prove every hops: Hops {
    if end_of_chain(list, path, hops.count) == end {
      is_listed(list, path) and not never_arrives(list, path) and not has_moved(list, end)
    }
  } by {
    chain_ends(list, path, hops.count)
  }
}

pub proof fn one_final_destination(list: [Listing], path: [u8], one: [u8], other: [u8]) {
  require is_final_destination(list, path, one), is_final_destination(list, path, other)
  claim one == other

  prove every first: Hops {
    every second: Hops {
      if end_of_chain(list, path, first.count) == one
          and end_of_chain(list, path, second.count) == other {
        one == other
      }
    }
  } by {
    chain_ends(list, path, first.count)
    chain_ends(list, path, second.count)
    chains_end_once(list, path, first.count, second.count)
  }
}

proof fn chains_end_once(list: [Listing], path: [u8], first: Int, second: Int) {
  require first >= 0, after_hops(list, path, first) is some(end) and not is_listed(list, end)
  require second >= 0, after_hops(list, path, second) is some(end) and not is_listed(list, end)
  claim first == second

  if first > 0 and second > 0 and next_path(list, path) is some(next) {
    chains_end_once(list, next, first - 1, second - 1)
  }
}
