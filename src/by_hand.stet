// What a list of moves means, to someone who follows it by hand, one line at a time. The claims
// about flattening and packing are stated in these terms, which share nothing with that code.
import ./chains { Hops, Reason }
import ./moves { Listing }

pub spec fn is_listed(list: [Listing], path: [u8]) -> Bool {
  any line in list { line.path == path }
}

// What a browser asks for when it's sent to this destination.
pub spec fn page_of(destination: [u8]) -> [u8] {
  destination[..destination.find_where(byte => byte == '#') else destination.size]
}

// Whether a visitor who's sent here could be sent on again.
pub spec fn has_moved(list: [Listing], destination: [u8]) -> Bool {
  is_listed(list, destination) or is_listed(list, page_of(destination))
}

pub spec fn has_two_destinations(list: [Listing], path: [u8]) -> Bool {
  any one in list {
    any other in list {
      one.path == path and other.path == path and one.destination != other.destination
    }
  }
}

// Where the list sends a path, if that's to just one place.
pub spec fn next_path(list: [Listing], path: [u8]) -> [u8]? {
  opaque

  claim result is none or is_listed(list, path)

  if has_two_destinations(list, path) { return none }
  list[try list.find_where(line => line.path == path)].destination
}

pub spec fn after_hops(list: [Listing], path: [u8], hops: Int) -> [u8]? {
  if hops <= 0 { return path }
  after_hops(list, try next_path(list, path), hops - 1)
}

pub spec fn reaches(list: [Listing], start: [u8], end: [u8]) -> Bool {
  any hops: Hops {
    hops.count > 0 and after_hops(list, start, hops.count) == end
  }
}

pub spec fn is_final_destination(list: [Listing], path: [u8], destination: [u8]) -> Bool {
  reaches(list, path, destination) and not is_listed(list, destination)
}

// However far a visitor gets from this path, they're at one that has moved too.
pub spec fn never_arrives(list: [Listing], path: [u8]) -> Bool {
  every hops: Hops {
    if after_hops(list, path, hops.count) is some(reached) { is_listed(list, reached) }
  }
}

pub spec fn is_true_reason(list: [Listing], path: [u8], reason: Reason) -> Bool {
  match reason {
    :two_destinations => has_two_destinations(list, path)
    :in_loop => reaches(list, path, path)
    :leads_to_two_destinations => any line in list {
      reaches(list, path, line.path) and has_two_destinations(list, line.path)
    }
    :leads_to_loop => not reaches(list, path, path) and any line in list {
      reaches(list, path, line.path) and reaches(list, line.path, line.path)
    }
  }
}

// A destination with a slash at the end of its address, unless it's one that stays as it is.
pub spec fn with_slash(destination: [u8]) -> List<u8>? {
  opaque

  end = destination.find_where(byte => byte == '?' or byte == '#') else destination.size
  address = destination[..end]
  is_on_this_site = address.get(0) == '/' and address.get(1) != '/'
  is_file = any dot in 0..address.size {
    address[dot] == '.' and every later in dot..address.size { address[later] != '/' }
  }

  if not is_on_this_site or is_file or address.last() == '/' { return none }
  address + ['/'] + destination[end..]
}

// What a pack holds for a final destination. It gets no slash that would make it an old path.
pub spec fn as_packed(list: [Listing], adds_slashes: Bool, destination: [u8]) -> [u8] {
  slashed = with_slash(destination) else return destination
  if adds_slashes and not is_listed(list, slashed) { slashed } else { destination }
}

// A path reaches the next one, and all that the next one reaches.
pub proof fn reaches_by_next(list: [Listing], path: [u8], end: [u8]) {
  require next_path(list, path) is some(next) and (next == end or reaches(list, next, end))
  claim reaches(list, path, end)

  next = next_path(list, path) else path
  if next == end { reaches_in(list, path, end, Hops { count: 1 }) }
  prove every hops: Hops {
    if hops.count > 0 and after_hops(list, next, hops.count) == end { reaches(list, path, end) }
  } by {
    reaches_in(list, path, end, Hops { count: hops.count + 1 })
  }
}

proof fn reaches_in(list: [Listing], start: [u8], end: [u8], hops: Hops) {
  require hops.count > 0, after_hops(list, start, hops.count) == end
  claim reaches(list, start, end)
}

pub proof fn one_final_destination(list: [Listing], path: [u8], one: [u8], other: [u8]) {
  require is_final_destination(list, path, one), is_final_destination(list, path, other)
  claim one == other

  prove every first: Hops {
    every second: Hops {
      if first.count > 0
          and after_hops(list, path, first.count) == one
          and second.count > 0
          and after_hops(list, path, second.count) == other {
        one == other
      }
    }
  } by {
    chains_end_once(list, path, first.count, second.count)
  }
}

proof fn chains_end_once(list: [Listing], path: [u8], first: Int, second: Int) {
  require first >= 0, after_hops(list, path, first) is some(end) and not is_listed(list, end)
  require second >= 0, after_hops(list, path, second) is some(end) and not is_listed(list, end)
  claim first == second

  if first > 0 and second > 0 and next_path(list, path) is some(next) {
    chains_end_once(list, next, first - 1, second - 1)
  }
}
