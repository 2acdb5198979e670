// Adds the final slash that `pack --slash` gives destinations.
import parallel
import ./by_hand
import ./destinations { address_of, page_of }
import ./flatten { Flattened }

// What becomes of one move's destination.
pub type Slash =
  | not_wanted
  | added(List<u8>)     // This is its new destination.
  | withheld(List<u8>)  // With a slash, it or its page would be this old path.

// The move at `at` keeps its destination, since a slash would make that or its page `old_path`.
pub data Withheld { at: Size, old_path: List<u8> }

// Gives each destination the slash that it's due, and returns those that were withheld.
pub fn add_to(edit flat: Flattened) -> List<Withheld> {
  claim are_added(old flat, flat)

  var withheld = List<Withheld>()
  chosen = choose(flat)
  for at, slash in take chosen {
    match take slash {
      :not_wanted => {}
      :added(destination) => flat.set_destination(at, destination)
      :withheld(old_path) => withheld.push(Withheld { at, old_path })
    }
  }

  withheld
}

// Returns the slash for each of the moves.
fn choose(flat: Flattened) -> List<Slash> {
  claim are_right(flat, result)

  old_paths = old_paths_of(flat)
  parallel.map(flat.moves(), move => slash_among(move.destination, old_paths))
}

fn old_paths_of(flat: Flattened) -> List<[u8]> {
  claim result.is_sorted()
  claim every path: List<u8> { result.has(path) == flat.accounts_for(path) }

  var paths = flat.paths + flat.left_out.map(report => report.listings[0].path)
  paths.sort()
  paths
}

fn slash_among(destination: [u8], old_paths: [[u8]]) -> Slash {
  proved require old_paths.is_sorted()
  spec wanted = by_hand.with_slash(destination)
  claim match result {
    :not_wanted => wanted is none
    :added(slashed) => wanted == slashed
      and not old_paths.has(slashed)
      and not old_paths.has(by_hand.page_of(slashed))
    :withheld(path) => is_asked_for(wanted, path) and old_paths.has(path)
  }

  slash_for(destination, path => is_among(path, old_paths))
}

// The whole rule for one destination. `pack` goes by the list's old paths, and `odd` by the pack's.
pub inline fn slash_for<E>(destination: [u8], is_old_path: fn([u8]) -> Bool fails E) -> Slash
    fails E {
  slashed = with_slash(destination) else return :not_wanted
  if is_old_path(slashed) { return :withheld(slashed) }
  page = page_of(slashed)
  if page.size < slashed.size and is_old_path(page) { return :withheld(page) }
  :added(slashed)
}

fn is_among(path: [u8], old_paths: [[u8]]) -> Bool {
  proved require old_paths.is_sorted()
  claim result == old_paths.has(path)

  at = old_paths.partition_point(other => other < path)
  at < old_paths.size and old_paths[at] == path
}

// Returns the destination with a slash at the end of its address, or none if it doesn't want one.
pub fn with_slash(destination: [u8]) -> List<u8>? {
  claim result == by_hand.with_slash(destination)

  address = address_of(destination)
  if not address.starts_with("/") or address.starts_with("//") { return none }
  name = try address.cut_last('/').1
  if name.is_empty() or name.has('.') { return none }
  concat([address, "/", destination[address.size..]])
}

// Whether the destination has a slash that it would want if it were taken out.
pub fn has_wanted_slash(destination: [u8]) -> Bool {
  address = address_of(destination)
  bare = address.strip_suffix("/") else return false
  with_slash(concat([bare, destination[address.size..]])) is not none
}

spec fn are_right(flat: Flattened, slashes: [Slash]) -> Bool {
  slashes.size == flat.moves().size and every at, move in flat.moves() {
    wanted = by_hand.with_slash(move.destination)
    match slashes[at] {
      :not_wanted => wanted is none
      :added(slashed) => wanted == slashed
        and not flat.accounts_for(slashed)
        and not flat.accounts_for(by_hand.page_of(slashed))
      :withheld(path) => is_asked_for(wanted, path) and flat.accounts_for(path)
    }
  }
}

spec fn is_asked_for(wanted: List<u8>?, path: [u8]) -> Bool {
  wanted is some(slashed) and (path == slashed or path == by_hand.page_of(slashed))
}

// No old path has changed, and no destination but those that are due a slash.
pub spec fn are_added(before: Flattened, after: Flattened) -> Bool {
  after.left_out == before.left_out
    and after.paths == before.paths
    and every at, move in before.moves() {
      after.moves()[at].destination == as_due(before, move.destination)
    }
}

spec fn as_due(flat: Flattened, destination: [u8]) -> [u8] {
  slashed = by_hand.with_slash(destination) else return destination
  is_old_path = flat.accounts_for(slashed) or flat.accounts_for(by_hand.page_of(slashed))
  if is_old_path { destination } else { slashed }
}
