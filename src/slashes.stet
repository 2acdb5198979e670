// Adds the final slash that `pack --slash` gives destinations.
import parallel
import ./by_hand
import ./flatten { Flattened }
import ./moves { Move }

const address_ends = ascii_set("?#")

// What becomes of one move's destination.
pub type Slash =
  | not_wanted
  | added(List<u8>)     // This is its new destination.
  | withheld(List<u8>)  // With a slash, it would be this old path, and so no longer final.

// Returns the slash for each of the moves.
pub fn choose(flat: Flattened) -> List<Slash> {
  reported = flat.left_out.map(report => report.listings[0].path).sorted()
  parallel.map(flat.moves, move => slash_for(move.destination, flat.moves, reported))
}

// The old paths are those of `kept` and `reported`, which are both sorted.
fn slash_for(destination: [u8], kept: [Move], reported: [[u8]]) -> Slash {
  slashed = with_slash(destination) else return :not_wanted
  is_old_path = kept.get(kept.partition_point(move => move.path < slashed))?.path == slashed
    or reported.get(reported.partition_point(path => path < slashed)) == slashed
  if is_old_path { :withheld(slashed) } else { :added(slashed) }
}

// Returns the moves as they are once each has its slash.
pub fn applied(plain: [Move], slashes: [Slash]) -> List<Move> {
  List.filled_by(plain.size, at => {
    if slashes[at] is :added(destination) { Move { ..plain[at], destination } } else { plain[at] }
  })
}

// Returns the destination with a slash at the end of its address, or none if it doesn't want one.
fn with_slash(destination: [u8]) -> List<u8>? {
  claim result == by_hand.with_slash(destination)

  address = destination[..destination.find_in_or_end(address_ends)]
  if not address.starts_with("/") or address.starts_with("//") { return none }
  name = try address.cut_last('/').1
  if name.is_empty() or name.has('.') { return none }
  concat([address, "/", destination[address.size..]])
}
