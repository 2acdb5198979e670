// Adds the final slash that `pack --slash` gives destinations.
import ./by_hand

const address_ends = ascii_set("?#")

// Returns the destination with a slash at the end of its address, or none if it doesn't want one.
fn with_slash(destination: [u8]) -> List<u8>? {
  claim result == by_hand.with_slash(destination)

  address = destination[..destination.find_in_or_end(address_ends)]
  if not address.starts_with("/") or address.starts_with("//") { return none }
  name = try address.cut_last('/').1
  if name.is_empty() or name.has('.') { return none }
  concat([address, "/", destination[address.size..]])
}
