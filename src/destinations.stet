// The parts of a destination. In "/shop?page=2#top", the address is "/shop", and the page is
// "/shop?page=2".
import ./by_hand

const address_ends = ascii_set("?#")

pub fn address_of(destination: [u8]) -> [u8] {
  destination[..destination.find_in_or_end(address_ends)]
}

// A browser asks for all that comes before the first #, and keeps the rest to itself.
pub fn page_of(destination: [u8]) -> [u8] {
  claim result == by_hand.page_of(destination)

  destination[..destination.find_or_end('#')]
}
