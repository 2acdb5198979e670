// Numbers byte strings in the order in which they're first seen. It does the job of a Map with
// List<u8> keys, but keeps millions of them in one buffer, with no allocation for each.
import xxh

// A number of 0 marks a free slot, and any other is one more than its string's.
data Slot { hash: u32 = 0, number: u32 = 0 }

pub type Catalog {
  bytes: List<u8> = [],
  bounds: List<Size> = [0],                      // String n runs from bounds[n] to bounds[n + 1].
  slots: List<Slot> = List.filled(16, Slot {}),  // A power of two of them, at most half in use.
}
  claim @bounds.last() == @bytes.size

pub fn Catalog.new() -> Catalog { Catalog {} }

pub fn Catalog.count(self) -> Int { @bounds.size - 1 }

pub fn Catalog.get(self, number: Int) -> [u8] {
  claim @string(number) == result

  @bytes[@bounds[number]..@bounds[number + 1]]
}

pub spec fn Catalog.string(self, number: Int) -> [u8]? {
  (start, end) = (try @bounds.get(number), try @bounds.get(number + 1))
  if start <= end <= @bytes.size { @bytes[start..end] } else { none }
}

// Returns the string's number, which is the old `count()` if it's new.
pub fn Catalog.add(edit self, string: [u8]) -> Size {
  claim @string(result) == string
  claim every number: Size {
    if (old self).string(number) is some(kept) { @string(number) == kept }
  }

  hash = hash_of(string)
  at = @probe(string, hash)
  if @slots[at].number != 0 { return Int(@slots[at].number) - 1 }

  number = @count()
  @bytes.extend(string)
  @bounds.push(@bytes.size)
  @slots[at] = Slot { hash, number: u32(number + 1) }
  if 2 * @count() > @slots.size { @grow() }
  number
}

fn hash_of(string: [u8]) -> u32 { u32.wrap(xxh.xxh64(string)) }

// Returns the slot that has the string, or else the free one where it belongs.
fn Catalog.probe(self, string: [u8], hash: u32) -> Int {
  mask = @slots.size - 1
  var at = Int(hash) & mask
  loop {
    slot = @slots[at]
    if slot.number == 0 or (slot.hash == hash and @get(Int(slot.number) - 1) == string) {
      return at
    }

    at = (at + 1) & mask
  }
}

fn Catalog.grow(edit self) {
  var larger = List.filled(2 * @slots.size, Slot {})
  mask = larger.size - 1
  for slot in @slots {
    if slot.number == 0 { continue }
    var at = Int(slot.hash) & mask
    while larger[at].number != 0 { at = (at + 1) & mask }
    larger[at] = slot
  }

  @slots = larger
}
