// The pack file, which is used where it lies, with nothing to unpack:
//
//   4 bytes   "OLF" and the format's version, 1
//   4 bytes   the CRC-32C of all that follows, lowest byte first
//   varint    the number of rewrites
//   rewrites  each one's size as a varint, and then its code (rewrites.stet)
//   the rest  the automaton (automaton.stet)
import crc
import leb128
import ./automaton { Damaged, Walk, read_number }
import ./rewrites { Rewrite }

pub const signature: [u8; 4] = ['O', 'L', 'F', 1]
const header_size = 8

pub data NotAPack {}

pub type Pack { codes: List<[u8]>, states: [u8] }

pub fn encode(codes: [[u8]], states: [u8]) -> List<u8> {
  var body = List<u8>()
  leb128.put(edit body, u64(codes.size))
  for code in codes {
    leb128.put(edit body, u64(code.size))
    body.extend(code)
  }

  body.extend(states)
  concat([signature, crc.crc32c(0, body).le_bytes(), body])
}

pub fn open(bytes: [u8]) -> Pack fails NotAPack | Damaged {
  claim never panics
  claim terminates

  if not bytes.starts_with(signature) { fail NotAPack {} }
  body = bytes.slice(header_size, bytes.size) else fail Damaged {}
  if bytes.le32(signature.size) != crc.crc32c(0, body) { fail Damaged {} }

  var at: Size = 0, codes = List<[u8]>()
  for _ in 0..read_number(body, edit at) { codes.push(rewrites.read_sized(body, edit at)) }
  Pack { codes, states: body.slice(at, body.size) else fail Damaged {} }
}

// Returns how many moves use each rewrite.
pub fn Pack.rewrite_uses(self) -> List<Int> fails Damaged {
  var uses = List.filled(@codes.size, 0)
  @each_path((_, number) => uses[number] += 1)
  uses
}

pub fn Pack.rewrite(self, number: Size) -> Rewrite fails Damaged {
  rewrites.decode(@codes.get(number) else fail Damaged {})
}

// Appends the path's destination to `out`, or returns false if the path isn't in the pack.
pub fn Pack.resolve(self, path: [u8], edit out: List<u8>) -> Bool fails Damaged {
  claim never panics
  claim terminates

  number = automaton.look_up(@states, path) else return false
  if not @rewrite(number).apply(path, edit out) { fail Damaged {} }
  true
}

// Calls `visit` with each path and its rewrite's number, in the order of the paths.
pub fn Pack.each_path<E>(self, visit: fn([u8], Size) fails E) fails E | Damaged {
  var walk = Walk(@states)
  while walk.advance() is some(number) {
    if number >= @codes.size { fail Damaged {} }
    visit(walk.path, number)
  }
}

// Calls `visit` with each path, its destination and its rewrite's number, in the order of the
// paths.
pub fn Pack.each_move<E>(self, visit: fn([u8], [u8], Size) fails E) fails E | Damaged {
  var destination = List<u8>()
  @each_path((path, number) => {
    destination.clear()
    if not @rewrite(number).apply(path, edit destination) { fail Damaged {} }
    visit(path, destination, number)
  })
}
