// The pack file, which is used where it lies, with nothing to unpack:
//
//   4 bytes   "OLF" and the format's number, 1 or 2
//   4 bytes   the CRC-32C of all that follows, lowest byte first. It starts from that number less
//             one, so that a pack whose number has changed is damaged too
//   varint    the number of rewrites
//   rewrites  each one's size as a varint, and then its code (rewrites.stet)
//   the rest  the automaton (automaton.stet)
//
// Format 2 is only written if a rewrite needs it, since an older server may only read format 1.
import crc
import leb128
import ./automaton { Damaged, Walk, read_number, search }
import ./rewrites { Rewrite }

pub const signature_size = 4
const header_size = 8

pub data NotAPack {}

pub type Format = u8 where 1 <= it <= 2

pub type Pack { format: Format, codes: List<[u8]>, states: [u8] }

// Returns none unless the bytes start as a pack does.
pub fn format_of(bytes: [u8]) -> Format? {
  claim (result is not none) == (bytes is ['O', 'L', 'F', 1 | 2, ..])
  claim if result is some(format) { format == bytes[3] }

  Format.of(try (try bytes.strip_prefix("OLF")).first())
}

pub fn encode(codes: [[u8]], states: [u8]) -> List<u8> {
  var body = List<u8>()
  leb128.put(edit body, u64(codes.size))
  for code in codes {
    leb128.put(edit body, u64(code.size))
    body.extend(code)
  }

  body.extend(states)
  format: Format = if codes.any(needs_format_2) { 2 } else { 1 }
  concat(["OLF", [format], crc.crc32c(format - 1, body).le_bytes(), body])
}

fn needs_format_2(code: [u8]) -> Bool {
  rewrites.decode(code).needs_format_2() catch _ { panic("a rewrite to be saved can't be read") }
}

pub fn open(bytes: [u8]) -> Pack fails NotAPack | Damaged {
  claim never panics
  claim terminates
  claim if succeeds {
    bytes.size >= 8 and bytes.le32(4) == crc.crc32c(bytes[3] - 1, bytes[8..])
  }

  format = format_of(bytes) else fail NotAPack {}
  body = bytes.slice(header_size, bytes.size) else fail Damaged {}
  if bytes.le32(signature_size) != crc.crc32c(format - 1, body) { fail Damaged {} }

  var at: Size = 0, codes = List<[u8]>()
  for _ in 0..read_number(body, edit at) { codes.push(rewrites.read_sized(body, edit at)) }
  Pack { format, codes, states: body.slice(at, body.size) else fail Damaged {} }
}

// Returns how many moves use each rewrite.
pub fn Pack.rewrite_uses(self) -> List<Int> fails Damaged {
  var uses = List.filled(@codes.size, 0)
  @each_path((_, number) => uses[number] += 1)
  uses
}

pub fn Pack.rewrite(self, number: Size) -> Rewrite fails Damaged {
  rewrites.decode(@codes.get(number) else fail Damaged {})
}

pub fn Pack.describe_rewrite(self, number: Size) -> List<u8> fails Damaged {
  @rewrite(number).describe(doubles_braces: @format > 1)
}

// Appends the path's destination to `out`, or returns false if the path isn't in the pack.
pub fn Pack.resolve(self, path: [u8], edit out: List<u8>) -> Bool fails Damaged {
  claim never panics
  claim terminates
  claim (succeeds and result) == (@destination(path) is not none)
  claim (succeeds and not result) == @lacks(path)
  claim if succeeds { out == old out + (@destination(path) else []) }

  number = automaton.look_up(@states, path) else return false
  if not @rewrite(number).apply(path, edit out) { fail Damaged {} }
  true
}

pub fn Pack.has(self, path: [u8]) -> Bool fails Damaged {
  automaton.look_up(@states, path) is not none
}

pub fn Pack.path_count(self) -> Int fails Damaged {
  // Outside the paths that were counted, `resolve` finds nothing, and meets no damage.
  claim if succeeds {
    any counted: Paths { counted.all.size == result and @has_only(counted) }
  }

  var walk = Walk(@states), count = 0
  spec var visited = Paths { all: [] }
  while walk.advance() is not none {
    invariant every path: List<u8> {
      @lacks(path) or visited.all.has(path) or walk.has_yet_to_visit(path)
    }

    count += 1
    spec visited = Paths { all: visited.all + [walk.path] }
  }

  // The visited paths are the ones that the claim says exist.
  prove visited.all.size == count and @has_only(visited)
  count
}

// Calls `visit` with each path and its rewrite's number, in the order of the paths.
pub fn Pack.each_path<E>(self, visit: fn([u8], Size) fails E) fails E | Damaged {
  var walk = Walk(@states)
  while walk.advance() is some(number) {
    if number >= @codes.size { fail Damaged {} }
    visit(walk.path, number)
  }
}

// Calls `visit` with each path, its destination and its rewrite's number, in the order of the
// paths.
pub fn Pack.each_move<E>(self, visit: fn([u8], [u8], Size) fails E) fails E | Damaged {
  var destination = List<u8>()
  @each_path((path, number) => {
    destination.clear()
    if not @rewrite(number).apply(path, edit destination) { fail Damaged {} }
    visit(path, destination, number)
  })
}

// Where the pack sends a path. That's none if it lacks the path, or is damaged on the way.
pub spec fn Pack.destination(self, path: [u8]) -> [u8]? {
  :found(number) = search(@states, 0, path, 0) else return none
  rewrites.destination_by(try @codes.get(number), path)
}

pub spec fn Pack.lacks(self, path: [u8]) -> Bool { search(@states, 0, path, 0) is :absent }

pub spec data Paths { all: List<List<u8>> }

pub spec fn Pack.has_only(self, paths: Paths) -> Bool {
  every path: List<u8> { paths.all.has(path) or @lacks(path) }
}
