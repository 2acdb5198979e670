import crc
import ./automaton { Damaged }
import ./helpers { flattened, pack_of }
import ./oddities

const sample = """
  /about /company
  /acme/Big_Saw.html /zenith/big-saw
  /acme/Old_Acme_Axe.html /zenith/old-zenith-axe
  /p/1 /shop/1
  /p/10 /shop/10
  /p/2 /shop/2
  """

const sample_with_cut = """
  /p/1-BigSaw.html /shop/1/big-saw
  /p/10-OldAxe.html /shop/10/old-axe
  /p/2-TinCan.html /shop/2/tin-can
  """

fn resolved(bytes: [u8], path: Str) -> Text? {
  var destination = List<u8>()
  if pack.open(bytes).resolve(path, edit destination) { destination.utf8_lossy() } else { none }
}

test "the file, worked by hand" {
  body = concat([[1, 4, 0, 4], "/b", "/a", [0x10, 0]])
  expect pack_of("/a /b") == concat(["OLF", [1], crc.crc32c(0, body).le_bytes(), body])
}

test "a path that wasn't listed isn't redirected, though a rewrite fits it" {
  bytes = pack_of(sample)
  expect resolved(bytes, "/p/10") == "/shop/10"
  expect resolved(bytes, "/acme/Old_Acme_Axe.html") == "/zenith/old-zenith-axe"
  expect resolved(bytes, each("/p/20", "/p/3", "/p/", "/p/1/", "/P/1", "/shop/1", "")) is none
}

test "the last check notices a wrong destination, a missing path and an extra one" {
  bytes = pack_of("/a /x\n/b /y")
  expect holds_exactly(bytes, flattened("/a /x\n/b /y").moves())
  expect not holds_exactly(bytes[..bytes.size - 1], flattened("/a /x\n/b /y").moves())
  other = each("/a /x\n/b /z", "/a /x\n/c /y", "/a /x\n/b /y\n/c /z", "/a /x")
  expect not holds_exactly(bytes, flattened(other).moves())
}

test "a pack with any bit flipped, or cut short anywhere, is refused" {
  bytes = pack_of(each(sample, sample_with_cut))
  for at in 0..bytes.size {
    expect pack.open(bytes[..at]) fails _
    for bit in 0..8 {
      var damaged = copy bytes
      damaged[at] ^= u8(1 << bit)
      expect pack.open(damaged) fails _
    }
  }
}

test "format 2 is only written for a rewrite that needs it" {
  (list, format) = each((sample, 1), (`/a /{name}`, 1), (`/a /{-1}`, 2), (`/a /{2}`, 2))
  expect pack_of(list)[3] == format
}

test "a cut is saved in format 2, and redirects no other path that it fits" {
  bytes = pack_of(sample_with_cut)
  expect bytes[3] == 2 and pack.open(bytes).rewrite_uses() == [3]
  expect resolved(bytes, "/p/10-OldAxe.html") == "/shop/10/old-axe"
  expect resolved(bytes, each("/p/1-OldAxe.html", "/p/20-TinCan.html", "/p/2-tin-can.html")) is none
}

test "a pack whose format has changed is refused" {
  bytes = pack_of(each(sample, `/a /{-1}`))
  for format in 0..256 {
    var changed = copy bytes
    changed[3] = u8(format)
    if changed != bytes { expect pack.open(changed) fails _ }
  }
}

fn describe_rewrites(bytes: [u8]) {
  opened = pack.open(bytes)
  for number, _ in opened.rewrite_uses() { _ = opened.describe_rewrite(number) }
}

test "damage under a matching checksum can't crash or hang a reader" (changes: List<(u8, u8)>) {
  var bytes = pack_of(each(sample, sample_with_cut))
  for (at, byte) in changes { bytes[8 + Int(at) % (bytes.size - 8)] = byte }
  bytes.store_le32(4, crc.crc32c(bytes[3] - 1, bytes[8..]))
  for path in ["/about", "/acme/Big_Saw.html", "/p/10", "/p/1-BigSaw.html"] {
    _ = resolved(bytes, path) catch Damaged(_) { none }
  }

  pack.open(bytes).each_move((_, _, _) => {}) catch Damaged(_) {}
  oddities.each_verdict(pack.open(bytes), (_, _, _) => {}) catch Damaged(_) {}
  describe_rewrites(bytes) catch Damaged(_) {}
}
