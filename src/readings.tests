import ./builder { Builder }
import ./moves { Move }
import ./proposer { Proposer }
import ./renaming

fn likeliest_by(code: [u8], path: [u8], destination: [u8]) -> List<u8>? {
  bytes = pack.encode([code], Builder().finish().states)
  Standard { rewrite: 0, slashes: Signs {} }.likeliest(pack.open(bytes), path, destination)
}

// Reads the rewrite that's proposed for the example, as it would judge another move.
fn read_as(example: (Str, Str), path: Str, destination: Str) -> Text? {
  var code = List<u8>(), proposer = Proposer()
  proposer.propose(Move { path: example.0, destination: example.1 }, :respelled_too, edit code)
  likeliest_by(code, path, destination)?.utf8_lossy()
}

const renamed_page = ("/p/Big_ace_saw.html", "/q/big-zenith-saw")

test "a word is left alone where an ASCII letter touches it, and only there" {
  expect read_as(renamed_page, "/p/space_aces_Xace_ace_2ace_aceé.html", "")
    == "/q/space-aces-xace-zenith-2zenith-zenithé"
}

test "the reading that's nearer the destination is the one that's expected" {
  name = each("zenith-space", "zenith-spzenith")
  destination = each("/q/{name}", "/old/q/{name}", "/q/{name}1", "/r/{name}")
  expect read_as(renamed_page, "/p/ace_space.html", destination) == "/q/{name}"
}

test "a word that's renamed in only some longer words matches no reading" {
  expect read_as(renamed_page, "/p/space_aces", "/q/space-zeniths") != "/q/space-zeniths"
}

const name_parts: List<Text> = ["/", "?", "-", "_", "7", "ace", "Ace", "Big", "é", ".html"]

test "one reading is the rewrite's own answer" (parts: List<u8>) {
  var code = List<u8>(), proposer = Proposer()
  proposer.propose(
    Move { path: renamed_page.0, destination: renamed_page.1 },
    :respelled_too,
    edit code,
  )
  with_cut =
    renaming.guess(Move { path: "/p/7-BigAce_Saw", destination: "/7/big-zenith-saw" }, :title)
  if each(true, false) { code = try with_cut }

  path = "/p/7-{parts.map(part => name_parts[Int(part) % name_parts.size]).join("")}"
  rewrite = rewrites.decode(code)
  var answer = List<u8>()
  expected: List<u8>? = if rewrite.apply(path, edit answer) { answer } else { none }
  expect run_loosely(rewrite.piece_list(), rewrite, path, :anywhere) == expected
  expect likeliest_by(code, path, answer) == expected
}
