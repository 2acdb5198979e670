// The signs of a folder that has this many pages of each kind, and whose commonest rewrite is for
// its files.
fn among_files(slashed: Size, bare: Size) -> Signs {
  endings = List.filled(slashed, Ending.slashed) + List.filled(bare, Ending.bare)
  signs_of(endings, List.filled(endings.size, Size(1)), 0, endings)
}

test "a folder has slashes if more of its pages have one than lack one" {
  expect among_files(2, 2) == Signs {}
  expect among_files(4, 3) == Signs { on_most_pages: true }
  expect among_files(each(3, 149), 2) == Signs { on_most_pages: true, few_are_bare: true }
}

test "a page that a subfolder has settled only counts if it has the commonest rewrite" {
  expect signs_of([:slashed], [1], 0, []) == Signs {}
  expect signs_of([:slashed], [0], 0, []) == Signs { in_rewrite: true }
}

test "a rewrite only loses its slash where it has given that to a page" {
  pieces: List<Piece> = [:segments(-1, -1), :text("/#top".bytes)]
  expect Signs { in_rewrite: true }.unslashed(pieces)
    == [Piece.segments(-1, -1), Piece.text("".bytes), Piece.text("#top".bytes)]
  expect Signs { on_most_pages: true }.unslashed(pieces) == pieces
  expect Signs {}.unslashed(pieces) is none
}
