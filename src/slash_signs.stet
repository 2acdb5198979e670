// Works out whether a folder has slashes. A pack doesn't say whether it was made with `--slash`, so
// each folder's pages have to show it.
import ./automaton { Damaged }
import ./destinations { address_of }
import ./pack { Pack }
import ./patterns { is_pattern }
import ./rewrites { Piece }
import ./slashes { Slash }

// What one move shows.
pub type Ending =
  | slashed  // Its rewrite has put a slash where `--slash` would.
  | bare     // It lacks a slash that `--slash` would put.
  | neither

// What a folder's moves show together. It has slashes if either of the first two is true.
pub data Signs {
  in_rewrite: Bool = false,     // Its commonest rewrite has given a page its slash.
  on_most_pages: Bool = false,  // More of its pages are slashed than bare.
  few_are_bare: Bool = false,   // Besides that, the bare ones are too few to be a pattern.
}

pub fn ending_of(opened: Pack, rewrite: Size, destination: [u8]) -> Ending fails Damaged {
  if slash_in(opened, destination) is :added(_) { return :bare }
  if not slashes.has_wanted_slash(destination) { return :neither }
  if without_slash(opened.rewrite(rewrite).piece_list()) is none { :neither } else { :slashed }
}

// `endings` and `choices` are for all of a folder's moves. A slashed page only counts toward most
// pages if it's `unsettled`, since one that a subfolder has settled only speaks for that subfolder.
pub fn signs_of(endings: [Ending], choices: [Size], commonest: Size, unsettled: [Ending]) -> Signs {
  slashed = unsettled.count(ending => ending is :slashed)
  var bare = 0, in_rewrite = false
  for at, ending in endings {
    bare += Int(ending is :bare)
    if ending is :slashed and choices[at] == commonest { in_rewrite = true }
  }

  on_most_pages = slashed > bare
  Signs { in_rewrite, on_most_pages, few_are_bare: on_most_pages and not is_pattern(bare, slashed) }
}

// Returns the pieces of the folder's commonest rewrite as they'd have been without `--slash`, or
// none if the folder has no slashes.
pub fn Signs.unslashed(self, pieces: [Piece]) -> List<Piece>? {
  if @in_rewrite and without_slash(pieces) is some(unslashed) { return unslashed }

  // The rewrite puts no slash, as in a folder of files.
  if @on_most_pages { pieces.list() } else { none }
}

// What `--slash` would do with this destination, going by the old paths that the pack has.
pub fn slash_in(opened: Pack, destination: [u8]) -> Slash fails Damaged {
  slashes.slash_for(destination, path => opened.has(path))
}

// Takes out the slash at the end of the address. Returns none unless that's fixed text.
fn without_slash(pieces: [Piece]) -> List<Piece>? {
  for at, piece in pieces {
    :text(fixed) = piece else continue
    address = address_of(fixed)
    if address.size == fixed.size and at + 1 < pieces.size { continue }
    around = [Piece.text(try address.strip_suffix("/")), Piece.text(fixed[address.size..])]
    return pieces[..at] + around + pieces[at + 1..]
  }

  none
}
