// All the rules that make a move usual, odd or unjudged. oddities.stet only does the counting.
//
// A verdict takes two steps. `Tally.finding` goes by a folder's counts, and may suspect a move.
// `Finding.verdict` then looks at where a suspect really goes, and has the last word.
import ./automaton { Damaged }
import ./pack { Pack }
import ./patterns { is_pattern, is_rare, min_pattern_size }
import ./readings { Standard }
import ./slash_signs { Ending }

// In a folder of this many moves, the lack of a pattern isn't for want of examples.
const large_folder_size = 50

// `expected` is where the folder's main rewrite would have sent the path, if it has one that fits.
pub type Verdict = usual | odd(expected: List<u8>?) | unjudged

// What's been counted of a folder's moves, with those in its subfolders.
pub data Tally {
  size: Size,
  largest_subfolder: Size,
  most_uses: Int,     // How many have its commonest rewrite.
  in_patterns: Size,  // How many follow patterns.
  standard: Standard,
}

// What's known of one move. `uses` is how many in the folder have its rewrite.
pub data Evidence { uses: Int, uses_in_pack: Int, ending: Ending }

// What the counts say of a move. An unsettled one is passed up to the folder above.
//
// `nearest` is the standard of the first folder that had a pattern, and yet passed the move up.
// `standard` is that of the folder that suspects it, and `is_main` says whether that's expected of
// the whole folder.
pub type Finding =
  | unsettled(nearest: Standard?)
  | usual
  | suspect(standard: Standard, is_main: Bool, nearest: Standard?)
  | unjudged

// Judges a move that the folders below this one have left unsettled.
pub fn Tally.finding(self, move: Evidence, nearest: Standard?) -> Finding {
  spec follows_pattern = move.uses >= 3 and @most_uses < 50 * move.uses
  spec lacks_slash = move.ending is :bare and @standard.slashes.few_are_bare
  spec is_irregular = @size >= 50 and @in_patterns <= @size / 2
  claim (result is :usual) == (follows_pattern and not lacks_slash)
  claim if follows_pattern and lacks_slash { result is :suspect(_, _, _) }
  claim (result is :unjudged) == (is_irregular and not follows_pattern)

  // Moves with no pattern can't bury a real mistake: they're neither reported nor passed on.
  claim if is_irregular and not (follows_pattern and lacks_slash) { result is :usual | :unjudged }

  suspect = Finding.suspect(@standard, @has_main_rewrite(), nearest)
  if is_pattern(move.uses, @most_uses) {
    // A page that lacks its slash can share a pattern's rewrite with the files beside it.
    return if move.ending is :bare and @standard.slashes.few_are_bare { suspect } else { :usual }
  }

  if 2 * @in_patterns > @size {
    // A small folder's one PDF isn't odd if all the other folders' PDFs move the same way.
    if move.uses_in_pack < min_pattern_size or is_rare(move.uses, @most_uses) { return suspect }
  } else if @size >= large_folder_size {
    return :unjudged
  }

  :unsettled(if nearest is none and @in_patterns > 0 { @standard } else { nearest })
}

// The shop's rewrite may be the site's commonest, but it says nothing of where /about belongs.
fn Tally.has_main_rewrite(self) -> Bool {
  2 * @most_uses > @size and @most_uses > @largest_subfolder
}

// Gives the verdict on a move, once every folder that it's in has had its turn.
pub inline fn Finding.verdict(self, opened: Pack, path: [u8], destination: [u8]) -> Verdict
    fails Damaged {
  match self {
    :usual => :usual
    :unjudged | :unsettled(_) => :unjudged
    :suspect(standard, is_main, nearest) => {
      // Two rewrites can agree on a path, and then nothing is odd about its move.
      expected = standard.likeliest(opened, path, destination)
      if expected == destination { return :usual }
      if nearest is some(other) and other.likeliest(opened, path, destination) == destination {
        return :usual
      }

      :odd(if is_main { expected } else { none })
    }
  }
}
