// Judges each move as usual, as odd because it breaks the usual pattern, or as unjudged.
//
// What's usual differs from one part of a site to the next, so a move is compared with the others
// in its folder. If that settles nothing, it's compared with the folder above, and so on up.
import ./pack { Pack }
import ./patterns { is_pattern, is_rare, min_pattern_size }
import ./readings { Standard }
import ./slash_signs { Ending }

// In a folder of this many moves, the lack of a pattern isn't for want of examples.
const large_folder_size = 50

// `expected` is where the folder's main rewrite would have sent the path, if it has one that fits.
pub type Verdict = usual | odd(expected: [u8]?) | unjudged

// Calls `visit` once with each path, its destination and its verdict, in the order of the paths.
pub fn each_verdict<E>(opened: Pack, visit: fn([u8], [u8], Verdict) fails E) {
  findings = survey_folders(opened)
  var index = 0
  opened.each_move((path, destination, _) => {
    match findings[index] {
      :usual => visit(path, destination, :usual)
      :unjudged => visit(path, destination, :unjudged)
      :suspect(standard, is_main, own) => {
        expected = standard.nearest(opened, path, destination)

        // Two rewrites can agree on a path, and then nothing is odd about its move.
        if expected == destination
            or (own is some(nearer) and nearer.nearest(opened, path, destination) == destination) {
          visit(path, destination, :usual)
        } else {
          visit(
            path,
            destination,
            :odd(if is_main and expected is some(place) { place[..] } else { none }),
          )
        }
      }
    }

    index += 1
  })
}

// What the counts say of a move. `standard` is that of the folder that suspects it, and `is_main`
// says whether that's expected of the whole folder.
type Finding = usual | suspect(standard: Standard, is_main: Bool, own: Standard?) | unjudged

// `own` is the standard of the first folder that had a pattern, and yet passed the move up.
data Unsettled { index: Size, own: Standard? = none }

// A folder's moves are together in sorted order, and start at `first_move`.
data Folder { name_size: Size, first_move: Size, largest_subfolder: Size = 0 }

type Survey {
  choices: List<Size> = [],         // The rewrite of each move so far.
  endings: List<Ending> = [],       // For each move so far.
  unsettled: List<Unsettled> = [],  // The moves that no folder has settled yet, in order.
  findings: List<Finding> = [],     // For each move so far. It's unjudged until it's settled.
  uses_in_pack: List<Int>,
  uses_in_folder: List<Int>,  // Scratch space, which is all zeros between folders.
}

fn survey_folders(opened: Pack) -> List<Finding> {
  uses_in_pack = opened.rewrite_uses()
  var survey = Survey { uses_in_folder: List.filled(uses_in_pack.size, 0), uses_in_pack }
  var folders: List<Folder> = [Folder { name_size: 0, first_move: 0 }], last_path = List<u8>()
  opened.each_move((path, destination, rewrite) => {
    common_size = last_path.common_prefix(path).size
    while folders[folders.size - 1].name_size > common_size { survey.leave_folder(edit folders) }

    for at in common_size..path.size {
      if path[at] == '/' {
        folders.push(Folder { name_size: at + 1, first_move: survey.choices.size })
      }
    }

    survey.unsettled.push(Unsettled { index: survey.choices.size })
    survey.choices.push(rewrite)
    survey.endings.push(slash_signs.ending_of(opened, rewrite, destination))
    survey.findings.push(:unjudged)
    last_path.truncate(common_size)
    last_path.extend(path[common_size..])
  })

  while not folders.is_empty() { survey.leave_folder(edit folders) }
  survey.findings
}

fn Survey.leave_folder(edit self, edit folders: List<Folder>) {
  folder = folders.remove(folders.size - 1)
  @settle(folder)
  if edit folders.last() is some(parent) {
    parent.largest_subfolder = max(parent.largest_subfolder, @choices.size - folder.first_move)
  }
}

// Judges the unsettled moves of a folder whose last move has just been seen.
fn Survey.settle(edit self, folder: Folder) {
  choices = @choices[folder.first_move..]
  first_unsettled = @unsettled.partition_point(move => move.index < folder.first_move)
  if choices.size < min_pattern_size or first_unsettled == @unsettled.size { return }

  var commonest = choices[0]
  for choice in choices {
    @uses_in_folder[choice] += 1
    if (@uses_in_folder[choice], -choice) > (@uses_in_folder[commonest], -commonest) {
      commonest = choice
    }
  }

  most_uses = @uses_in_folder[commonest]
  tally = Tally {
    size: choices.size,
    most_uses,
    in_patterns: choices.count(choice => is_pattern(@uses_in_folder[choice], most_uses)),
  }

  // The shop's rewrite may be the site's commonest, but it says nothing of where /about belongs.
  is_main = 2 * most_uses > choices.size and most_uses > folder.largest_subfolder

  unsettled = @unsettled.split_off(first_unsettled)
  endings = unsettled.map(move => @endings[move.index])
  slashes = slash_signs.signs_of(@endings[folder.first_move..], choices, commonest, endings)
  standard = Standard { rewrite: commonest, slashes }

  for move in unsettled {
    (index, choice) = (move.index, @choices[move.index])
    suspect = Finding.suspect(standard, is_main, move.own)
    match tally.ruling(@uses_in_folder[choice], @uses_in_pack[choice]) {
      // A page that lacks its slash can share a pattern's rewrite with the files beside it.
      :usual if @endings[index] is :bare and slashes.few_are_bare => @findings[index] = suspect
      :usual => @findings[index] = :usual
      :suspect => @findings[index] = suspect
      :unjudged => @findings[index] = :unjudged
      :passed_up if move.own is none and tally.in_patterns > 0 =>
        @unsettled.push(Unsettled { index, own: standard })
      :passed_up => @unsettled.push(move)
    }
  }

  for choice in choices { @uses_in_folder[choice] = 0 }
}

// A folder's moves: all of them, those with its commonest rewrite, and those that follow patterns.
data Tally { size: Size, most_uses: Int, in_patterns: Size }

type Ruling = usual | suspect | unjudged | passed_up

// Rules on a move whose rewrite has this many uses in the folder, and in the whole pack.
fn Tally.ruling(self, uses: Int, uses_in_pack: Int) -> Ruling {
  claim (result == :usual) == (uses >= 3 and @most_uses < 50 * uses)
  claim (result == :unjudged) == (result != :usual and @size >= 50 and @in_patterns <= @size / 2)

  // Moves with no pattern can't bury a real mistake: they're neither reported nor passed on.
  claim if @size >= 50 and @in_patterns <= @size / 2 { result is :usual | :unjudged }

  if is_pattern(uses, @most_uses) { return :usual }
  if 2 * @in_patterns <= @size {
    return if @size >= large_folder_size { :unjudged } else { :passed_up }
  }

  // A small folder's one PDF isn't odd if all the other folders' PDFs move the same way.
  if uses_in_pack < min_pattern_size or is_rare(uses, @most_uses) { :suspect } else { :passed_up }
}
