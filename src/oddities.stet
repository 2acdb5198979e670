// Finds the moves that break the usual pattern.
//
// What's usual differs from one part of a site to the next, so a move is compared with the others
// in its folder. If that settles nothing, it's compared with the folder above, and so on up.
import ./learning { min_pattern_size }
import ./pack { Pack }

// A rewrite is rare in a folder if another is used there at least this many times as often.
const rare_ratio = 50

// `expected` is where the folder's main rewrite would have sent the path, if it has one that fits.
pub data OddMove { path: [u8], destination: [u8], expected: [u8]? }

// Calls `visit` with each odd move, in the order of their paths.
pub fn each_odd_move<E>(opened: Pack, visit: fn(OddMove) fails E) {
  suspects = find_suspects(opened)
  var index = 0, next = 0, expected = List<u8>()
  opened.each_move((path, destination, _) => {
    if suspects.get(next) is some(suspect) and suspect.index == index {
      next += 1
      expected.clear()
      fits = opened.rewrite(suspect.commonest).apply(path, edit expected)

      // Two rewrites can agree on a path, and then nothing is odd about its move.
      is_usual = fits and expected == destination
      if not is_usual {
        visit(OddMove {
          path,
          destination,
          expected: if fits and suspect.is_main { expected[..] } else { none },
        })
      }
    }

    index += 1
  })
}

// A move that's odd, by its position among the sorted moves. `commonest` is the most used rewrite
// of the folder that found it odd, and `is_main` says whether that's expected of the whole folder.
data Suspect { index: Size, commonest: Size, is_main: Bool }

// A folder's moves are together in sorted order, and start at `first_move`.
data Folder { name_size: Size, first_move: Size, largest_subfolder: Size = 0 }

type Survey {
  choices: List<Size> = [],    // The rewrite of each move so far.
  unsettled: List<Size> = [],  // The moves that no folder has settled yet, in order.
  suspects: List<Suspect> = [],
  uses_in_pack: List<Int>,
  uses_in_folder: List<Int>,  // Scratch space, which is all zeros between folders.
}

fn find_suspects(opened: Pack) -> List<Suspect> {
  uses_in_pack = opened.rewrite_uses()
  var survey = Survey { uses_in_folder: List.filled(uses_in_pack.size, 0), uses_in_pack }
  var folders: List<Folder> = [Folder { name_size: 0, first_move: 0 }], last_path = List<u8>()
  opened.each_path((path, rewrite) => {
    common_size = last_path.common_prefix(path).size
    while folders[folders.size - 1].name_size > common_size { survey.leave_folder(edit folders) }

    for at in common_size..path.size {
      if path[at] == '/' {
        folders.push(Folder { name_size: at + 1, first_move: survey.choices.size })
      }
    }

    survey.unsettled.push(survey.choices.size)
    survey.choices.push(rewrite)
    last_path.truncate(common_size)
    last_path.extend(path[common_size..])
  })

  while not folders.is_empty() { survey.leave_folder(edit folders) }
  survey.suspects.sorted_by(suspect => suspect.index)
}

fn Survey.leave_folder(edit self, edit folders: List<Folder>) {
  folder = folders.remove(folders.size - 1)
  @settle(folder)
  if edit folders.last() is some(parent) {
    parent.largest_subfolder = max(parent.largest_subfolder, @choices.size - folder.first_move)
  }
}

// Judges the unsettled moves of a folder whose last move has just been seen.
fn Survey.settle(edit self, folder: Folder) {
  choices = @choices[folder.first_move..]
  first_unsettled = @unsettled.partition_point(index => index < folder.first_move)
  if choices.size < min_pattern_size or first_unsettled == @unsettled.size { return }

  var commonest = choices[0]
  for choice in choices {
    @uses_in_folder[choice] += 1
    if (@uses_in_folder[choice], -choice) > (@uses_in_folder[commonest], -commonest) {
      commonest = choice
    }
  }

  most_uses = @uses_in_folder[commonest]
  is_regular =
    2 * choices.count(choice => is_pattern(@uses_in_folder[choice], most_uses)) > choices.size

  // The shop's rewrite may be the site's commonest, but it says nothing of where /about belongs.
  is_main = 2 * most_uses > choices.size and most_uses > folder.largest_subfolder

  for index in @unsettled.split_off(first_unsettled) {
    choice = @choices[index]
    uses = @uses_in_folder[choice]
    if is_pattern(uses, most_uses) { continue }

    // A small folder's one PDF isn't odd if all the other folders' PDFs move the same way.
    if is_regular and (@uses_in_pack[choice] < min_pattern_size or is_rare(uses, most_uses)) {
      @suspects.push(Suspect { index, commonest, is_main })
    } else {
      @unsettled.push(index)
    }
  }

  for choice in choices { @uses_in_folder[choice] = 0 }
}

fn is_rare(uses: Int, most_uses: Int) -> Bool { uses * rare_ratio <= most_uses }

fn is_pattern(uses: Int, most_uses: Int) -> Bool {
  uses >= min_pattern_size and not is_rare(uses, most_uses)
}
