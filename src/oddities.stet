// Goes through a pack's folders and counts their rewrites, so that verdicts.stet can judge each
// move.
//
// What's usual differs from one part of a site to the next, so a move is compared with the others
// in its folder. If that settles nothing, it's compared with the folder above, and so on up.
import ./pack { Pack }
import ./patterns { is_pattern, min_pattern_size }
import ./readings { Standard }
import ./slash_signs { Ending, signs_of }
import ./verdicts { Evidence, Finding, Tally, Verdict }

// Calls `visit` once with each path, its destination and its verdict, in the order of the paths.
pub fn each_verdict<E>(opened: Pack, visit: fn([u8], [u8], Verdict) fails E) {
  findings = survey_folders(opened)
  var index = 0
  opened.each_move((path, destination, _) => {
    visit(path, destination, findings[index].verdict(opened, path, destination))
    index += 1
  })
}

// A folder's moves are together in sorted order, and start at `first_move`.
data Folder { name_size: Size, first_move: Size, largest_subfolder: Size = 0 }

type Survey {
  choices: List<Size> = [],      // The rewrite of each move so far.
  endings: List<Ending> = [],    // For each move so far.
  findings: List<Finding> = [],  // For each move so far.
  unsettled: List<Size> = [],    // The moves that no folder has settled yet, in order.
  uses_in_pack: List<Int>,
  uses_in_folder: List<Int>,  // Scratch space, which is all zeros between folders.
}

fn survey_folders(opened: Pack) -> List<Finding> {
  uses_in_pack = opened.rewrite_uses()
  var survey = Survey { uses_in_folder: List.filled(uses_in_pack.size, 0), uses_in_pack }
  var folders: List<Folder> = [Folder { name_size: 0, first_move: 0 }], last_path = List<u8>()
  opened.each_move((path, destination, rewrite) => {
    common_size = last_path.common_prefix(path).size
    while folders[folders.size - 1].name_size > common_size { survey.leave_folder(edit folders) }

    for at in common_size..path.size {
      if path[at] == '/' {
        folders.push(Folder { name_size: at + 1, first_move: survey.choices.size })
      }
    }

    survey.unsettled.push(survey.choices.size)
    survey.choices.push(rewrite)
    survey.endings.push(slash_signs.ending_of(opened, rewrite, destination))
    survey.findings.push(:unsettled(none))
    last_path.truncate(common_size)
    last_path.extend(path[common_size..])
  })

  while not folders.is_empty() { survey.leave_folder(edit folders) }
  survey.findings
}

fn Survey.leave_folder(edit self, edit folders: List<Folder>) {
  folder = folders.remove(folders.size - 1)
  @settle(folder)
  if edit folders.last() is some(parent) {
    parent.largest_subfolder = max(parent.largest_subfolder, @choices.size - folder.first_move)
  }
}

// Judges the unsettled moves of a folder whose last move has just been seen.
fn Survey.settle(edit self, folder: Folder) {
  // A folder that's too small for a pattern would pass every move up, so it isn't counted.
  first_unsettled = @unsettled.partition_point(index => index < folder.first_move)
  size = @choices.size - folder.first_move
  if size < min_pattern_size or first_unsettled == @unsettled.size { return }

  unsettled = @unsettled.split_off(first_unsettled)
  tally = @count_folder(folder, unsettled)
  for index in unsettled {
    :unsettled(nearest) = @findings[index] else panic("a move was settled twice")
    @findings[index] = tally.finding(@evidence_on(index), nearest)
    if @findings[index] is :unsettled(_) { @unsettled.push(index) }
  }

  for choice in @choices[folder.first_move..] { @uses_in_folder[choice] = 0 }
}

// Leaves each rewrite's count in `uses_in_folder`. In a tie, the commonest is the one that's first.
fn Survey.count_folder(edit self, folder: Folder, unsettled: [Size]) -> Tally {
  choices = @choices[folder.first_move..]
  var commonest = choices[0]
  for choice in choices {
    @uses_in_folder[choice] += 1
    if (@uses_in_folder[choice], -choice) > (@uses_in_folder[commonest], -commonest) {
      commonest = choice
    }
  }

  most_uses = @uses_in_folder[commonest]
  endings = @endings[folder.first_move..]
  slashes = signs_of(endings, choices, commonest, unsettled.map(index => @endings[index]))
  Tally {
    size: choices.size,
    largest_subfolder: folder.largest_subfolder,
    most_uses,
    in_patterns: choices.count(choice => is_pattern(@uses_in_folder[choice], most_uses)),
    standard: Standard { rewrite: commonest, slashes },
  }
}

fn Survey.evidence_on(self, index: Size) -> Evidence {
  choice = @choices[index]
  Evidence {
    uses: @uses_in_folder[choice],
    uses_in_pack: @uses_in_pack[choice],
    ending: @endings[index],
  }
}
