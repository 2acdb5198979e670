// Guesses how a move has reshaped a page's name, as a rewrite with a cut.
//
// One move can be read in many ways, and a guess only has to be right for enough of a folder's
// moves. The others take that rewrite later, because it explains the most.
import ./cuts { Cut }
import ./moves { Move }
import ./proposer { explains, gives, max_segments, split }
import ./respelling { Spelling, lookahead }
import ./rewrites
import ./words { Span, numbers_of, stem_of, words_of }

// Returns a rewrite that keeps the id in one of the path's segments, and drops the title beside it.
pub fn guess(move: Move) -> List<u8>? {
  claim if result is some(code) { gives(code, move) }

  var old_segments = List<Span>(), new_segments = List<Span>()
  split(move.path, edit old_segments)
  split(move.destination, edit new_segments)
  if max(old_segments.size, new_segments.size) > max_segments { return none }

  for index, span in reverse old_segments {
    name = span.of(move.path)
    if new_segments.any(each => each.of(move.destination) == name) { continue }

    var draft = Draft { move, name, from_end: old_segments.size - index }
    cut = draft.keep_id() else continue
    code = draft.code(cut)
    if explains(code, move) { return code }
  }

  none
}

type Source = id

// A part of the destination that isn't fixed text.
data Copied { place: Span, source: Source }

// A rewrite that's being worked out. `name` is the old segment that it cuts.
type Draft {
  move: Move,
  name: [u8],
  from_end: Size,
  spelling: Spelling = Spelling(),
  copies: List<Copied> = [],
}

// Takes the longer side of the id for its title.
fn Draft.keep_id(edit self) -> Cut? {
  stem = stem_of(@name)
  id = try @likeliest_id(numbers_of(stem))
  if not @copy_number(id.of(stem), :id) { return none }

  (before, after) = (stem[..id.start], stem[id.end..])
  if after.size >= before.size {
    title = try words_of(after).first_where(word => word.start > 0)
    Cut { ..@whole_name(), form: :id_first, prefix: before, marker: after[..title.start] }
  } else {
    title = try words_of(before).last_where(word => word.end < before.size)
    Cut { ..@whole_name(), form: :id_last, marker: before[title.end..], ending: @name[id.end..] }
  }
}

fn Draft.whole_name(self) -> Cut {
  Cut { form: :title_only, from_end: @from_end, prefix: "", marker: "", ending: "", divider: "" }
}

// Of the numbers near the name's ends, prefers one that the destination has, and then the longest.
fn Draft.likeliest_id(self, numbers: [Span]) -> Span? {
  (numbers.first_items(lookahead) + numbers.last_items(lookahead)).max_by(
    number => (@place_of(number.of(@name)) is not none, number.size())
  )
}

// Returns where the destination has this number, outside what's been copied.
fn Draft.place_of(self, number: [u8]) -> Span? {
  numbers_of(@move.destination)
    .last_where(place => place.of(@move.destination) == number and @is_free(place))
}

fn Draft.is_free(self, place: Span) -> Bool {
  @copies.all(each => each.place.end <= place.start or place.end <= each.place.start)
}

// Returns whether the destination has the number.
fn Draft.copy_number(edit self, number: [u8], source: Source) -> Bool {
  place = @place_of(number) else return false
  @copies.push(Copied { place, source })
  true
}

fn Draft.code(self, cut: Cut) -> List<u8> {
  var code = List<u8>(), written = 0
  @spelling.put_with_cut(edit code, cut)
  for each in @copies.sorted_by(each => each.place.start) {
    rewrites.put_text(edit code, @move.destination[written..each.place.start])
    match each.source {
      :id => rewrites.put_id(edit code)
    }

    written = each.place.end
  }

  rewrites.put_text(edit code, @move.destination[written..])
  code
}
