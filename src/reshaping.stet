// Guesses how a move has reshaped a page's name, as a rewrite with a cut.
//
// One move can be read in many ways, and a guess only has to be right for enough of a folder's
// moves. The others take that rewrite later, because it explains the most.
import ./cuts { Cut }
import ./moves { Move }
import ./proposer { explains, gives, split_move }
import ./respelling { Spelling, lookahead }
import ./rewrites
import ./runs { Run }
import ./words { Span, is_number, numbers_of, stem_of, words_of }

// A word or a folder that a path shares with its destination may be chance, so voting.stet tries
// each of these readings.
pub table Plan      | keeps_title: Bool | copies_folders: Bool {
  title             | true              | false
  title_and_folders | true              | true
  id                | false             | false
  id_and_folders    | false             | true
}

pub fn guess(move: Move, plan: Plan) -> List<u8>? {
  claim if result is some(code) { gives(code, move) }

  (old_segments, new_segments) = try split_move(move)
  for name_index, span in reverse old_segments {
    name = span.of(move.path)
    if new_segments.any(each => each.of(move.destination) == name) { continue }

    var draft = Draft { move, old_segments, new_segments, name, name_index }
    cut = (if plan.keeps_title { draft.keep_title() } else { draft.keep_id() }) else continue
    if plan.copies_folders and not draft.copy_folders() { continue }
    code = draft.code(cut)
    if explains(code, move) { return code }
  }

  none
}

type Source = id | title | segments(first: Int, last: Int)

// A part of the destination that isn't fixed text.
data Copied { place: Span, source: Source }

// A rewrite that's being worked out. `name` is the old segment that it cuts.
type Draft {
  move: Move,
  old_segments: [Span],
  new_segments: [Span],
  name: [u8],
  name_index: Int,
  spelling: Spelling = Spelling(),
  divider: [u8] = "",
  copies: List<Copied> = [],
}

// Returns none if the name has only been respelled in a way that needs no cut.
fn Draft.keep_title(edit self) -> Cut? {
  (run, segment) = try @longest_run()
  (@spelling, @divider) = (run.spelling, run.divider)
  place = Span {
    start: segment.start + run.new_place.start,
    end: segment.start + run.new_place.end,
  }

  @copies.push(Copied { place, source: :title })

  cut = @cut_around(run.old_place)
  is_joined = @join_numbers(segment)
  if cut.form is not :title_only
      or is_joined
      or not @divider.is_empty()
      or @spelling.swaps_spaces() {
    cut
  } else {
    none
  }
}

// Returns the likeliest title, and the new segment that has it.
fn Draft.longest_run(self) -> (Run, Span)? {
  var longest: (Run, Span)? = none
  for segment in @new_segments {
    run = runs.longest_run(@name, segment.of(@move.destination)) else continue
    if longest is some((other, _)) and other.new_place.size() >= run.new_place.size() { continue }
    longest = (run, segment)
  }

  longest
}

// A number beside the title is its id, whether or not that's kept. The rest is fixed text.
fn Draft.cut_around(edit self, title: Span) -> Cut {
  cut = Cut { ..@whole_name(), prefix: @name[..title.start], ending: @name[title.end..] }
  numbers = numbers_of(stem_of(@name)).filter(number => not number.overlaps(title))
  id = @likeliest_id(numbers) else return cut
  _ = @copy_number(id.of(@name), :id)
  if id.start < title.start {
    Cut { ..cut, form: :id_first, prefix: @name[..id.start], marker: @name[id.end..title.start] }
  } else {
    Cut { ..cut, form: :id_last, marker: @name[title.end..id.start], ending: @name[id.end..] }
  }
}

// Copies the other segments that are numbers. Returns whether one is now in the title's segment.
fn Draft.join_numbers(edit self, title_segment: Span) -> Bool {
  var is_joined = false
  for index, segment in reverse @old_segments {
    number = segment.of(@move.path)
    if index == @name_index or not is_number(number) { continue }
    place = @copy_number(number, :segments(index, index)) else continue
    if place.overlaps(title_segment) { is_joined = true }
  }

  is_joined
}

// Takes the longer side of the id for its title.
fn Draft.keep_id(edit self) -> Cut? {
  stem = stem_of(@name)
  id = try @likeliest_id(numbers_of(stem))
  _ = try @copy_number(id.of(stem), :id)

  (before, after) = (stem[..id.start], stem[id.end..])
  if after.size >= before.size {
    title = try words_of(after, :gaps).first_where(word => word.start > 0)
    Cut { ..@whole_name(), form: :id_first, prefix: before, marker: after[..title.start] }
  } else {
    title = try words_of(before, :gaps).last_where(word => word.end < before.size)
    Cut { ..@whole_name(), form: :id_last, marker: before[title.end..], ending: @name[id.end..] }
  }
}

fn Draft.whole_name(self) -> Cut {
  from_end = @old_segments.size - @name_index
  Cut { form: :title_only, from_end, prefix: "", marker: "", ending: "", divider: "" }
}

// Of the numbers near the name's ends, prefers one that the destination has, and then the longest.
fn Draft.likeliest_id(self, numbers: [Span]) -> Span? {
  if numbers.size <= 1 { return numbers.first() }
  (numbers.first_items(lookahead) + numbers.last_items(lookahead)).max_by(
    number => (@place_of(number.of(@name)) is not none, number.size())
  )
}

// Returns where the destination has this number, outside what's been copied.
fn Draft.place_of(self, number: [u8]) -> Span? {
  if not @move.destination.contains(number) { return none }
  numbers_of(@move.destination)
    .last_where(place => place.of(@move.destination) == number and @is_free(place))
}

fn Draft.is_free(self, place: Span) -> Bool { not @copies.any(each => each.place.overlaps(place)) }

// Returns where it's copied to, unless the destination lacks it.
fn Draft.copy_number(edit self, number: [u8], source: Source) -> Span? {
  place = try @place_of(number)
  @copies.push(Copied { place, source })
  place
}

// Copies the other segments that are kept whole, even if they're respelled. Returns whether any is.
fn Draft.copy_folders(edit self) -> Bool {
  count = @copies.size
  for place in @new_segments {
    if place.size() == 0 or not @is_free(place) { continue }
    for index, segment in @old_segments {
      source = Source.segments(index, index)
      if index == @name_index or @copies.any(each => each.source == source) { continue }
      if @note_folder(segment.of(@move.path), place.of(@move.destination)) {
        @copies.push(Copied { place, source })
        break
      }
    }
  }

  @copies.size > count
}

// Returns whether the new name is the old one, or a respelling of it.
fn Draft.note_folder(edit self, take old_name: [u8], take new_name: [u8]) -> Bool {
  if old_name == new_name { return true }

  empty = Span { start: 0, end: 0 }
  start = Run { old_place: empty, new_place: empty, spelling: @spelling, divider: @divider }
  run = start.extended(old_name, new_name) else return false
  if run.old_place.end < old_name.size or run.new_place.end < new_name.size { return false }
  (@spelling, @divider) = (run.spelling, run.divider)
  true
}

// Returns the copies in order, with segments that stay side by side as one copy.
fn Draft.merged_copies(self) -> List<Copied> {
  var merged = List<Copied>()
  for each in @copies.sorted_by(each => each.place.start) {
    if edit merged.last() is some(before)
        and before.source is :segments(first, last)
        and each.source == :segments(last + 1, last + 1)
        and each.place.start == before.place.end + 1
        and @move.destination[before.place.end] == @move.path[@old_segments[last].end] {
      before.place.end = each.place.end
      before.source = :segments(first, last + 1)
    } else {
      merged.push(each)
    }
  }

  merged
}

fn Draft.code(self, cut: Cut) -> List<u8> {
  var code = List<u8>(), written = 0
  @spelling.put_with_cut(edit code, Cut { ..cut, divider: @divider })
  for each in @merged_copies() {
    rewrites.put_text(edit code, @move.destination[written..each.place.start])
    match each.source {
      :id => rewrites.put_id(edit code)
      :title => rewrites.put_title(edit code)
      :segments(first, last) => @put_segments(first, last, edit code)
    }

    written = each.place.end
  }

  rewrites.put_text(edit code, @move.destination[written..])
  code
}

// Counts from the path's end if only numbers come between these segments and the name, so that the
// rewrite suits deeper paths too. But a copy of several before the name starts at a fixed depth.
fn Draft.put_segments(self, first: Int, last: Int, edit code: List<u8>) {
  is_near_end = last > @name_index
    or @old_segments[last + 1..@name_index].all(each => is_number(each.of(@move.path)))
  last_number = if is_near_end { last - @old_segments.size } else { last }
  first_number = if first == last or first > @name_index {
    last_number - (last - first)
  } else {
    first
  }

  rewrites.put_segments(edit code, i32(first_number), i32(last_number))
}
