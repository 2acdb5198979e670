// A cut reads one of a path's segments as a title, and perhaps an id, with fixed text around them.
// For example, `{title}-p-{id}.html` takes "big-anvil" and "123" from "big-anvil-p-123.html".
//
//   varint    its form, numbered from 0
//   varint    how far its segment is from the path's end, which is 1 for the last
//   3 texts   its prefix, marker and ending, each after a varint of its size
must not panic

import leb128
import ./automaton { Damaged, number_at, read_number }
import ./rewrites { escaped, put_sized, read_sized, sized_at }

pub type Form = title_only | id_first | id_last

pub data Cut {
  form: Form,
  from_end: Size,
  prefix: [u8],
  marker: [u8],  // What's between the id and the title.
  ending: [u8],
}

pub fn Cut.put(self, edit code: List<u8>) {
  leb128.put(edit code, u64(Int(@form)))
  leb128.put(edit code, u64(@from_end))
  for text in [@prefix, @marker, @ending] { put_sized(edit code, text) }
}

pub fn read_cut(code: [u8], edit at: Size) -> Cut fails Damaged {
  claim succeeds == (cut_at(code, old at) is not none)
  claim if succeeds { cut_at(code, old at) == (result.meaning(), at) }

  form = Form.all.get(read_number(code, edit at)) else fail Damaged {}
  from_end = read_number(code, edit at)
  prefix = read_sized(code, edit at)
  marker = read_sized(code, edit at)
  Cut { form, from_end, prefix, marker, ending: read_sized(code, edit at) }
}

// Returns the segment's id and its title, unless the cut doesn't fit. The marker that counts is the
// one that's nearest the id, so a title may hold others.
pub fn Cut.id_and_title(self, segment: [u8]) -> ([u8], [u8])? {
  claim result == @meaning().id_and_title(segment)

  name = try (try segment.strip_prefix(@prefix)).strip_suffix(@ending)
  (id, title) = match @form {
    :title_only => return (name[..0], name)
    :id_first => {
      at = try name.find_bytes(@marker)
      (name[..at], name[at + @marker.size..])
    }
    :id_last => {
      at = try name.find_last_bytes(@marker)
      (name[at + @marker.size..], name[..at])
    }
  }

  if not id.is_empty() and id.all(byte => byte.is_digit()) { (id, title) } else { none }
}

pub fn Cut.describe(self, edit text: List<u8>) {
  (first, second) = match @form {
    :title_only => (`{title}`, "")
    :id_first => (`{id}`, `{title}`)
    :id_last => (`{title}`, `{id}`)
  }

  text.extend("\{-{@from_end}} is ")
  text.extend(escaped(@prefix))
  text.extend(first)
  text.extend(escaped(@marker))
  text.extend(second)
  text.extend(escaped(@ending))
}

// The rest is what a cut means, for rewrite_meaning.stet. None of it runs.
pub spec data PlainCut {
  form: Form,
  from_end: Int,
  prefix: List<u8>,
  marker: List<u8>,
  ending: List<u8>,
}

pub spec fn Cut.meaning(self) -> PlainCut {
  PlainCut { form: @form, from_end: @from_end, prefix: @prefix, marker: @marker, ending: @ending }
}

// The cut at `at`, and where it ends.
pub spec fn cut_at(code: [u8], at: Int) -> (PlainCut, Int)? {
  claim if result is some((_, end)) { 0 <= end <= code.size }

  (form, from_end_at) = try number_at(code, at)
  (from_end, prefix_at) = try number_at(code, from_end_at)
  (prefix, marker_at) = try sized_at(code, prefix_at)
  (marker, ending_at) = try sized_at(code, marker_at)
  (ending, end) = try sized_at(code, ending_at)
  (PlainCut { form: try Form.all.get(form), from_end, prefix, marker, ending }, end)
}

pub spec fn PlainCut.id_and_title(self, segment: [u8]) -> ([u8], [u8])? {
  name = try (try segment.strip_prefix(@prefix)).strip_suffix(@ending)
  if @form == :title_only { return ([], name) }

  at = try if @form == :id_first {
    name.find_bytes(@marker)
  } else {
    last_place(name, @marker, name.size)
  }

  (before, after) = (name[..at], name[at + @marker.size..])
  (id, title) = if @form == :id_first { (before, after) } else { (after, before) }
  if id.size > 0 and (every byte in id { '0' <= byte <= '9' }) { (id, title) } else { none }
}

// Where the marker last appears, up to `limit`.
spec fn last_place(name: [u8], marker: [u8], limit: Int) -> Int? {
  decreases limit + 1
  claim if result is some(at) { 0 <= at <= limit and appears_at(name, marker, at) }
  claim every later in (result else -1) + 1..limit + 1 { not appears_at(name, marker, later) }

  if limit < 0 { return none }
  if appears_at(name, marker, limit) { limit } else { last_place(name, marker, limit - 1) }
}
