// A cut reads one of a path's segments as a title, and perhaps an id, with fixed text around them.
// For example, `{title}-p-{id}.html` takes "big-anvil" and "123" from "big-anvil-p-123.html".
//
// A rewrite that has a cut tidies whatever it copies before it makes its swaps, so that one swap
// finds "acme" in both "BigAcmeSaw" and "acmeSaw".
//
//   varint    its form, numbered from 0
//   varint    how far its segment is from the path's end, which is 1 for the last
//   4 texts   its prefix, marker, ending and divider, each after a varint of its size
must not panic

import leb128
import ./automaton { Damaged, number_at, read_number }
import ./rewrites { escaped, put_sized, read_sized, sized_at }

pub type Form = title_only | id_first | id_last

pub data Cut {
  form: Form,
  from_end: Size,
  prefix: [u8],
  marker: [u8],  // What's between the id and the title.
  ending: [u8],
  divider: [u8],  // What goes between words that are run together, as in "BigAnvil".
}

pub fn Cut.put(self, edit code: List<u8>) {
  leb128.put(edit code, u64(Int(@form)))
  leb128.put(edit code, u64(@from_end))
  for text in [@prefix, @marker, @ending, @divider] { put_sized(edit code, text) }
}

pub fn read_cut(code: [u8], edit at: Size) -> Cut fails Damaged {
  claim succeeds == (cut_at(code, old at) is not none)
  claim if succeeds { cut_at(code, old at) == (result.meaning(), at) }

  form = Form.all.get(read_number(code, edit at)) else fail Damaged {}
  from_end = read_number(code, edit at)
  prefix = read_sized(code, edit at)
  marker = read_sized(code, edit at)
  ending = read_sized(code, edit at)
  Cut { form, from_end, prefix, marker, ending, divider: read_sized(code, edit at) }
}

// Returns the segment's id and its title, unless the cut doesn't fit. The marker that counts is the
// one that's nearest the id, so a title may hold others.
pub fn Cut.id_and_title(self, segment: [u8]) -> ([u8], [u8])? {
  claim result == @meaning().id_and_title(segment)

  name = try (try segment.strip_prefix(@prefix)).strip_suffix(@ending)
  (id, title) = match @form {
    :title_only => return (name[..0], name)
    :id_first => {
      at = try name.find_bytes(@marker)
      (name[..at], name[at + @marker.size..])
    }
    :id_last => {
      at = try name.find_last_bytes(@marker)
      (name[at + @marker.size..], name[..at])
    }
  }

  if not id.is_empty() and id.all(byte => byte.is_digit()) { (id, title) } else { none }
}

// Puts the divider between words that are run together, and then lowers the capitals if asked to.
pub fn Cut.tidied(self, text: [u8], is_lowercased: Bool) -> List<u8> {
  claim result == @meaning().tidied(text, is_lowercased)

  var tidy = List<u8>()
  for at, byte in text {
    if starts_inner_word(text, at) { tidy.extend(@divider) }
    tidy.push(if is_lowercased { byte.lower_ascii() } else { byte })
  }

  tidy
}

// Whether there's a capital at `at` that follows a lower-case letter.
pub fn starts_inner_word(text: [u8], at: Int) -> Bool {
  text.get(at) is some('A'..='Z') and text.get(at - 1) is some('a'..='z')
}

pub fn Cut.describe(self, edit text: List<u8>) {
  (first, second) = match @form {
    :title_only => (`{title}`, "")
    :id_first => (`{id}`, `{title}`)
    :id_last => (`{title}`, `{id}`)
  }

  text.extend("\{-{@from_end}} is ")
  text.extend(escaped(@prefix))
  text.extend(first)
  text.extend(escaped(@marker))
  text.extend(second)
  text.extend(escaped(@ending))
}

// The rest is what a cut means, for rewrite_meaning.stet. None of it runs.
pub spec data PlainCut {
  form: Form,
  from_end: Int,
  prefix: List<u8>,
  marker: List<u8>,
  ending: List<u8>,
  divider: List<u8>,
}

pub spec fn Cut.meaning(self) -> PlainCut {
  PlainCut {
    form: @form,
    from_end: @from_end,
    prefix: @prefix,
    marker: @marker,
    ending: @ending,
    divider: @divider,
  }
}

// The cut at `at`, and where it ends.
pub spec fn cut_at(code: [u8], at: Int) -> (PlainCut, Int)? {
  claim if result is some((_, end)) { 0 <= end <= code.size }

  (form, from_end_at) = try number_at(code, at)
  (from_end, prefix_at) = try number_at(code, from_end_at)
  (prefix, marker_at) = try sized_at(code, prefix_at)
  (marker, ending_at) = try sized_at(code, marker_at)
  (ending, divider_at) = try sized_at(code, ending_at)
  (divider, end) = try sized_at(code, divider_at)
  (PlainCut { form: try Form.all.get(form), from_end, prefix, marker, ending, divider }, end)
}

pub spec fn PlainCut.id_and_title(self, segment: [u8]) -> ([u8], [u8])? {
  name = try (try segment.strip_prefix(@prefix)).strip_suffix(@ending)
  if @form == :title_only { return ([], name) }

  at = try if @form == :id_first {
    name.find_bytes(@marker)
  } else {
    last_place(name, @marker, name.size)
  }

  (before, after) = (name[..at], name[at + @marker.size..])
  (id, title) = if @form == :id_first { (before, after) } else { (after, before) }
  if id.size > 0 and (every byte in id { '0' <= byte <= '9' }) { (id, title) } else { none }
}

pub spec fn PlainCut.tidied(self, text: [u8], is_lowercased: Bool) -> List<u8> {
  decreases text.size

  byte = text.last() else return []
  before = text[..text.size - 1]
  is_capital = 'A' <= byte <= 'Z'
  is_divided = is_capital and before.last() is some(previous) and 'a' <= previous <= 'z'
  @tidied(before, is_lowercased)
    + (if is_divided { @divider } else { [] })
    + [if is_capital and is_lowercased { u8(byte + 32) } else { byte }]
}

// Where the marker last appears, up to `limit`.
spec fn last_place(name: [u8], marker: [u8], limit: Int) -> Int? {
  decreases limit + 1
  claim if result is some(at) { 0 <= at <= limit and appears_at(name, marker, at) }
  claim every later in (result else -1) + 1..limit + 1 { not appears_at(name, marker, later) }

  if limit < 0 { return none }
  if appears_at(name, marker, limit) { limit } else { last_place(name, marker, limit - 1) }
}
