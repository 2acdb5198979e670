// A slow model of `pack` and `resolve`, written from SPEC.md and NOTES.md. It shares no code with
// them.
pub data Line { number: Int, path: Text, destination: Text }

pub type Ending = not_listed | arrives(destination: Text, hops: Int) | reported(Text)

// The first line that gives each of the path's destinations.
fn lines_for(lines: [Line], path: Str) -> List<Line> {
  var found = List<Line>()
  for line in lines {
    if line.path == path and not found.any(seen => seen.destination == line.destination) {
      found.push(line)
    }
  }

  found
}

fn is_old_path(lines: [Line], path: Str) -> Bool { lines.any(line => line.path == path) }

pub fn follow(lines: [Line], path: Str) -> Ending {
  own = lines_for(lines, path)
  first = own.first() else return :not_listed
  (start, next) = ("line {first.number}: {path}", first.destination)
  if own.size > 1 {
    others = own[1..].map(line => ", {line.destination} (line {line.number})").join("")
    return :reported("{start} has {own.size} destinations: {next}{others}")
  }

  // `parts` has the # part of each destination that was only followed by its page.
  var visited: List<Text> = [path], parts = List<Text>(), at = next
  loop {
    page: Text = at.cut('#').0
    if not is_old_path(lines, at) and is_old_path(lines, page) {
      parts.push(at.trim_prefix(page))
      at = page
    }

    if at == path {
      return :reported("{start} is in a loop, and moves to {next}")
    }

    if visited.has(at) {
      return :reported("{start} leads to a loop, by way of {next}")
    }

    onward = lines_for(lines, at)
    if onward.is_empty() { return :arrives(with_parts(lines, at, parts), visited.size) }
    if onward.size > 1 {
      return :reported("{start} leads to a path with several destinations, by way of {next}")
    }

    visited.push(at)
    at = onward[0].destination
  }
}

// Going back along the chain, each move keeps its # part, unless the place that it goes to has its
// own or would then be an old path.
fn with_parts(lines: [Line], end: Str, parts: [Text]) -> Text {
  var place: Text = end
  for part in reverse parts {
    if not place.contains("#") and not is_old_path(lines, "{place}{part}") { place.add(part) }
  }

  place
}

// What `pack --slash` does with a final destination.
pub type Slash = stays | becomes(Text) | would_be_old_path(Text)

pub fn slash(lines: [Line], destination: Str) -> Slash {
  address = destination.cut('?').0.cut('#').0
  if address.ends_with("/") { return :stays }
  if address.split('/').last() is some(name) and name.contains(".") { return :stays }
  if address.starts_with("//") or not address.starts_with("/") { return :stays }

  slashed = "{address}/{destination.trim_prefix(address)}"
  for asked in [slashed[..], slashed.cut('#').0] {
    if is_old_path(lines, asked) { return :would_be_old_path(asked) }
  }

  :becomes(slashed)
}
