fn shown(input: [u8]) -> List<Text> {
  parse(input).map(each => "{each.line}: {each.path.utf8_lossy()} {each.destination.utf8_lossy()}")
}

test "blank lines and comments are skipped, but counted" {
  expect shown("") == []
  expect shown("# old new\n\n/a /b\n \t\n/c /d#top") == ["3: /a /b", "5: /c /d#top"]
}

test "a list that a spreadsheet saved" {
  expect shown("\u{feff}/a\t/b\r\n  /café \t https://new.example/ \r\n")
    == ["1: /a /b", "2: /café https://new.example/"]
}

test "two such lists, one after the other" {
  expect shown("\u{feff}/a /b\r\n\u{feff}/b /c\r\n") == ["1: /a /b", "2: /b /c"]
  expect shown("/a /b\n\u{feff}# blog\n") == ["1: /a /b"]
}

test "a byte-order mark doesn't become the start of a path" {
  line = each("/a\t\u{feff}/b", " \u{feff}/a /b", "\u{feff}\u{feff}/a /b")
  expect shown("/x /y\n{line}\n") fails BadLine { line: 2, fault: :byte_order_mark }
}

test "a path doesn't have to be UTF-8" {
  expect parse(['/', 0xe9, ' ', '/', 0xff])[0].path == ['/', 0xe9]
}

test "a line needs exactly two paths" {
  line = each("/a", "/a,/b", "/a /b 301", "/a b\t/c")
  expect shown("/x /y\n{line}\n") fails BadLine { line: 2, fault: :not_two_paths }
}

test "control characters are refused" {
  line = each("/a\u{0} /b", "/a /b\rSet-Cookie:x", "/a \u{1b}[2J", "/a\u{7f} /b")
  expect shown(line) fails BadLine { line: 1, fault: :control_character }
}

test "a comment doesn't hide the moves of a list whose lines end in CR alone" {
  expect shown("# old new\r/a /b\r/c /d\r") fails BadLine { line: 1, fault: :lone_cr }
}

table LineEnd | text: Str {
  lf          | "\n"
  cr_lf       | "\r\n"
  cr          | "\r"
}

table Sample | text: Str {
  move       | "/a /b"
  comment    | "# note"
  blank      | ""
}

test "however its lines end, a list is refused or loses no move" (lines: List<(Sample, LineEnd)>) {
  list = lines.map(((sample, end)) => "{sample.text}{end.text}").join("")
  count = parse(list).size catch _ {
    expect lines.any(((_, end)) => end is :cr)
    return
  }

  expect count == lines.count(((sample, _)) => sample is :move)
}
