// The lists that `pack` refuses.
import server/scenarios
import ../main { expect_refused, no_line_end, no_moves, with_tool }

test "a list with no moves is refused" with scenarios {
  input = each("", "\n", "# /a /b\n", "\u{feff}# old new\r\n\r\n  \n")
  with_tool(() => expect_refused(input, no_moves))
}

test "a list that's cut short in a line is refused, whatever that line holds" with scenarios {
  with_tool(() => {
    expect_refused("/a /shop/anvil\n/b /shop/mag", no_line_end(2))
    expect_refused("/x /x\n/a /shop/anvil\n/b /shop/mag", no_line_end(3))
    expect_refused("/a /shop/anvil\n# the sho", no_line_end(2))
    expect_refused("/a /shop/anvil\n\u{feff}", no_line_end(2))
    expect_refused("# no moves either\n ", no_line_end(2))
  })
}

test "a bad line is named, even in a list that's cut short" with scenarios {
  not_two_paths = "expected an old path and a new one, with spaces or tabs between them"
  with_tool(() => {
    expect_refused("/a /b\n/lonely\n/c /d", "line 2: {not_two_paths}")
    expect_refused("/a /b\n/c", "line 2: {not_two_paths}")
    expect_refused("/a /b\r", "line 1: a path can't contain a control character")
  })
}
