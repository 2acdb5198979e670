import ./helpers { flattened }

fn packed_moves(list: Str) -> List<Text> {
  flattened(list).moves().map(move => "{move.path.utf8_lossy()} {move.destination.utf8_lossy()}")
}

fn report(list: Str) -> List<Text> {
  flattened(list).left_out.map(each => each.describe().utf8_lossy())
}

test "chains are followed, whatever the order of their lines" {
  list = "/c /d\n/a /b\n/x /y\n/b /c"
  expect packed_moves(list) == ["/a /d", "/b /d", "/c /d", "/x /y"]
  expect flattened(list).chain_count == 2
  expect report(list) == []
}

test "a # part is kept if the next one was dropped for making an old path" {
  expect packed_moves("/a /b#x\n/b /c#y\n/c /d\n/d#y /e")
    == ["/a /d#x", "/b /d", "/c /d", "/d#y /e"]
}

test "a # hides no second destination" {
  expect report("/a /b#x\n/b /c#x\n/b /c#y") == [
    "line 1: /a leads to a path with several destinations, by way of /b#x",
    "line 2: /b has 2 destinations: /c#x, /c#y (line 3)",
  ]
}

test "a repeated line isn't a second destination" {
  expect packed_moves("/a /b\n/a /b") == ["/a /b"]
}

test "paths are compared byte for byte" {
  expect packed_moves("/a /B\n/b /c\n/d /b/") == ["/a /B", "/b /c", "/d /b/"]
}

test "loops are left out, with all that leads to them" {
  list = "/z /a\n/a /b\n/b /a\n/self /self\n/ok /fine"
  expect packed_moves(list) == ["/ok /fine"]
  expect report(list) == [
    "line 1: /z leads to a loop, by way of /a",
    "line 2: /a is in a loop, and moves to /b",
    "line 3: /b is in a loop, and moves to /a",
    "line 4: /self is in a loop, and moves to /self",
  ]
}

test "a path with two destinations is left out, even if they end at one place" {
  list = "/a /c\n/b /c\n/a /b\n/a /c\n/z /a"
  expect packed_moves(list) == ["/b /c"]
  expect report(list) == [
    "line 1: /a has 2 destinations: /c, /b (line 3)",
    "line 5: /z leads to a path with several destinations, by way of /a",
  ]
}
