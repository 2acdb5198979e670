// These tests run the real main on a simulated machine.
import server/scenarios {
  CommandResult, becomes_true, check_all_or_nothing, check_concurrent, read_file, read_file_bytes,
  run_command, start_command, write_file,
}

const list = "/p/1 /acme/1\n/p/2 /acme/2\n/acme/1 /zenith/1\n"

// Runs a test's commands on a machine that has `list`, and its pack in the file "pack".
fn with_tool(scene: fn()) {
  scenarios.run(main, autostart: false, files: [("list", list), ("other", "/p/1 /other\n")], () => {
    expect run_command("pack list -o pack").exit_code == 0
    scene()
  })
}

fn failure(message: Str) -> CommandResult {
  CommandResult { exit_code: 2, stderr: "forwarder: {message}\n" }
}

test "packs a list, and resolves paths from the pack" with scenarios {
  with_tool(() => {
    summary = """
      moves:    3 (1 shortened from chains)
      left out: 0
      rewrites: 2
      states:   11
      bytes:    54 (the list has 44)

      """
    expect run_command("pack - -o piped", input: list) == CommandResult { stderr: summary }
    expect read_file_bytes("piped") == read_file_bytes("pack")
    expect run_command("resolve pack /p/1 /p/2") == CommandResult { stdout: "/zenith/1\n/acme/2\n" }
    expect run_command("resolve pack", input: "/p/3\r\n/acme/1\r\n\n")
      == CommandResult { exit_code: 1, stdout: "\n/zenith/1\n\n" }
  })
}

test "lists a pack's moves and its rewrites" with scenarios {
  with_tool(() => {
    expect run_command("list pack")
      == CommandResult { stdout: "/acme/1\t/zenith/1\n/p/1\t/zenith/1\n/p/2\t/acme/2\n" }
    expect run_command("rewrites pack")
      == CommandResult { stdout: "2\t/zenith/\{-1}\n1\t/acme/\{-1}\n" }
  })
}

test "reports a move that breaks the pattern, and still follows it" with scenarios {
  with_tool(() => {
    _ = run_command("pack - -o pack", input: "/p/1 /q/1\n/p/2 /q/2\n/p/3 /g/3\n/p/4 /q/4")
    expect run_command("odd pack") == CommandResult { stdout: "/p/3\t/g/3\texpected /q/3\n" }
    expect run_command("resolve pack /p/3").stdout == "/g/3\n"
  })
}

test "an empty list makes a pack that redirects nothing" with scenarios {
  with_tool(() => {
    expect run_command("pack - -o pack").exit_code == 0
    expect run_command(each("list pack", "rewrites pack", "odd pack")) == CommandResult {}
    expect run_command("resolve pack / ''") == CommandResult { exit_code: 1, stdout: "\n\n" }
  })
}

// Few enough that chains, loops and conflicts are common, and alike enough to share rewrites.
const pages: List<Text> = [
  "/", "/a", "/a/", "/a/1", "/a/2", "/a/3", "/a/X_1", "/b/1", "/b/2", "/b/3", "/b/x-1", "/b?id=1",
]

type Page = Int where 0 <= it < 12

// Written from the spec alone: follow the list one move at a time.
fn final_destination(lines: [(Page, Page)], start: Int) -> Int? {
  var at = start
  for hops in 0..=lines.size {
    destinations = Set.of(lines.filter(line => line.0 == at).map(line => Int(line.1))).keys()
    if destinations.size > 1 { return none }
    at = destinations.first() else return if hops == 0 { none } else { at }
  }

  none
}

test "matches a plain model of the spec" (lines: List<(Page, Page)>) with scenarios {
  var answers = "", listed = List<Text>(), left_out = List<Text>()
  for page, path in pages {
    if final_destination(lines, page) is some(end) {
      answers.add(pages[end])
      listed.push("{path}\t{pages[end]}\n")
    } else if lines.any(line => line.0 == page) {
      left_out.push(path)
    }

    answers.add("\n")
  }

  input = lines.map(line => "{pages[line.0]} {pages[line.1]}\n").join("")
  with_tool(() => {
    packing = run_command("pack - -o pack", input: input)
    expect packing.exit_code == if left_out.is_empty() { 0 } else { 1 }
    reported = packing.stdout.lines().map(line => "{line.words().get(2) else ""}")
    expect reported.sorted() == left_out.sorted()
    expect run_command("resolve pack", input: pages.join("\n")).stdout == answers
    expect run_command("list pack").stdout == listed.sorted().join("")

    _ = run_command("pack - -o reversed", input: input.lines().reversed().join("\n"))
    expect read_file_bytes("reversed") == read_file_bytes("pack")
  })
}

test "what's left out is reported, and the rest is packed" with scenarios {
  with_tool(() => {
    packing = run_command("pack - -o pack", input: "/a /a\n/b /c\n/b /d\n/e /f\n")
    expect packing.exit_code == 1
    expect packing.stdout
      == "line 1: /a is in a loop, and moves to /a\nline 2: /b has 2 destinations: /c, /d (line 3)\n"
    expect run_command("resolve pack /a /b /e").stdout == "\n\n/f\n"
  })
}

test "a failure changes neither the list nor the pack" with scenarios {
  with_tool(() => {
    before = read_file_bytes("pack")
    expect run_command("pack list -o ./list")
      == failure("--out names a file that isn't a pack, so it won't be replaced")
    expect run_command("pack lost -o pack") == failure("\"lost\": no such file or folder")
    expect run_command("pack - -o pack", input: "/a /b\n/c\n")
      == failure("line 2: expected an old path and a new one, with spaces or tabs between them")
    expect read_file("list") == list and read_file_bytes("pack") == before
  })
}

test "only a whole pack is used" with scenarios {
  with_tool(() => {
    expect run_command("resolve list /p/1") == failure("that file isn't a pack")
    write_file("cut", (read_file_bytes("pack") else panic("no pack"))[..20])
    expect run_command("resolve cut /p/1") == failure("the pack is damaged")
  })
}

test "each path is answered as it arrives" with scenarios {
  with_tool(() => {
    process = start_command("resolve pack")
    process.type_text("/p/1\n")
    expect becomes_true(1s, () => process.stdout() == "/zenith/1\n")
  })
}

test "whatever fails, the pack is the old one or the new one" with scenarios {
  with_tool(() => check_all_or_nothing("pack other -o pack", reads: ["resolve pack /p/1 /p/2"]))
}

table Concurrent | arguments: Str {
  pack_list      | "pack list -o pack"
  pack_other     | "pack other -o pack"
  resolve        | "resolve pack /p/1 /p/2"
}

test "two commands at once act as if one ran after the other" (
  first: Concurrent,
  second: Concurrent,
) with scenarios {
  with_tool(() => check_concurrent(first.arguments, second.arguments))
}
