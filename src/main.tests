// These tests run the real main on a simulated machine. This file has the helpers for that, and
// each command's plainest use. The files in commands/ take one subject each.
import server/scenarios {
  CommandResult, becomes_true, read_file_bytes, run_command, start_command, write_file,
}

pub const list = "/p/1 /acme/1\n/p/2 /acme/2\n/acme/1 /zenith/1\n"

// Runs a test's commands on a machine that has `list`, and its pack in the file "pack".
pub fn with_tool(scene: fn()) {
  scenarios.run(main, autostart: false, files: [("list", list), ("other", "/p/1 /other\n")], () => {
    expect run_command("pack list -o pack").exit_code == 0
    scene()
  })
}

pub fn failure(message: Str) -> CommandResult {
  CommandResult { exit_code: 2, stderr: "forwarder: {message}\n" }
}

pub const no_moves = "the list has no moves"

pub fn no_line_end(line: Int) -> Text {
  "line {line}: there's no line end, so the list may be cut short. "
    + "If it's whole, add a newline at its end"
}

// Tries the list as a file and as standard input, with an old pack and without one.
pub fn expect_refused(input: [u8], message: Str) {
  before = read_file_bytes("pack")
  write_file("refused", input)
  for out in ["pack", "new"] {
    expect run_command("pack refused -o {out}") == failure(message)
    expect run_command("pack - -o {out}", input: input) == failure(message)
  }

  expect read_file_bytes("pack") == before and read_file_bytes("new") is none
}

test "packs a list, and resolves paths from the pack" with scenarios {
  with_tool(() => {
    summary = """
      moves:    3 (1 shortened from chains)
      left out: 0
      rewrites: 2
      states:   11
      bytes:    54 (the list has 44)

      """
    expect run_command("pack - -o piped", input: list) == CommandResult { stderr: summary }
    expect read_file_bytes("piped") == read_file_bytes("pack")
    expect run_command("resolve pack /p/1 /p/2") == CommandResult { stdout: "/zenith/1\n/acme/2\n" }
    expect run_command("resolve pack", input: "/p/3\r\n/acme/1\r\n\n")
      == CommandResult { exit_code: 1, stdout: "\n/zenith/1\n\n" }
  })
}

test "lists a pack's moves and its rewrites" with scenarios {
  with_tool(() => {
    expect run_command("list pack")
      == CommandResult { stdout: "/acme/1\t/zenith/1\n/p/1\t/zenith/1\n/p/2\t/acme/2\n" }
    expect run_command("rewrites pack")
      == CommandResult { stdout: "2\t/zenith/\{-1}\n1\t/acme/\{-1}\n" }
  })
}

test "a list whose moves are all left out makes a pack that redirects nothing" with scenarios {
  with_tool(() => {
    packing = run_command("pack - -o pack", input: "/x /x\r\n")
    expect packing.exit_code == 1 and packing.stdout == "line 1: /x is in a loop, and moves to /x\n"
    expect run_command(each("list pack", "rewrites pack", "odd pack")) == CommandResult {}
    expect run_command("resolve pack / ''") == CommandResult { exit_code: 1, stdout: "\n\n" }
  })
}

test "what's left out is reported, and the rest is packed" with scenarios {
  with_tool(() => {
    packing = run_command("pack - -o pack", input: "/a /a\n/b /c\n/b /d\n/e /f\n")
    expect packing.exit_code == 1
    expect packing.stdout
      == "line 1: /a is in a loop, and moves to /a\nline 2: /b has 2 destinations: /c, /d (line 3)\n"
    expect run_command("resolve pack /a /b /e").stdout == "\n\n/f\n"
  })
}

test "each path is answered as it arrives" with scenarios {
  with_tool(() => {
    process = start_command("resolve pack")
    process.type_text("/p/1\n")
    expect becomes_true(1s, () => process.stdout() == "/zenith/1\n")
  })
}
