// What `pack` may replace, and what a failure leaves.
import server/scenarios {
  check_all_or_nothing, check_concurrent, read_file, read_file_bytes, run_command, start_command,
  write_file,
}
import ../main { failure, list, with_tool }

test "a failure changes neither the list nor the pack" with scenarios {
  with_tool(() => {
    before = read_file_bytes("pack")
    expect run_command("pack list -o ./list")
      == failure("--out names a file that isn't a pack, so it won't be replaced")
    expect run_command("pack lost -o pack") == failure("\"lost\": no such file or folder")
    expect run_command("pack - -o pack", input: "/a /b\n/c\n")
      == failure("line 2: expected an old path and a new one, with spaces or tabs between them")
    expect read_file("list") == list and read_file_bytes("pack") == before
  })
}

test "an empty file is replaced, but not one that's too short to be a pack" with scenarios {
  with_tool(() => {
    write_file("empty", "")
    expect run_command("pack list -o empty").exit_code == 0
    expect read_file_bytes("empty") == read_file_bytes("pack")

    write_file("short", "a b")
    expect run_command("pack short -o short")
      == failure("--out names a file that isn't a pack, so it won't be replaced")
    expect read_file("short") == "a b"
  })
}

test "a list that's written to --out while pack reads it isn't replaced" with scenarios {
  with_tool(() => {
    process = start_command("pack - -o copy")
    expect process.wait_for_exit(1s) is none
    write_file("copy", list)
    process.type_text(list)
    process.close_input()
    expect process.wait_for_exit(1s) == 2
    expect read_file("copy") == list
  })
}

test "a device isn't written to, whatever it holds" with scenarios {
  with_tool(() => {
    held: List<u8> = each([], copy list.bytes, read_file_bytes("pack") else panic("no pack"))
    write_file("/dev/disk", held)
    expect run_command("pack list -o /dev/disk")
      == failure("--out names a device or a pipe, and a pack can only be saved in an ordinary file")
    expect read_file_bytes("/dev/disk") == held
  })
}

test "the null device is a dry run" with scenarios {
  input = each(list, "/a /a\n", "", "/a /b")
  with_tool(() => {
    expect run_command("pack - -o /dev/null", input: input)
      == run_command("pack - -o pack", input: input)
  })
}

test "whatever fails, the pack is the old one or the new one" with scenarios {
  with_tool(() => check_all_or_nothing("pack other -o pack", reads: ["resolve pack /p/1 /p/2"]))
}

table Concurrent | arguments: Str {
  pack_list      | "pack list -o pack"
  pack_other     | "pack other -o pack"
  resolve        | "resolve pack /p/1 /p/2"
}

test "two commands at once act as if one ran after the other" (
  first: Concurrent,
  second: Concurrent,
) with scenarios {
  with_tool(() => check_concurrent(first.arguments, second.arguments))
}
