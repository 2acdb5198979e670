// Which files open as packs, in either format.
import codec
import server/scenarios { CommandResult, read_file_bytes, run_command, write_file }
import ../main { failure, with_tool }

test "only a whole pack is used" with scenarios {
  with_tool(() => {
    expect run_command("resolve list /p/1") == failure("that file isn't a pack")
    write_file("cut", (read_file_bytes("pack") else panic("no pack"))[..20])
    expect run_command("resolve cut /p/1") == failure("the pack is damaged")
  })
}

const braced_list = "/a/x\t/lit/\{-1}\n/b/y\t/lit/y\n/c/Big_Acme_Saw.html\t/d/big-zenith-saw\n"
  + "/forum/7-rope\t/t/7\n"

// That list as it was packed by a program that only knew format 1.
const old_pack =
  "4f4c460136dbf666040b00122f6c69742f7b2d317d09000a2f6c69742f03011300222f642f6269672d7a656e69"
    + "74682d7361770600082f742f372f046162636609111c006f72756d2f372d726f706510032f4269675f41636d65"
    + "5f5361772e68746d6c10022f7910012f781000"

test "an old pack reads as it did, and may be replaced" with scenarios {
  with_tool(() => {
    write_file("old", codec.from_hex(old_pack) else panic("it's in hex"))
    expect run_command("list old") == CommandResult { stdout: braced_list }
    expect run_command("resolve old /a/x /forum/7-rope /b/z").stdout == "/lit/\{-1}\n/t/7\n\n"
    expect run_command("rewrites old").stdout.lines()
      == ["1\t/lit/\{-1}", "1\t/lit/\{-1}", "1\t/d/big-zenith-saw", "1\t/t/7"]
    expect run_command("odd --unjudged old") == CommandResult { stdout: braced_list }

    expect run_command("pack list -o old").exit_code == 0
    expect read_file_bytes("old") == read_file_bytes("pack")
  })
}

test "a new pack's fixed text doesn't look like a segment, and it may be replaced" with scenarios {
  with_tool(() => {
    expect run_command("pack - -o new", input: braced_list).exit_code == 0
    expect run_command("list new") == CommandResult { stdout: braced_list }
    expect run_command("rewrites new").stdout.starts_with("1\t/lit/\{\{-1}\n1\t/lit/\{-1}\n")

    expect run_command("pack list -o new").exit_code == 0
    expect read_file_bytes("new") == read_file_bytes("pack")
  })
}
