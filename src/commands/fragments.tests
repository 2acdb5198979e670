// Destinations with a #.
import server/scenarios { CommandResult, run_command }
import ../main { expect_refused, with_tool }

const list_with_fragments = """
  /a /b#top
  /b /c
  /d /e#one
  /e /f#two
  /f /g
  /faq /faq#top
  /ask /faq#more
  /app /#/about
  /#/about /about
  / /home
  /h /i#x
  /i /j
  /j#x /k
  /stay /c#end

  """

test "a # hides neither a chain nor a loop" with scenarios {
  with_tool(() => {
    packing = run_command("pack - -o pack", input: list_with_fragments)
    expect packing.exit_code == 1
    expect packing.stdout.lines() == [
      "line 6: /faq is in a loop, and moves to /faq#top",
      "line 7: /ask leads to a loop, by way of /faq#more",
    ]

    expect run_command("list pack") == CommandResult {
      stdout: """
        /\t/home
        /#/about\t/about
        /a\t/c#top
        /app\t/about
        /b\t/c
        /d\t/g#two
        /e\t/g#two
        /f\t/g
        /h\t/j
        /i\t/j
        /j#x\t/k
        /stay\t/c#end

        """,
    }

    expect run_command("resolve pack", input: "/b#top\n/j\n")
      == CommandResult { exit_code: 1, stdout: "\n\n" }
  })
}

test "a destination that starts with # is refused" with scenarios {
  with_tool(() => {
    expect_refused("/b /a\n/a #todo\n", "line 2: a destination needs a page before its #")
  })
}

const tangled_list = """
  /jobs /careers
  /jobs /company
  /jobs /careers
  /jobs /about#jobs
  /work /jobs#top
  /a /b#x
  /b /c#y
  /c /d
  /d#y /e
  /f /c#
  /g/ /g/
  /h /g

  """

test "the report is the same with --slash, and a # part is carried as far as it can be"
    with scenarios {
  with_tool(() => {
    packing = run_command("pack - -o pack", input: tangled_list)
    expect packing.exit_code == 1 and packing.stderr.contains("6 (3 shortened from chains)")
    expect packing.stdout.lines() == [
      "line 1: /jobs has 3 destinations: /careers, /company (line 2), /about#jobs (line 4)",
      "line 5: /work leads to a path with several destinations, by way of /jobs#top",
      "line 11: /g/ is in a loop, and moves to /g/",
    ]

    dry_run = run_command("pack --slash - -o /dev/null", input: tangled_list)
    expect dry_run.exit_code == 1 and dry_run.stdout == packing.stdout
    expect dry_run.stderr.contains("no slash: /h moves to /g, since /g/ is an old path")
    expect run_command("resolve pack", input: "/a\r\n/b\r\n\n/f\n/work\n/d#y\n/h")
      == CommandResult { exit_code: 1, stdout: "/d#x\n/d\n\n/d#\n\n/e\n/g\n" }
  })
}
