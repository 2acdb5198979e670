// Destinations with a #.
import server/scenarios { CommandResult, run_command }
import ../main { expect_refused, with_tool }

const list_with_fragments = """
  /a /b#top
  /b /c
  /d /e#one
  /e /f#two
  /f /g
  /faq /faq#top
  /ask /faq#more
  /app /#/about
  /#/about /about
  / /home
  /h /i#x
  /i /j
  /j#x /k
  /stay /c#end

  """

test "a # hides neither a chain nor a loop" with scenarios {
  with_tool(() => {
    packing = run_command("pack - -o pack", input: list_with_fragments)
    expect packing.exit_code == 1
    expect packing.stdout.lines() == [
      "line 6: /faq is in a loop, and moves to /faq#top",
      "line 7: /ask leads to a loop, by way of /faq#more",
    ]

    expect run_command("list pack") == CommandResult {
      stdout: """
        /\t/home
        /#/about\t/about
        /a\t/c#top
        /app\t/about
        /b\t/c
        /d\t/g#two
        /e\t/g#two
        /f\t/g
        /h\t/j
        /i\t/j
        /j#x\t/k
        /stay\t/c#end

        """,
    }

    expect run_command("resolve pack", input: "/b#top\n/j\n")
      == CommandResult { exit_code: 1, stdout: "\n\n" }
  })
}

test "a destination that starts with # is refused" with scenarios {
  with_tool(() => {
    expect_refused("/b /a\n/a #todo\n", "line 2: a destination needs a page before its #")
  })
}
