// Where `pack --slash` puts a slash, and where it withholds one.
import server/scenarios { CommandResult, run_command }
import ../main { with_tool }

const unslashed_list = """
  /anvil /shop/anvil
  /old-anvil /anvil
  /find /search?q=a.b/c
  /manual /guide#top?x
  /home /
  /page2 /?page=2
  /team/ /people/
  /pdf /assets/guide.pdf?v=2
  /docs /v1.2/docs
  /partner https://partner.example/shop
  /cdn //cdn.example/logo
  /rel next/page

  """

test "--slash adds a slash to the destinations that want one, and to no old path" with scenarios {
  with_tool(() => {
    packing = run_command("pack --slash - -o pack", input: unslashed_list)
    expect packing.exit_code == 0 and packing.stdout == ""
    expect packing.stderr.starts_with("moves:    12 (1 shortened from chains)\n")
    expect run_command("list pack") == CommandResult {
      stdout: """
        /anvil\t/shop/anvil/
        /cdn\t//cdn.example/logo
        /docs\t/v1.2/docs/
        /find\t/search/?q=a.b/c
        /home\t/
        /manual\t/guide/#top?x
        /old-anvil\t/shop/anvil/
        /page2\t/?page=2
        /partner\thttps://partner.example/shop
        /pdf\t/assets/guide.pdf?v=2
        /rel\tnext/page
        /team/\t/people/

        """,
    }

    expect run_command("resolve pack /old-anvil /anvil/ /team/ /team /shop/anvil")
      == CommandResult { exit_code: 1, stdout: "/shop/anvil/\n\n/people/\n\n\n" }

    expect run_command("pack - -o pack", input: unslashed_list).exit_code == 0
    expect run_command("resolve pack /old-anvil /find /docs")
      == CommandResult { stdout: "/shop/anvil\n/search?q=a.b/c\n/v1.2/docs\n" }
  })
}

test "pack's help describes --slash" with scenarios {
  with_tool(() => {
    help = run_command("pack --help").stdout
    expect help.contains("--slash") and help.contains("end each destination with a slash")
  })
}

test "a slash never makes a second step or a loop" with scenarios {
  (input, listed) = each(
    ("/a /b\n/b/ /c\n", "/a\t/b\n/b/\t/c/\n"),
    ("/a /b?q\n/b/?q /c\n/d /b?r\n", "/a\t/b?q\n/b/?q\t/c/\n/d\t/b/?r\n"),
    ("/x/ /x\n", "/x/\t/x\n"),
    ("/x /x/\n", "/x\t/x/\n"),
    ("/a/ /b\n/b/ /a\n", "/a/\t/b\n/b/\t/a\n"),
    ("/z/ /z/\n/a /b\n/b/ /c\n/b/ /d\n/y /z\n", "/a\t/b\n/y\t/z\n"),
  )

  with_tool(() => {
    _ = run_command("pack --slash - -o pack", input: input)
    expect run_command("list pack") == CommandResult { stdout: listed }
  })
}

test "a move whose slash is withheld is named, and isn't left out" with scenarios {
  with_tool(() => {
    packing = run_command("pack --slash - -o pack", input: "/x/ /x\n/a /m\n/m /b\n/b/ /c\n")
    expect packing.exit_code == 0 and packing.stdout == ""
    expect packing.stderr.lines()[..5] == [
      "no slash: /a moves to /b, since /b/ is an old path",
      "no slash: /m moves to /b, since /b/ is an old path",
      "no slash: /x/ moves to /x, since /x/ is an old path",
      "moves:    4 (1 shortened from chains)",
      "left out: 0",
    ]
  })
}

test "a slash is withheld if it would make the page an old path" with scenarios {
  input = "/faq/ /faq#top\n/a /b#top\n/b/ /c\n/d /e#top\n/e /f\n"
  with_tool(() => {
    packing = run_command("pack --slash - -o pack", input: input)
    expect packing.exit_code == 0 and packing.stdout == ""
    expect run_command("resolve pack", input: "/faq/\n/a\n/d\n/e#top\n")
      == CommandResult { exit_code: 1, stdout: "/faq#top\n/b#top\n/f/#top\n\n" }
    expect packing.stderr.lines()[..3] == [
      "no slash: /a moves to /b#top, since /b/ is an old path",
      "no slash: /faq/ moves to /faq#top, since /faq/ is an old path",
      "moves:    5 (1 shortened from chains)",
    ]
  })
}
