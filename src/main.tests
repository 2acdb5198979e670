// These tests run the real main on a simulated machine.
import codec
import server/scenarios {
  CommandResult, becomes_true, check_all_or_nothing, check_concurrent, read_file, read_file_bytes,
  run_command, start_command, write_file,
}

pub const list = "/p/1 /acme/1\n/p/2 /acme/2\n/acme/1 /zenith/1\n"

// Runs a test's commands on a machine that has `list`, and its pack in the file "pack".
pub fn with_tool(scene: fn()) {
  scenarios.run(main, autostart: false, files: [("list", list), ("other", "/p/1 /other\n")], () => {
    expect run_command("pack list -o pack").exit_code == 0
    scene()
  })
}

pub fn failure(message: Str) -> CommandResult {
  CommandResult { exit_code: 2, stderr: "forwarder: {message}\n" }
}

pub const no_moves = "the list has no moves"

pub fn no_line_end(line: Int) -> Text {
  "line {line}: there's no line end, so the list may be cut short. "
    + "If it's whole, add a newline at its end"
}

// Tries the list as a file and as standard input, with an old pack and without one.
pub fn expect_refused(input: [u8], message: Str) {
  before = read_file_bytes("pack")
  write_file("refused", input)
  for out in ["pack", "new"] {
    expect run_command("pack refused -o {out}") == failure(message)
    expect run_command("pack - -o {out}", input: input) == failure(message)
  }

  expect read_file_bytes("pack") == before and read_file_bytes("new") is none
}

test "packs a list, and resolves paths from the pack" with scenarios {
  with_tool(() => {
    summary = """
      moves:    3 (1 shortened from chains)
      left out: 0
      rewrites: 2
      states:   11
      bytes:    54 (the list has 44)

      """
    expect run_command("pack - -o piped", input: list) == CommandResult { stderr: summary }
    expect read_file_bytes("piped") == read_file_bytes("pack")
    expect run_command("resolve pack /p/1 /p/2") == CommandResult { stdout: "/zenith/1\n/acme/2\n" }
    expect run_command("resolve pack", input: "/p/3\r\n/acme/1\r\n\n")
      == CommandResult { exit_code: 1, stdout: "\n/zenith/1\n\n" }
  })
}

test "lists a pack's moves and its rewrites" with scenarios {
  with_tool(() => {
    expect run_command("list pack")
      == CommandResult { stdout: "/acme/1\t/zenith/1\n/p/1\t/zenith/1\n/p/2\t/acme/2\n" }
    expect run_command("rewrites pack")
      == CommandResult { stdout: "2\t/zenith/\{-1}\n1\t/acme/\{-1}\n" }
  })
}

const braced_list = "/a/x\t/lit/\{-1}\n/b/y\t/lit/y\n/c/Big_Acme_Saw.html\t/d/big-zenith-saw\n"
  + "/forum/7-rope\t/t/7\n"

// What the program from before version 2 made of that list.
const old_pack =
  "4f4c460136dbf666040b00122f6c69742f7b2d317d09000a2f6c69742f03011300222f642f6269672d7a656e69"
    + "74682d7361770600082f742f372f046162636609111c006f72756d2f372d726f706510032f4269675f41636d65"
    + "5f5361772e68746d6c10022f7910012f781000"

test "an old pack reads as it did, and may be replaced" with scenarios {
  with_tool(() => {
    write_file("old", codec.from_hex(old_pack) else panic("it's in hex"))
    expect run_command("list old") == CommandResult { stdout: braced_list }
    expect run_command("resolve old /a/x /forum/7-rope /b/z").stdout == "/lit/\{-1}\n/t/7\n\n"
    expect run_command("rewrites old").stdout.lines()
      == ["1\t/lit/\{-1}", "1\t/lit/\{-1}", "1\t/d/big-zenith-saw", "1\t/t/7"]
    expect run_command("odd --unjudged old") == CommandResult { stdout: braced_list }

    expect run_command("pack list -o old").exit_code == 0
    expect read_file_bytes("old") == read_file_bytes("pack")
  })
}

test "a new pack's fixed text doesn't look like a segment, and it may be replaced" with scenarios {
  with_tool(() => {
    expect run_command("pack - -o new", input: braced_list).exit_code == 0
    expect run_command("list new") == CommandResult { stdout: braced_list }
    expect run_command("rewrites new").stdout.starts_with("1\t/lit/\{\{-1}\n1\t/lit/\{-1}\n")

    expect run_command("pack list -o new").exit_code == 0
    expect read_file_bytes("new") == read_file_bytes("pack")
  })
}

test "reports a move that breaks the pattern, and still follows it" with scenarios {
  with_tool(() => {
    _ = run_command("pack - -o pack", input: "/p/1 /q/1\n/p/2 /q/2\n/p/3 /g/3\n/p/4 /q/4\n")
    expect run_command("odd pack") == CommandResult { stdout: "/p/3\t/g/3\texpected /q/3\n" }
    expect run_command("odd --unjudged pack") == CommandResult {}
    expect run_command("resolve pack /p/3").stdout == "/g/3\n"
  })
}

const reshaped_list = """
  /forum/7-rope /t/7
  /forum/123-big-anvil /t/123
  /forum/4410-top-10-cafés /t/4410
  /forum/86-very-long-rocket-skates /t/86
  /forum/55-giant-magnet /t/56
  /kb/7-rope.html /help/rope
  /kb/123-big-anvil.html /help/big-anvil
  /kb/4410-top-10-cafés.html /help/top-10-cafés
  /kb/86-very-long-rocket-skates.html /help/very-long-rocket-skates
  /kb/55-giant-magnet.html /help/giant-magent
  /store/rope-p-7.html /p/7/rope
  /store/big-anvil-p-123.html /p/123/big-anvil
  /store/top-10-cafés-p-4410.html /p/4410/top-10-cafés
  /store/very-long-rocket-skates-p-86.html /p/86/very-long-rocket-skates
  /store/giant-magnet-p-55.html /p/giant-magnet/55
  /art/7/rope /a/rope-7
  /art/123/big-anvil /a/big-anvil-123
  /art/4410/top-10-cafés /a/top-10-cafés-4410
  /art/86/very-long-rocket-skates /a/very-long-rocket-skates-86
  /art/55/giant-magnet /a/giant-magnet
  /files/Rope.pdf /assets/rope.pdf
  /files/Big%20Anvil.pdf /assets/big-anvil.pdf
  /files/Tiny%20Café%20Table.pdf /assets/tiny-café-table.pdf
  /files/Very%20Long%20Rocket%20Skates.pdf /assets/very-long-rocket-skates.pdf
  /files/Giant%20Magnet.pdf /asets/giant-magnet.pdf
  /Pages/Rope.aspx /pages/rope
  /Pages/BigAnvil.aspx /pages/big-anvil
  /Pages/IronBirdSeed.aspx /pages/iron-bird-seed
  /Pages/VeryLongRocketSkates.aspx /pages/very-long-rocket-skates
  /Pages/GiantMagnet.aspx /pages/giantmagnet
  /forum/123-anvil /forum/123-big-anvil

  """

test "names that are cut up or joined are learned, and their mistakes found" with scenarios {
  with_tool(() => {
    packing = run_command("pack - -o pack", input: reshaped_list)
    expect packing.exit_code == 0 and packing.stdout == ""
    expect packing.stderr.lines().has("rewrites: 12")
    expect run_command("odd pack") == CommandResult {
      stdout: """
        /Pages/GiantMagnet.aspx\t/pages/giantmagnet\texpected /pages/giant-magnet
        /art/55/giant-magnet\t/a/giant-magnet\texpected /a/giant-magnet-55
        /files/Giant%20Magnet.pdf\t/asets/giant-magnet.pdf\texpected /assets/giant-magnet.pdf
        /forum/55-giant-magnet\t/t/56\texpected /t/55
        /kb/55-giant-magnet.html\t/help/giant-magent\texpected /help/giant-magnet
        /store/giant-magnet-p-55.html\t/p/giant-magnet/55\texpected /p/55/giant-magnet

        """,
    }

    paths = "/forum/123-anvil /forum/124-big-anvil /kb/4410-top-10-cafés.html "
      + "/store/giant-magnet-p-55.html /Pages/BigRope.aspx /files/Big%20Anvil.pdf"
    expect run_command("resolve pack {paths}") == CommandResult {
      exit_code: 1,
      stdout: "/t/123\n\n/help/top-10-cafés\n/p/giant-magnet/55\n\n/assets/big-anvil.pdf\n",
    }
  })
}

test "a renamed word is learned though every title starts with it" with scenarios {
  var input = ""
  for kind in "Big Tiny Iron Red Giant Fast Old New Long Soft".words() {
    for thing in "Anvil Rope Saw Magnet Rocket Skates Glue Bomb Kite Seed".words() {
      new_name = "zenith-{kind}-{thing}".lower_ascii().replace("big-saw", "big-sw")
      input.add("/Pages/Acme{kind}{thing}.aspx /pages/{new_name}\n")
    }
  }

  with_tool(() => {
    expect run_command("pack - -o pack", input: input).stderr.lines().has("rewrites: 2")
    expect run_command("odd pack") == CommandResult {
      stdout: "/Pages/AcmeBigSaw.aspx\t/pages/zenith-big-sw\texpected /pages/zenith-big-saw\n",
    }
  })
}

test "a renamed word is learned though every title has it somewhere" with scenarios {
  input = """
    /kb/1-acme-saw.html /help/zenith-saw
    /kb/2-acme-rope.html /help/zenith-rope
    /kb/3-acme-glue.html /help/zenith-glue
    /kb/4-ask-acme.html /help/ask-zenith
    /kb/5-about-acme.html /help/about-zenith
    /kb/6-why-acme.html /help/why-zenith
    /kb/7-big-acme-anvil.html /help/big-zenith-anvil
    /kb/8-new-acme-kite.html /help/new-zenith-kite

    """
  with_tool(() => {
    expect run_command("pack - -o pack", input: input).stderr.lines().has("rewrites: 1")
    expect run_command("odd pack") == CommandResult {}
  })
}

test "odd doesn't want the old name replaced inside another word" with scenarios {
  input = """
    /tips/1-ace-saw.html /advice/zenith-saw
    /tips/2-big-ace-rope.html /advice/big-zenith-rope
    /tips/3-why-ace.html /advice/why-zenith
    /tips/4-rope.html /advice/rope
    /tips/5-big-anvil.html /advice/big-anvil
    /tips/6-iron-kite.html /advice/iron-kite
    /tips/7-ace-fireplace.html /advice/zenith-fireplace
    /tips/8-ace-glue.html /advice/ace-glue
    /tips/9-red-kite.html /advice/red-kite
    /tips/10-old-saw.html /advice/old-saw
    /tips/11-ask-ace.html /advice/ask-zenith

    """
  with_tool(() => {
    expect run_command("pack - -o pack", input: input).exit_code == 0
    expect run_command("odd pack") == CommandResult {
      stdout: "/tips/8-ace-glue.html\t/advice/ace-glue\texpected /advice/zenith-glue\n",
    }
  })
}

test "moves with no pattern are counted, and listed apart from the odd ones" with scenarios {
  (size, shown) = each((50, "50"), (1000, "1,000"))
  stories = List.filled_by(size, n => "/node/{n}\t/story/{n * 7919 + 100}\n")
  shop = List.filled_by(size + 10, n => "/shop/{n} /item/{n}\n")
  strays = "/shop/magnet /itme/magnet\n/team/ann /people/founder\n/team/bob /people/chair\n"
  with_tool(() => {
    _ = run_command("pack - -o pack", input: (stories + shop).join("") + strays)
    expect run_command("odd pack") == CommandResult {
      stdout: "/shop/magnet\t/itme/magnet\texpected /item/magnet\n"
        + "/team/ann\t/people/founder\n/team/bob\t/people/chair\n",
      stderr: "unjudged: {shown} (odd --unjudged lists them)\n",
    }

    expect run_command("odd --unjudged pack") == CommandResult { stdout: stories.sorted().join("") }
    expect run_command("resolve pack /node/1").stdout == "/story/8019\n"
  })
}

test "a list that's too short to have a pattern is all unjudged" with scenarios {
  with_tool(() => {
    _ = run_command("pack - -o pack", input: "/jobs /careers\n/about /company\n")
    expect run_command("odd pack")
      == CommandResult { stderr: "unjudged: 2 (odd --unjudged lists them)\n" }
    expect run_command("odd --unjudged pack")
      == CommandResult { stdout: "/about\t/company\n/jobs\t/careers\n" }
  })
}

const list_with_fragments = """
  /a /b#top
  /b /c
  /d /e#one
  /e /f#two
  /f /g
  /faq /faq#top
  /ask /faq#more
  /app /#/about
  /#/about /about
  / /home
  /h /i#x
  /i /j
  /j#x /k
  /stay /c#end

  """

test "a # hides neither a chain nor a loop" with scenarios {
  with_tool(() => {
    packing = run_command("pack - -o pack", input: list_with_fragments)
    expect packing.exit_code == 1
    expect packing.stdout.lines() == [
      "line 6: /faq is in a loop, and moves to /faq#top",
      "line 7: /ask leads to a loop, by way of /faq#more",
    ]

    expect run_command("list pack") == CommandResult {
      stdout: """
        /\t/home
        /#/about\t/about
        /a\t/c#top
        /app\t/about
        /b\t/c
        /d\t/g#two
        /e\t/g#two
        /f\t/g
        /h\t/j
        /i\t/j
        /j#x\t/k
        /stay\t/c#end

        """,
    }

    expect run_command("resolve pack", input: "/b#top\n/j\n")
      == CommandResult { exit_code: 1, stdout: "\n\n" }
  })
}

test "a destination that starts with # is refused" with scenarios {
  with_tool(() => {
    expect_refused("/b /a\n/a #todo\n", "line 2: a destination needs a page before its #")
  })
}

const unslashed_list = """
  /anvil /shop/anvil
  /old-anvil /anvil
  /find /search?q=a.b/c
  /manual /guide#top?x
  /home /
  /page2 /?page=2
  /team/ /people/
  /pdf /assets/guide.pdf?v=2
  /docs /v1.2/docs
  /partner https://partner.example/shop
  /cdn //cdn.example/logo
  /rel next/page

  """

test "--slash adds a slash to the destinations that want one, and to no old path" with scenarios {
  with_tool(() => {
    packing = run_command("pack --slash - -o pack", input: unslashed_list)
    expect packing.exit_code == 0 and packing.stdout == ""
    expect packing.stderr.starts_with("moves:    12 (1 shortened from chains)\n")
    expect run_command("list pack") == CommandResult {
      stdout: """
        /anvil\t/shop/anvil/
        /cdn\t//cdn.example/logo
        /docs\t/v1.2/docs/
        /find\t/search/?q=a.b/c
        /home\t/
        /manual\t/guide/#top?x
        /old-anvil\t/shop/anvil/
        /page2\t/?page=2
        /partner\thttps://partner.example/shop
        /pdf\t/assets/guide.pdf?v=2
        /rel\tnext/page
        /team/\t/people/

        """,
    }

    expect run_command("resolve pack /old-anvil /anvil/ /team/ /team /shop/anvil")
      == CommandResult { exit_code: 1, stdout: "/shop/anvil/\n\n/people/\n\n\n" }

    expect run_command("pack - -o pack", input: unslashed_list).exit_code == 0
    expect run_command("resolve pack /old-anvil /find /docs")
      == CommandResult { stdout: "/shop/anvil\n/search?q=a.b/c\n/v1.2/docs\n" }
  })
}

test "pack's help describes --slash" with scenarios {
  with_tool(() => {
    help = run_command("pack --help").stdout
    expect help.contains("--slash") and help.contains("end each destination with a slash")
  })
}

test "slashes are learned and judged, but the report quotes the list" with scenarios {
  input = "/shop/rope /item/rope\n/shop/saw /item/saw\n/shop/skates /item/skates\n"
    + "/shop/anvil /item/anvil\n/shop/magnet /itme/magnet\n/jobs /careers\n/jobs /company\n"
  with_tool(() => {
    packing = run_command("pack - -o pack --slash", input: input)
    expect packing.exit_code == 1
    expect packing.stdout == "line 6: /jobs has 2 destinations: /careers, /company (line 7)\n"
    expect run_command("odd pack")
      == CommandResult { stdout: "/shop/magnet\t/itme/magnet/\texpected /item/magnet/\n" }
    expect run_command("rewrites pack")
      == CommandResult { stdout: "4\t/item/\{-1}/\n1\t/itme/\{-1}/\n" }
  })
}

const shop_list = """
  /faq/ /faq#top
  /a /b#top
  /b/ /c
  /d /e#top
  /e /f
  /shop/rope /item/rope
  /shop/saw /item/saw
  /shop/anvil /item/anvil
  /shop/skates /item/skates
  /shop/glue /item/glue
  /shop/bomb /item/bomb
  /shop/kite /item/kite
  /shop/seed /item/seed
  /shop/toys/rocket /item/toys/rocket
  /shop/toys/cannon /item/toys/cannon
  /shop/tools/hammer /item/tools/hammer
  /shop/tools/spring /item/tools/spring
  /shop/guide.pdf /item/guide.pdf
  /shop/sale/ /item/sale/
  /shop/all?page=2 /item/all?page=2
  /shop/magnet /itme/magnet
  /shop/manual.pdf /iten/manual.pdf

  """

test "odd allows for where --slash puts a slash, and where it doesn't" with scenarios {
  with_tool(() => {
    expect run_command("pack --slash - -o pack", input: shop_list).exit_code == 0
    expect run_command("resolve pack", input: "/shop/guide.pdf\n/shop/all?page=2\n")
      == CommandResult { stdout: "/item/guide.pdf\n/item/all/?page=2\n" }
    expect run_command("odd pack") == CommandResult {
      stdout: """
        /a\t/b#top
        /b/\t/c/
        /d\t/f/#top
        /e\t/f/
        /faq/\t/faq#top
        /shop/magnet\t/itme/magnet/\texpected /item/magnet/
        /shop/manual.pdf\t/iten/manual.pdf\texpected /item/manual.pdf

        """,
    }
  })
}

test "after --slash, a page in a folder of files isn't odd" with scenarios {
  input = ["a.pdf", "b.pdf", "c.pdf", "d.pdf", "index"].map(name => "/docs/{name} /files/{name}\n")
  with_tool(() => {
    _ = run_command("pack --slash - -o pack", input: input.join("") + "/docs/help /flies/help\n")
    expect run_command("odd pack")
      == CommandResult { stdout: "/docs/help\t/flies/help/\texpected /files/help/\n" }
  })
}

test "a page is odd if it lacks its neighbors' slash, or has one that they lack" with scenarios {
  (usual, odd) = each(("/", ""), ("", "/"))
  input = ["ann", "bob", "cy", "di"].map(name => "/team/{name} /people/{name}{usual}\n").join("")
  with_tool(() => {
    _ = run_command("pack - -o pack", input: input + "/team/ed /people/ed{odd}\n")
    expect run_command("odd pack")
      == CommandResult { stdout: "/team/ed\t/people/ed{odd}\texpected /people/ed{usual}\n" }
  })
}

test "a slash never makes a second step or a loop" with scenarios {
  (input, listed) = each(
    ("/a /b\n/b/ /c\n", "/a\t/b\n/b/\t/c/\n"),
    ("/a /b?q\n/b/?q /c\n/d /b?r\n", "/a\t/b?q\n/b/?q\t/c/\n/d\t/b/?r\n"),
    ("/x/ /x\n", "/x/\t/x\n"),
    ("/x /x/\n", "/x\t/x/\n"),
    ("/a/ /b\n/b/ /a\n", "/a/\t/b\n/b/\t/a\n"),
    ("/z/ /z/\n/a /b\n/b/ /c\n/b/ /d\n/y /z\n", "/a\t/b\n/y\t/z\n"),
  )

  with_tool(() => {
    _ = run_command("pack --slash - -o pack", input: input)
    expect run_command("list pack") == CommandResult { stdout: listed }
  })
}

test "a move whose slash is withheld is named, and isn't left out" with scenarios {
  with_tool(() => {
    packing = run_command("pack --slash - -o pack", input: "/x/ /x\n/a /m\n/m /b\n/b/ /c\n")
    expect packing.exit_code == 0 and packing.stdout == ""
    expect packing.stderr.lines()[..5] == [
      "no slash: /a moves to /b, since /b/ is an old path",
      "no slash: /m moves to /b, since /b/ is an old path",
      "no slash: /x/ moves to /x, since /x/ is an old path",
      "moves:    4 (1 shortened from chains)",
      "left out: 0",
    ]
  })
}

test "a slash is withheld if it would make the page an old path" with scenarios {
  input = "/faq/ /faq#top\n/a /b#top\n/b/ /c\n/d /e#top\n/e /f\n"
  with_tool(() => {
    packing = run_command("pack --slash - -o pack", input: input)
    expect packing.exit_code == 0 and packing.stdout == ""
    expect run_command("resolve pack", input: "/faq/\n/a\n/d\n/e#top\n")
      == CommandResult { exit_code: 1, stdout: "/faq#top\n/b#top\n/f/#top\n\n" }
    expect packing.stderr.lines()[..3] == [
      "no slash: /a moves to /b#top, since /b/ is an old path",
      "no slash: /faq/ moves to /faq#top, since /faq/ is an old path",
      "moves:    5 (1 shortened from chains)",
    ]
  })
}

test "a list with no moves is refused" with scenarios {
  input = each("", "\n", "# /a /b\n", "\u{feff}# old new\r\n\r\n  \n")
  with_tool(() => expect_refused(input, no_moves))
}

test "a list that's cut short in a line is refused, whatever that line holds" with scenarios {
  with_tool(() => {
    expect_refused("/a /shop/anvil\n/b /shop/mag", no_line_end(2))
    expect_refused("/x /x\n/a /shop/anvil\n/b /shop/mag", no_line_end(3))
    expect_refused("/a /shop/anvil\n# the sho", no_line_end(2))
    expect_refused("/a /shop/anvil\n\u{feff}", no_line_end(2))
    expect_refused("# no moves either\n ", no_line_end(2))
  })
}

test "a bad line is named, even in a list that's cut short" with scenarios {
  not_two_paths = "expected an old path and a new one, with spaces or tabs between them"
  with_tool(() => {
    expect_refused("/a /b\n/lonely\n/c /d", "line 2: {not_two_paths}")
    expect_refused("/a /b\n/c", "line 2: {not_two_paths}")
    expect_refused("/a /b\r", "line 1: a path can't contain a control character")
  })
}

test "a list whose moves are all left out makes a pack that redirects nothing" with scenarios {
  with_tool(() => {
    packing = run_command("pack - -o pack", input: "/x /x\r\n")
    expect packing.exit_code == 1 and packing.stdout == "line 1: /x is in a loop, and moves to /x\n"
    expect run_command(each("list pack", "rewrites pack", "odd pack")) == CommandResult {}
    expect run_command("resolve pack / ''") == CommandResult { exit_code: 1, stdout: "\n\n" }
  })
}

test "what's left out is reported, and the rest is packed" with scenarios {
  with_tool(() => {
    packing = run_command("pack - -o pack", input: "/a /a\n/b /c\n/b /d\n/e /f\n")
    expect packing.exit_code == 1
    expect packing.stdout
      == "line 1: /a is in a loop, and moves to /a\nline 2: /b has 2 destinations: /c, /d (line 3)\n"
    expect run_command("resolve pack /a /b /e").stdout == "\n\n/f\n"
  })
}

test "a failure changes neither the list nor the pack" with scenarios {
  with_tool(() => {
    before = read_file_bytes("pack")
    expect run_command("pack list -o ./list")
      == failure("--out names a file that isn't a pack, so it won't be replaced")
    expect run_command("pack lost -o pack") == failure("\"lost\": no such file or folder")
    expect run_command("pack - -o pack", input: "/a /b\n/c\n")
      == failure("line 2: expected an old path and a new one, with spaces or tabs between them")
    expect read_file("list") == list and read_file_bytes("pack") == before
  })
}

test "an empty file is replaced, but not one that's too short to be a pack" with scenarios {
  with_tool(() => {
    write_file("empty", "")
    expect run_command("pack list -o empty").exit_code == 0
    expect read_file_bytes("empty") == read_file_bytes("pack")

    write_file("short", "a b")
    expect run_command("pack short -o short")
      == failure("--out names a file that isn't a pack, so it won't be replaced")
    expect read_file("short") == "a b"
  })
}

test "a list that's written to --out while pack reads it isn't replaced" with scenarios {
  with_tool(() => {
    process = start_command("pack - -o copy")
    expect process.wait_for_exit(1s) is none
    write_file("copy", list)
    process.type_text(list)
    process.close_input()
    expect process.wait_for_exit(1s) == 2
    expect read_file("copy") == list
  })
}

test "a device isn't written to, whatever it holds" with scenarios {
  with_tool(() => {
    held: List<u8> = each([], copy list.bytes, read_file_bytes("pack") else panic("no pack"))
    write_file("/dev/disk", held)
    expect run_command("pack list -o /dev/disk")
      == failure("--out names a device or a pipe, and a pack can only be saved in an ordinary file")
    expect read_file_bytes("/dev/disk") == held
  })
}

test "the null device is a dry run" with scenarios {
  input = each(list, "/a /a\n", "", "/a /b")
  with_tool(() => {
    expect run_command("pack - -o /dev/null", input: input)
      == run_command("pack - -o pack", input: input)
  })
}

test "only a whole pack is used" with scenarios {
  with_tool(() => {
    expect run_command("resolve list /p/1") == failure("that file isn't a pack")
    write_file("cut", (read_file_bytes("pack") else panic("no pack"))[..20])
    expect run_command("resolve cut /p/1") == failure("the pack is damaged")
  })
}

test "each path is answered as it arrives" with scenarios {
  with_tool(() => {
    process = start_command("resolve pack")
    process.type_text("/p/1\n")
    expect becomes_true(1s, () => process.stdout() == "/zenith/1\n")
  })
}

test "whatever fails, the pack is the old one or the new one" with scenarios {
  with_tool(() => check_all_or_nothing("pack other -o pack", reads: ["resolve pack /p/1 /p/2"]))
}

table Concurrent | arguments: Str {
  pack_list      | "pack list -o pack"
  pack_other     | "pack other -o pack"
  resolve        | "resolve pack /p/1 /p/2"
}

test "two commands at once act as if one ran after the other" (
  first: Concurrent,
  second: Concurrent,
) with scenarios {
  with_tool(() => check_concurrent(first.arguments, second.arguments))
}
