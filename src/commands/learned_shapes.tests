// What `pack` learns of cut names and renamed words, as its counts and `odd` show.
import server/scenarios { CommandResult, run_command }
import ../main { with_tool }

const reshaped_list = """
  /forum/7-rope /t/7
  /forum/123-big-anvil /t/123
  /forum/4410-top-10-cafés /t/4410
  /forum/86-very-long-rocket-skates /t/86
  /forum/55-giant-magnet /t/56
  /kb/7-rope.html /help/rope
  /kb/123-big-anvil.html /help/big-anvil
  /kb/4410-top-10-cafés.html /help/top-10-cafés
  /kb/86-very-long-rocket-skates.html /help/very-long-rocket-skates
  /kb/55-giant-magnet.html /help/giant-magent
  /store/rope-p-7.html /p/7/rope
  /store/big-anvil-p-123.html /p/123/big-anvil
  /store/top-10-cafés-p-4410.html /p/4410/top-10-cafés
  /store/very-long-rocket-skates-p-86.html /p/86/very-long-rocket-skates
  /store/giant-magnet-p-55.html /p/giant-magnet/55
  /art/7/rope /a/rope-7
  /art/123/big-anvil /a/big-anvil-123
  /art/4410/top-10-cafés /a/top-10-cafés-4410
  /art/86/very-long-rocket-skates /a/very-long-rocket-skates-86
  /art/55/giant-magnet /a/giant-magnet
  /files/Rope.pdf /assets/rope.pdf
  /files/Big%20Anvil.pdf /assets/big-anvil.pdf
  /files/Tiny%20Café%20Table.pdf /assets/tiny-café-table.pdf
  /files/Very%20Long%20Rocket%20Skates.pdf /assets/very-long-rocket-skates.pdf
  /files/Giant%20Magnet.pdf /asets/giant-magnet.pdf
  /Pages/Rope.aspx /pages/rope
  /Pages/BigAnvil.aspx /pages/big-anvil
  /Pages/IronBirdSeed.aspx /pages/iron-bird-seed
  /Pages/VeryLongRocketSkates.aspx /pages/very-long-rocket-skates
  /Pages/GiantMagnet.aspx /pages/giantmagnet
  /forum/123-anvil /forum/123-big-anvil

  """

test "names that are cut up or joined are learned, and their mistakes found" with scenarios {
  with_tool(() => {
    packing = run_command("pack - -o pack", input: reshaped_list)
    expect packing.exit_code == 0 and packing.stdout == ""
    expect packing.stderr.lines().has("rewrites: 12")
    expect run_command("odd pack") == CommandResult {
      stdout: """
        /Pages/GiantMagnet.aspx\t/pages/giantmagnet\texpected /pages/giant-magnet
        /art/55/giant-magnet\t/a/giant-magnet\texpected /a/giant-magnet-55
        /files/Giant%20Magnet.pdf\t/asets/giant-magnet.pdf\texpected /assets/giant-magnet.pdf
        /forum/55-giant-magnet\t/t/56\texpected /t/55
        /kb/55-giant-magnet.html\t/help/giant-magent\texpected /help/giant-magnet
        /store/giant-magnet-p-55.html\t/p/giant-magnet/55\texpected /p/55/giant-magnet

        """,
    }

    paths = "/forum/123-anvil /forum/124-big-anvil /kb/4410-top-10-cafés.html "
      + "/store/giant-magnet-p-55.html /Pages/BigRope.aspx /files/Big%20Anvil.pdf"
    expect run_command("resolve pack {paths}") == CommandResult {
      exit_code: 1,
      stdout: "/t/123\n\n/help/top-10-cafés\n/p/giant-magnet/55\n\n/assets/big-anvil.pdf\n",
    }
  })
}

test "a renamed word is learned though every title starts with it" with scenarios {
  var input = ""
  for kind in "Big Tiny Iron Red Giant Fast Old New Long Soft".words() {
    for thing in "Anvil Rope Saw Magnet Rocket Skates Glue Bomb Kite Seed".words() {
      new_name = "zenith-{kind}-{thing}".lower_ascii().replace("big-saw", "big-sw")
      input.add("/Pages/Acme{kind}{thing}.aspx /pages/{new_name}\n")
    }
  }

  with_tool(() => {
    expect run_command("pack - -o pack", input: input).stderr.lines().has("rewrites: 2")
    expect run_command("odd pack") == CommandResult {
      stdout: "/Pages/AcmeBigSaw.aspx\t/pages/zenith-big-sw\texpected /pages/zenith-big-saw\n",
    }
  })
}

test "a renamed word is learned though every title has it somewhere" with scenarios {
  input = """
    /kb/1-acme-saw.html /help/zenith-saw
    /kb/2-acme-rope.html /help/zenith-rope
    /kb/3-acme-glue.html /help/zenith-glue
    /kb/4-ask-acme.html /help/ask-zenith
    /kb/5-about-acme.html /help/about-zenith
    /kb/6-why-acme.html /help/why-zenith
    /kb/7-big-acme-anvil.html /help/big-zenith-anvil
    /kb/8-new-acme-kite.html /help/new-zenith-kite

    """
  with_tool(() => {
    expect run_command("pack - -o pack", input: input).stderr.lines().has("rewrites: 1")
    expect run_command("odd pack") == CommandResult {}
  })
}

const mixed_list = """
  /store/rope-p-7.html /p/7/rope
  /store/big-anvil-p-123.html /p/123/big-anvil
  /store/top-10-kites-p-4410.html /p/4410/top-10-kites
  /store/rocket-skates-p-86.html /p/86/rocket-skates
  /store/giant-magnet-p-55.html /p/55/giant-magnet
  /store/glue-p-9.html /p/9/glue
  /store/iron-bird-seed-p-301.html /p/301/iron-bird-seed
  /docs/a.pdf /dl/a.pdf
  /docs/b.pdf /dl/b.pdf
  /docs/c.pdf /dl/c.pdf
  /docs/d.pdf /dl/d.pdf
  /docs/e.pdf /dl/e.pdf
  /docs/four /dl/four
  /docs/one /dl/one/
  /docs/two /dl/two/
  /docs/three /dl/three/
  /Pages/AcmeBigSaw.aspx /pages/zenith-big-saw
  /Pages/AboutAcme.aspx /pages/about-zenith
  /Pages/WhyAcmeRope.aspx /pages/why-zenith-rope
  /Pages/AskAcme.aspx /pages/ask-zenith
  /Pages/AcmeRedKite.aspx /pages/zenith-red-kite
  /files/Big%20Anvil.pdf /assets/big-anvil.pdf
  /files/Tiny%20Kite.pdf /assets/tiny-kite.pdf
  /files/Iron%20Bird%20Seed.pdf /assets/iron-bird-seed.pdf
  /files/Old%20Rope.pdf /assets/old-rope.pdf
  /lit /x/\{1}

  """

test "each folder of a mixed site gets its own kind of rewrite" with scenarios {
  with_tool(() => {
    packing = run_command("pack - -o pack", input: mixed_list)
    expect packing.exit_code == 0
      and packing.stdout == ""
      and packing.stderr.contains("rewrites: 6")
    expect run_command("rewrites pack").stdout.lines() == [
      "7\t" + `/p/{id}/{title} where {-1} is {title}-p-{id}.html`,
      "6\t" + `/dl/{-1}`,
      "5\t"
        + `/pages/{title} split at capitals by "-" in lower case with "acme" as "zenith" where {-1} is {title}.aspx`,
      "4\t" + `/assets/{title} in lower case with "%20" as "-" where {-1} is {title}`,
      "3\t" + `/dl/{-1}/`,
      "1\t" + `/x/{{1}`,
    ]

    expect run_command("odd pack")
      == CommandResult { stdout: "/docs/four\t/dl/four\texpected /dl/four/\n/lit\t/x/\{1}\n" }
  })
}
