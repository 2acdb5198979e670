// What `odd` reports, and what it leaves unjudged.
import server/scenarios { CommandResult, run_command }
import ../main { with_tool }

test "reports a move that breaks the pattern, and still follows it" with scenarios {
  with_tool(() => {
    _ = run_command("pack - -o pack", input: "/p/1 /q/1\n/p/2 /q/2\n/p/3 /g/3\n/p/4 /q/4\n")
    expect run_command("odd pack") == CommandResult { stdout: "/p/3\t/g/3\texpected /q/3\n" }
    expect run_command("odd --unjudged pack") == CommandResult {}
    expect run_command("resolve pack /p/3").stdout == "/g/3\n"
  })
}

test "odd doesn't want the old name replaced inside another word" with scenarios {
  input = """
    /tips/1-ace-saw.html /advice/zenith-saw
    /tips/2-big-ace-rope.html /advice/big-zenith-rope
    /tips/3-why-ace.html /advice/why-zenith
    /tips/4-rope.html /advice/rope
    /tips/5-big-anvil.html /advice/big-anvil
    /tips/6-iron-kite.html /advice/iron-kite
    /tips/7-ace-fireplace.html /advice/zenith-fireplace
    /tips/8-ace-glue.html /advice/ace-glue
    /tips/9-red-kite.html /advice/red-kite
    /tips/10-old-saw.html /advice/old-saw
    /tips/11-ask-ace.html /advice/ask-zenith

    """
  with_tool(() => {
    expect run_command("pack - -o pack", input: input).exit_code == 0
    expect run_command("odd pack") == CommandResult {
      stdout: "/tips/8-ace-glue.html\t/advice/ace-glue\texpected /advice/zenith-glue\n",
    }
  })
}

test "moves with no pattern are counted, and listed apart from the odd ones" with scenarios {
  (size, shown) = each((50, "50"), (1000, "1,000"))
  stories = List.filled_by(size, n => "/node/{n}\t/story/{n * 7919 + 100}\n")
  shop = List.filled_by(size + 10, n => "/shop/{n} /item/{n}\n")
  strays = "/shop/magnet /itme/magnet\n/team/ann /people/founder\n/team/bob /people/chair\n"
  with_tool(() => {
    _ = run_command("pack - -o pack", input: (stories + shop).join("") + strays)
    expect run_command("odd pack") == CommandResult {
      stdout: "/shop/magnet\t/itme/magnet\texpected /item/magnet\n"
        + "/team/ann\t/people/founder\n/team/bob\t/people/chair\n",
      stderr: "unjudged: {shown} (odd --unjudged lists them)\n",
    }

    expect run_command("odd --unjudged pack") == CommandResult { stdout: stories.sorted().join("") }
    expect run_command("resolve pack /node/1").stdout == "/story/8019\n"
  })
}

test "a list that's too short to have a pattern is all unjudged" with scenarios {
  with_tool(() => {
    _ = run_command("pack - -o pack", input: "/jobs /careers\n/about /company\n")
    expect run_command("odd pack")
      == CommandResult { stderr: "unjudged: 2 (odd --unjudged lists them)\n" }
    expect run_command("odd --unjudged pack")
      == CommandResult { stdout: "/about\t/company\n/jobs\t/careers\n" }
  })
}
