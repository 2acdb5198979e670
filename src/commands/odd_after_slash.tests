// How `odd` allows for `pack --slash`.
import server/scenarios { CommandResult, run_command }
import ../main { with_tool }

test "slashes are learned and judged, but the report quotes the list" with scenarios {
  input = "/shop/rope /item/rope\n/shop/saw /item/saw\n/shop/skates /item/skates\n"
    + "/shop/anvil /item/anvil\n/shop/magnet /itme/magnet\n/jobs /careers\n/jobs /company\n"
  with_tool(() => {
    packing = run_command("pack - -o pack --slash", input: input)
    expect packing.exit_code == 1
    expect packing.stdout == "line 6: /jobs has 2 destinations: /careers, /company (line 7)\n"
    expect run_command("odd pack")
      == CommandResult { stdout: "/shop/magnet\t/itme/magnet/\texpected /item/magnet/\n" }
    expect run_command("rewrites pack")
      == CommandResult { stdout: "4\t/item/\{-1}/\n1\t/itme/\{-1}/\n" }
  })
}

const shop_list = """
  /faq/ /faq#top
  /a /b#top
  /b/ /c
  /d /e#top
  /e /f
  /shop/rope /item/rope
  /shop/saw /item/saw
  /shop/anvil /item/anvil
  /shop/skates /item/skates
  /shop/glue /item/glue
  /shop/bomb /item/bomb
  /shop/kite /item/kite
  /shop/seed /item/seed
  /shop/toys/rocket /item/toys/rocket
  /shop/toys/cannon /item/toys/cannon
  /shop/tools/hammer /item/tools/hammer
  /shop/tools/spring /item/tools/spring
  /shop/guide.pdf /item/guide.pdf
  /shop/sale/ /item/sale/
  /shop/all?page=2 /item/all?page=2
  /shop/magnet /itme/magnet
  /shop/manual.pdf /iten/manual.pdf

  """

test "odd allows for where --slash puts a slash, and where it doesn't" with scenarios {
  with_tool(() => {
    expect run_command("pack --slash - -o pack", input: shop_list).exit_code == 0
    expect run_command("resolve pack", input: "/shop/guide.pdf\n/shop/all?page=2\n")
      == CommandResult { stdout: "/item/guide.pdf\n/item/all/?page=2\n" }
    expect run_command("odd pack") == CommandResult {
      stdout: """
        /a\t/b#top
        /b/\t/c/
        /d\t/f/#top
        /e\t/f/
        /faq/\t/faq#top
        /shop/magnet\t/itme/magnet/\texpected /item/magnet/
        /shop/manual.pdf\t/iten/manual.pdf\texpected /item/manual.pdf

        """,
    }
  })
}

test "after --slash, a page in a folder of files isn't odd" with scenarios {
  input = ["a.pdf", "b.pdf", "c.pdf", "d.pdf", "index"].map(name => "/docs/{name} /files/{name}\n")
  with_tool(() => {
    _ = run_command("pack --slash - -o pack", input: input.join("") + "/docs/help /flies/help\n")
    expect run_command("odd pack")
      == CommandResult { stdout: "/docs/help\t/flies/help/\texpected /files/help/\n" }
  })
}

test "a page is odd if it lacks its neighbors' slash, or has one that they lack" with scenarios {
  (usual, odd) = each(("/", ""), ("", "/"))
  input = ["ann", "bob", "cy", "di"].map(name => "/team/{name} /people/{name}{usual}\n").join("")
  with_tool(() => {
    _ = run_command("pack - -o pack", input: input + "/team/ed /people/ed{odd}\n")
    expect run_command("odd pack")
      == CommandResult { stdout: "/team/ed\t/people/ed{odd}\texpected /people/ed{usual}\n" }
  })
}
