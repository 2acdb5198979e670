// Runs the commands on made-up lists, and compares all that they print with plain_model.tests.
import random
import server/scenarios { CommandResult, read_file_bytes, run_command }
import ../helpers { one_of }
import ../main { expect_refused, no_line_end, no_moves, with_tool }
import ../plain_model { Line }

// Writes the moves out in the various ways that NOTES.md allows.
fn written_out(listed: [(Text, Text)], edit rng: random.Rng) -> (Text, List<Line>) {
  var text: Text = one_of(["", "\u{feff}"], edit rng), lines = List<Line>(), number = 0
  for (path, destination) in listed {
    if rng.chance(0.1) {
      text.add(one_of(["\n", " \t\r\n", "#{path} /commented-out\n", " # a note\n"], edit rng))
      number += 1
    }

    text.add(one_of([" ", "\t"], edit rng).repeat(rng.below(2)))
    text.add("{path}{one_of([" ", "\t", " \t "], edit rng)}{destination}")
    text.add(one_of(["\n", "\r\n", " \n"], edit rng))
    number += 1
    lines.push(Line { number, path, destination })
  }

  (text, lines)
}

const folders: List<Text> = [
  "/", "/acme/", "/acme/Tools/", "/zenith/", "/p?id=", "/p?a=1&b=", "https://é.example/", "//", "x",
]

const name_parts: List<Text> = [
  "acme", "Acme", "Saw", "7", "70", "é", "_", "-", "/", "%2F", "#", ".html",
]

// Whole folders move and are respelled, often into each other. Then some stray moves add chains,
// loops, repeats and second destinations.
fn made_up_moves(edit rng: random.Rng) -> List<(Text, Text)> {
  names = List.filled_by(rng.between(1, 40), _ => {
    List.filled_by(rng.below(5), _ => one_of(name_parts, edit rng)).join("")
  })

  var listed = List<(Text, Text)>()
  for _ in 0..rng.between(1, 5) {
    (from, to, respelling) = (one_of(folders, edit rng), one_of(folders, edit rng), rng.below(4))
    for name in names {
      new_name: Text = match respelling {
        0 => name
        1 => name.replace("acme", "zenith")
        2 => name.replace("_", "-").replace(".html", "").lower_ascii()
        else => "page-{name}.php"
      }

      if rng.chance(0.7) { listed.push(("{from}{name}", "{to}{new_name}")) }
    }
  }

  named = listed.map(move => move.0) + listed.map(move => move.1)
  for _ in 0..listed.size / 4 {
    (path, destination) = listed[rng.below(listed.size)]
    listed.push(match rng.below(4) {
      0 => (path, destination)
      1 => (destination, path)
      else => (one_of(named, edit rng), one_of(named, edit rng))
    })
  }

  rng.shuffle(edit listed)
  listed
}

// Each path that the moves name, and others that nearly are one, or that begin as one does and end
// as another does. Those are what an automaton that shared too much would accept.
fn queries_near(listed: [(Text, Text)], edit rng: random.Rng) -> List<Text> {
  var queries: List<Text> = ["/"]
  for (path, destination) in listed {
    other = listed[rng.below(listed.size)].0
    queries.append([
      path,
      destination,
      "{path}/",
      path.lower_ascii(),
      "{path.first_bytes(path.size - 1)}",
      "{path.cut_last('/').0}/{other.cut_last('/').1 else ""}",
      "{path.first_bytes(rng.below(path.size))}{other.last_bytes(rng.below(other.size))}",
    ])
  }

  queries
}

// Compares the report, the counts, `list` and `resolve` with the model, byte for byte.
fn expect_as_modeled(listed: [(Text, Text)], edit rng: random.Rng, also_asked: [Text] = []) {
  (input, lines) = written_out(listed, edit rng)
  var report = "", kept = List<Text>(), chain_count = 0
  for path in Set.of(lines.map(line => line.path)) {
    match plain_model.follow(lines, path) {
      :arrives(destination, hops) => {
        kept.push("{path}\t{destination}\n")
        chain_count += Int(hops > 1)
      }
      :reported(line) => report.add("{line}\n")
      :not_listed => panic("the model lost a path")
    }
  }

  queries = queries_near(listed, edit rng) + also_asked
  answers = queries.map(query => {
    if plain_model.follow(lines, query) is :arrives(destination, _) {
      "{destination}\n"
    } else {
      "\n"
    }
  })

  with_tool(() => {
    if input == "\u{feff}" { return expect_refused(input, no_line_end(1)) }
    if listed.is_empty() { return expect_refused(input, no_moves) }
    packed = run_command("pack - -o pack", input: input)
    expect packed.stdout == report
    expect packed.exit_code == if report.is_empty() { 0 } else { 1 }
    expect packed.stderr.lines()[0] == "moves:    {kept.size} ({chain_count} shortened from chains)"
    expect packed.stderr.lines()[1] == "left out: {report.lines().size}"
    expect run_command("list pack") == CommandResult { stdout: kept.sorted().join("") }
    expect run_command("resolve pack", input: queries.join("\n") + "\n") == CommandResult {
      exit_code: if answers.has("\n") { 1 } else { 0 },
      stdout: answers.join(""),
    }
  })
}

// Few enough that chains, loops and conflicts are common, and alike enough to share rewrites.
const pages: List<Text> = [
  "/", "/a", "/a/", "/a/1", "/a/2", "/a/3", "/a/X_1", "/b/1", "/b/2", "/b/3", "/b/x-1", "/b?id=1",
]

type Page = Int where 0 <= it < 12

test "matches the model on a few pages" (lines: List<(Page, Page)>, seed: u64) with scenarios {
  var rng = random.new(seed)
  expect_as_modeled(
    lines.map(((from, to)) => (pages[from], pages[to])),
    edit rng,
    also_asked: pages,
  )
}

test "the order of the lines doesn't change the pack" (lines: List<(Page, Page)>) with scenarios {
  written = lines.map(((from, to)) => "{pages[from]} {pages[to]}\n")
  with_tool(() => {
    _ = run_command("pack - -o forward", input: written.join(""))
    _ = run_command("pack - -o reversed", input: written.reversed().join(""))
    expect read_file_bytes("reversed") == read_file_bytes("forward")
    expect (read_file_bytes("forward") is none) == lines.is_empty()
  })
}

test "matches the model on made-up sites" (seed: u64) with scenarios {
  var rng = random.new(seed)
  expect_as_modeled(made_up_moves(edit rng), edit rng)
}

test "matches the model whatever the paths hold" (
  names: List<Text>,
  links: List<(u8, u8)>,
  seed: u64,
) with scenarios {
  var rng = random.new(seed), paths: List<Text> = ["/"]
  for name in names {
    paths.push("/{name.bytes.filter(byte => byte > ' ' and byte != 0x7f).utf8_lossy()}")
  }

  listed = links.map(((from, to)) => (paths[Int(from) % paths.size], paths[Int(to) % paths.size]))
  expect_as_modeled(listed, edit rng)
}

test "matches the model where paths differ by little but a # part" (seed: u64) with scenarios {
  var rng = random.new(seed), listed = List<(Text, Text)>()
  count = rng.between(2, 12)
  parts: List<Text> = ["", "#", "#x", "#y", "#x#y", "?q#x"]
  for page in 0..count {
    // Most pages move to a later one, so that long chains are commoner than loops.
    for part in ["", one_of(parts, edit rng)].first_items(rng.between(1, 2)) {
      next = if rng.chance(0.9) { page + rng.between(1, 2) } else { rng.below(count) }
      listed.push(("/{page}{part}", "/{next}{one_of(parts, edit rng)}"))
    }
  }

  listed.push(("/{count}{one_of(parts[1..], edit rng)}", "/elsewhere"))
  rng.shuffle(edit listed)
  expect_as_modeled(listed, edit rng)
}

// Packs the moves both ways. Only the destinations may differ, and just as the model says.
fn expect_slashes_as_modeled(listed: [(Text, Text)], edit rng: random.Rng) {
  (input, lines) = written_out(listed, edit rng)
  var kept = "", withheld = List<Text>(), ends = List<Text>()
  for path in Set.of(lines.map(line => line.path)).keys().sorted() {
    :arrives(destination, _) = plain_model.follow(lines, path) else continue
    slash = plain_model.slash(lines, destination)
    end = if slash is :becomes(slashed) { slashed } else { destination }
    kept.add("{path}\t{end}\n")
    ends.push(end)
    if slash is :would_be_old_path(other) {
      withheld.push("no slash: {path} moves to {destination}, since {other} is an old path")
    }
  }

  with_tool(() => {
    plain = run_command("pack - -o plain", input: input)
    slashed = run_command("pack --slash - -o pack", input: input)
    expect slashed.exit_code == plain.exit_code and slashed.stdout == plain.stdout
    expect slashed.stderr.lines().first_items(withheld.size + 2)
      == withheld.map(line => line[..]) + plain.stderr.lines().first_items(2)
    if listed.is_empty() { return }
    expect run_command("list pack") == CommandResult { stdout: kept }

    // Nobody is sent on a second time, even by a browser, which only asks for the page.
    asked = ends.map(end => "{end}\n{end.cut('#').0}\n").join("")
    expect run_command("resolve pack", input: asked).stdout == "\n\n".repeat(ends.size)
  })
}

test "--slash matches the model on made-up sites" (seed: u64) with scenarios {
  var rng = random.new(seed)
  expect_slashes_as_modeled(made_up_moves(edit rng), edit rng)
}

test "--slash matches the model where paths differ by little but a slash" (seed: u64)
    with scenarios {
  var rng = random.new(seed), paths = List<Text>()
  for _ in 0..rng.between(1, 12) {
    address = one_of(["/", "/a", "/b", "/é", "/v1.2", "//a", "a"], edit rng)
      + one_of(["", "", "/c", "/c.pdf"], edit rng)
    rest = one_of(["", "", "?q=a.b", "?q=/", "#top", "#top?q", "?q#top"], edit rng)
    paths.append(["{address}{rest}", "{address}/{rest}", "{address}/{rest.cut('#').0}"])
  }

  listed = List.filled_by(paths.size / 2, _ => (one_of(paths, edit rng), one_of(paths, edit rng)))
  expect_slashes_as_modeled(listed, edit rng)
}

test "wherever a list is cut, its pack has only moves that the whole list gives" (seed: u64)
    with scenarios {
  var rng = random.new(seed)
  listed: List<(Text, Text)> = [("/a", "/shop/anvil"), ("/b", "/café"), ("/c", "/d#top")]
  (input, lines) = written_out(listed, edit rng)
  cut = input.bytes[..rng.below(input.size + 1)]
  whole_lines = lines.filter(line => line.number <= cut.count(byte => byte == '\n'))
  with_tool(() => {
    packing = run_command("pack - -o new", input: cut)
    if whole_lines.is_empty() or cut.last() != '\n' {
      expect packing.exit_code == 2 and packing.stdout == "" and read_file_bytes("new") is none
    } else {
      expect run_command("list new").stdout
        == whole_lines.map(line => "{line.path}\t{line.destination}\n").join("")
    }
  })
}
