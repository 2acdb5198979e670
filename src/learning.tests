import random
import ./helpers { capitalized, described, flattened, one_of }
import ./proposals { batch_size }
import ./recent { recent_count }
import ./voting { stretch_size }

// Returns each rewrite that's learned from these lines, after its number of moves.
fn learned_from(lines: [Text]) -> List<Text> {
  list = lines.join("\n")
  learned = learn(flattened(list).moves())
  List.filled_by(learned.rewrites.count(), number => {
    description = described(learned.rewrites.get(number))
    "{learned.choices.count(choice => choice == number)} {description}"
  })
}

test "nothing is learned from no moves" { expect learned_from([]) == [] }

test "pages at any depth share a rewrite" {
  lines =
    List.filled_by(30, n => "/acme{"/sub".repeat(n % 3)}/{n} /zenith{"/sub".repeat(n % 3)}/{n}")
  expect learned_from(lines) == [`30 /zenith/{2..-1}`]
}

test "a swap that few pages need is shared with those that don't need it" {
  lines = List.filled_by(100, n => {
    if n % 20 == 7 { "/p/{n}-acme /shop/{n}-zenith" } else { "/p/{n} /shop/{n}" }
  })

  expect learned_from(lines) == [`100 /shop/{-1} with "acme" as "zenith"`]
}

test "one misspelled destination doesn't become part of the usual rewrite" {
  lines = List.filled_by(100, n => "/p/{n}-saw /shop/{n}-saw") + ["/p/0-axe /shop/0-axxe"]
  expect learned_from(lines) == [`100 /shop/{-1}`, `1 /shop/0-axxe`]
}

test "many pages that move to one share a rewrite" {
  expect learned_from(List.filled_by(50, n => "/p/{n}.html /gone.html")) == ["50 /gone.html"]
}

test "a page that moved twice gets one rewrite for both moves" {
  lines = List.filled_by(10, n => "/Item_{n}.asp /acme/item-{n}\n/acme/item-{n} /zenith/item-{n}")
  expect learned_from(lines) == [`20 /zenith/{-1} in lower case with ".asp" as "", "_" as "-"`]
}

test "a folder keeps its own rewrite, though a larger section's fits most of it" {
  catalog = List.filled_by(300, n => "/catalog/c{n}.html /shop/c{n}")
  products = List.filled_by(200, n => {
    if n % 60 == 7 { "/p/{n}-acme /shop/{n}-zenith" } else { "/p/{n} /shop/{n}" }
  })

  expect learned_from(catalog + products)
    == [`300 /shop/{-1} with ".html" as ""`, `200 /shop/{-1} with "acme" as "zenith"`]
}

test "each section keeps one rewrite, when there are more than a move can try" {
  sections = List.filled_by(3 * recent_count, n => n + 10)
  lines = sections.flat_map(section => List.filled_by(20, n => {
    (before, after) = if n % 5 == 2 { ("-acme", "-zenith") } else { ("", "") }
    "/p{section}/{n}{before} /q{section}/{n}{after}"
  }))

  expect learned_from(lines) == sections.map(n => "20 /q{n}/\{-1} with \"acme\" as \"zenith\"")
}

// Pages in sorted order, of which `count` in a row have the old name.
fn pages_with_name(folder: Str, size: Size, first: Size, count: Size) -> List<Text> {
  List.filled_by(size, n => {
    (before, after) = if first <= n < first + count { ("-acme", "-zenith") } else { ("", "") }
    "/{folder}/{n.zero_pad(6)}{before} /shop/{n.zero_pad(6)}{after}"
  })
}

test "a folder has one rewrite, wherever the pages that need its swap are" (seed: u64) {
  var rng = random.new(seed), lines = List<Text>(), total = 0
  for folder in 0..rng.between(1, 3) {
    (size, count) = (rng.between(20, 1000), rng.between(3, 10))
    lines.append(pages_with_name("p{folder}", size, rng.below(size - count + 1), count))
    total += size

    // Other sections come between the folders.
    for other in 0..rng.below(2 * recent_count) {
      lines.append(List.filled_by(3, n => "/p{folder}x{other}/{n} /other{other}/{n}"))
    }
  }

  expect learned_from(lines)[0] == "{total} /shop/\{-1} with \"acme\" as \"zenith\""
}

test "a folder has one rewrite, however many batches it fills" {
  size = 2 * batch_size + 1
  expect learned_from(pages_with_name("p", size, each(0, batch_size - 1, size - 3), 3))
    == ["{size} /shop/\{-1} with \"acme\" as \"zenith\""]
}

test "a swap that many pages need isn't crowded out by those that few do" {
  misspelled = List.filled_by(3 * 2 * recent_count, n => {
    (page, word) = ((20 * n + 200).zero_pad(6), n / 3)
    "/p/{page}-axe{word} /shop/{page}-axxe{word}"
  })

  expect learned_from(pages_with_name("p", 1100, each(0, 1080), 20) + misspelled)[0]
    == `1100 /shop/{-1} with "acme" as "zenith"`
}

test "a folder keeps its own rewrite, whichever sections are around it" (seed: u64) {
  var rng = random.new(seed), lines = List<Text>(), total = 0
  for folder in 0..rng.between(2, 6) {
    (size, count) = (rng.between(20, 300), rng.between(3, 10))
    if folder == 1 or rng.chance(0.3) {
      lines.append(pages_with_name("p{folder}", size, rng.below(size - count + 1), count))
      total += size
    } else {
      lines.append(List.filled_by(size, n => "/p{folder}/{n}.html /shop/{n}"))
    }
  }

  expect learned_from(lines).has("{total} /shop/\{-1} with \"acme\" as \"zenith\"")
}

const titles: List<Text> = ["rope", "big-anvil", "top-10-cafés", "10", "very-long-rocket-skates"]

// A few titles are used many times over, so that even a proposal that spells one out has votes.
fn titled_pages(size: Size, line: fn(Int, Str) -> Text) -> List<Text> {
  List.filled_by(size, n => line(n * 37 + 5, titles[n % titles.size]))
}

test "a folder that keeps its ids and drops its titles has one rewrite" {
  size = each(3, 5, 50 * stretch_size)
  expect learned_from(titled_pages(size, (id, title) => "/forum/{id}-{title} /t/{id}"))
    == ["{size} " + `/t/{id} where {-1} is {id}-{title}`]
  expect learned_from(titled_pages(size, (id, title) => "/forum/{title}_{id}.php /t/{id}"))
    == ["{size} " + `/t/{id} where {-1} is {title}_{id}.php`]
}

test "a folder that keeps its titles has one rewrite, though some are one word or a number" {
  size = each(5, 50 * stretch_size)
  expect learned_from(titled_pages(size, (id, title) => {
    "/kb/{id}_{title.replace("-", "_")}.html /help/{title}"
  })) == ["{size} " + `/help/{title} with "_" as "-" where {-1} is {id}_{title}.html`]

  expect learned_from(titled_pages(size, (id, title) => "/art/{id}/{title} /a/{title}-{id}"))
    == ["{size} " + `/a/{title}-{-2} where {-1} is {title}`]
}

test "a cut is shared by subfolders at any depth" {
  lines = titled_pages(200, (id, title) => {
    folder = "/s{id % 7}".repeat(id % 3 + 1)
    "/kb{folder}/{id}-{title}.html /help{folder}/{title}"
  })

  expect learned_from(lines) == [`200 /help/{2..-2}/{title} where {-1} is {id}-{title}.html`]
}

test "a cut takes in a renamed word, wherever the titles have it" {
  title = each("Acme", "Acme-Saw", "Big-acme", "big-ACME-saw")
  new_title = title.lower_ascii().replace("acme", "zenith")
  lines = titled_pages(20, (id, other) => "/s/{other}-p-{id}.html /p/{id}/{other}")
    + List.filled_by(3, id => "/s/Big-Axe-p-{id}.html /p/{id}/big-axe")
    + List.filled_by(each(3, 40), id => "/s/{title}-p-{id}.html /p/{id}/{new_title}")
  expect learned_from(lines) == [
    "{lines.size} "
      + `/p/{id}/{title} in lower case with "acme" as "zenith" where {-1} is {title}-p-{id}.html`,
  ]
}

test "a cut isn't learned from two pages, or where a swap does as well" {
  expect learned_from(["/f/1-saw /t/1", "/f/2-big-axe /t/2"]).size == 2
  expect learned_from(List.filled_by(20, n => "/p/item-{n}.html /q/{n}"))
    == [`20 /q/{-1} with "item-" as "", ".html" as ""`]
}

type Shape = id_kept | title_kept | both_kept | joined | spaced | run_together

// The fixed text of a folder's moves.
data Style { old_gap: Text, new_gap: Text, marker: Text, old_ending: Text, new_ending: Text }

const title_words: List<Text> = [
  "big", "anvil", "rope", "rocket", "skates", "top", "10", "2024", "4x4", "cafés", "été", "p",
  "html",
]

// Written from README.md's rule for `split at capitals`, with nothing from the code.
fn split_at_capitals(name: Str, gap: Str) -> Text {
  var split = "", previous: Char = ' '
  for letter in name.chars {
    if letter is 'A'..='Z' and previous is 'a'..='z' { split.add(gap) }
    split.push_char(letter)
    previous = letter
  }

  split
}

// Returns the page's old name and its new one, before any capital is lowered or word renamed.
fn names_of(shape: Shape, style: Style, id: Int, words: [Text]) -> (Text, Text) {
  (title, new_title) = (words.join(style.old_gap), words.join(style.new_gap))
  match shape {
    :id_kept => ("{id}{style.marker}{title}", "{id}")
    :title_kept => ("{id}{style.marker}{title}", new_title)
    :both_kept => ("{title}{style.marker}{id}", "{id}/{new_title}")
    :joined => ("{id}/{title}", "{new_title}{style.marker}{id}")
    :spaced => (words.join("%20"), new_title)
    :run_together => {
      name = words.map(capitalized).join("")
      (name, split_at_capitals(name, style.new_gap))
    }
  }
}

// Where a folder's titles have the old name.
type Place = first | second | last | anywhere | twice

fn put_name(edit words: List<Text>, place: Place, edit rng: random.Rng) {
  match place {
    :first => words.insert(0, "acme")
    :second => words.insert(1, "acme")
    :last => words.push("acme")
    :anywhere => words[rng.below(words.size)] = "acme"
    :twice => for _ in 0..2 { words.insert(rng.below(words.size + 1), "acme") }
  }
}

fn made_up_folder(shape: Shape, edit rng: random.Rng) -> List<Text> {
  style = Style {
    old_gap: one_of(["-", "_"], edit rng),
    new_gap: one_of(["-", "_"], edit rng),
    marker: one_of(["-", "_", "--", "-p-", "_item_"], edit rng),
    old_ending: one_of(["", ".html", ".mp3", "/"], edit rng),
    new_ending: one_of(["", ".html", "/"], edit rng),
  }

  (capital_share, renamed_share) =
    ([0.0, 0.5, 1.0][rng.below(3)], [0.0, 0.2, 0.995, 1.0][rng.below(4)])
  place = Place.all[rng.below(Place.all.size)]
  subfolders: List<Text> = if rng.chance(0.5) { [""] } else { ["/x", "/y", "/x/z", "/y/x/w"] }
  List.filled_by(300, n => {
    var words = List.filled_by(rng.between(1, 4), _ => one_of(title_words, edit rng))
    if rng.chance(renamed_share) { put_name(edit words, place, edit rng) }
    if rng.chance(capital_share) { words = words.map(capitalized) }

    (name, new_name) = names_of(shape, style, n * n + 1, words)
    folder = "{Int(shape)}{one_of(subfolders, edit rng)}"
    final_name = new_name.lower_ascii().replace("acme", "zenith")
    "/old{folder}/{name}{style.old_ending} /new{folder}/{final_name}{style.new_ending}"
  })
}

test "one rewrite explains 99% of each shape's folder, whatever its fixed text" (seed: u64) {
  var rng = random.new(seed), shapes = Shape.all.list()
  rng.shuffle(edit shapes)
  folders = shapes.first_items(rng.between(1, 3)).map(shape => made_up_folder(shape, edit rng))
  list = folders.flatten().join("\n")
  listed = flattened(list).moves()
  learned = learn(listed)
  for shape in shapes.first_items(folders.size) {
    var choices = List<Size>()
    for at, move in listed {
      if move.path.starts_with("/old{Int(shape)}/") { choices.push(learned.choices[at]) }
    }

    expect 100 * (count_uses(choices, learned.rewrites).max() else 0) >= 99 * choices.size
  }
}

test "a cut doesn't look like fixed text, or like a rewrite that has none" {
  lines = titled_pages(5, (id, title) => "/a/{id}-{title} /t/{id}")
    + titled_pages(5, (id, title) => "/b/\{id}{id}-{title} /t/{id}")
    + [`/c /t/{id}`, "/d/7 /t/7"]
  expect learned_from(lines) == [
    `5 /t/{id} where {-1} is {id}-{title}`,
    `5 /t/{id} where {-1} is {{id}{id}-{title}`,
    `1 /t/{{id}`,
    `1 /t/{-1}`,
  ]
}
