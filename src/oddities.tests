import random
import ./builder { Builder }
import ./flatten
import ./moves
import ./packing
import ./rewrites

// Returns the path of each odd move, and where it was expected to go.
fn odd_among(lines: [Text]) -> List<Text> {
  list = lines.join("\n")
  packed = packing.pack_moves(flatten.flatten(moves.parse(list)).moves)
  var found = List<Text>()
  each_odd_move(pack.open(packed.bytes), odd => {
    found.push("{odd.path.utf8_lossy()} {(odd.expected else "?".bytes).utf8_lossy()}")
  })

  found
}

fn section(name: Str, new_name: Str, size: Size) -> List<Text> {
  List.filled_by(size, n => "/{name}/{n} /{new_name}/{n}")
}

test "a misspelled destination is odd, even alone in its folder" {
  expect odd_among(section("p", "shop", 3) + ["/p/9 /shpo/9", "/p/z/1 /shop/2"])
    == ["/p/9 /shop/9", "/p/z/1 /shop/1"]
}

test "a small section with its own pattern isn't odd" {
  expect odd_among(section("p", "shop", 500) + section("p/help", "support", 3)) == []
}

test "a page that follows another section's pattern is odd" {
  lines = section("hats", "headwear", 60) + section("shoes", "footwear", 60)
  expect odd_among(lines + ["/shoes/99 /headwear/99"]) == ["/shoes/99 /footwear/99"]
}

test "a repeated mistake is odd, until it's more than one move in fifty" {
  mistakes: List<Text> = ["/p/a /acme/a", "/p/b /acme/b", "/p/c /acme/c"]
  expect odd_among(section("p", "shop", 150) + mistakes).size == 3
  expect odd_among(section("p", "shop", 149) + mistakes) == []
}

test "something that every folder has one of isn't odd" {
  lines = List.filled_by(10, n => n).flat_map(n => {
    List.filled_by(4, page => "/p/{n}/{page} /shop/{n}/{page}") + ["/p/{n}/manual /manuals/{n}"]
  })

  expect odd_among(lines) == []
}

test "the page that kept the old name is odd, and not those that lost it" {
  renamed = List.filled_by(10, n => "/p/wonka-{n} /shop/zenith-{n}")
  expect odd_among(section("p", "shop", 1000) + renamed + ["/p/wonka-bar /shop/wonka-bar"])
    == ["/p/wonka-bar /shop/zenith-bar"]
}

test "a folder's renamed pages aren't odd because the sections around it share a rewrite" {
  around = List.filled_by(600, n => "/{["a", "z"][n % 2]}/{n}.html /shop/{n}")
  renamed = List.filled_by(3, n => "/p/{n}-acme /shop/{n}-zenith")
  expect odd_among(around + section("p", "shop", 200) + renamed) == []
}

test "with several patterns and no main one, nothing is expected" {
  lines = section("a", "x", 5) + section("b", "y", 5) + section("c", "z", 5)
  expect odd_among(lines + ["/about /company"]) == ["/about ?"]
}

test "a large section's rewrite isn't expected of a page outside it" {
  expect odd_among(section("p", "shop", 20) + ["/about /company"]) == ["/about ?"]
}

test "a page outside a large section isn't odd if it moves the same way" {
  blog = List.filled_by(500, n => "/acme/blog/{n} /zenith/blog/{n}")
  others = List.filled_by(10, n => section("acme/m{n}", "z{n}", 5)).flatten()
  expect odd_among(blog + others + ["/acme/terms /zenith/terms"]) == []
}

test "where there's no pattern, no move breaks it" {
  expect odd_among(List.filled_by(each(0, 1, 20), n => "/p/{n} /page/{n * 7919 + 100}")) == []
}

// The tests from here on choose each move's rewrite themselves, so that they control the counts.
// `third` doesn't fit a shallow path, and agrees with `shop` on one that has just that depth.
table Rule | folder: Str | segment: i32 {
  shop     | "/shop/"    | -1
  news     | "/news/"    | -1
  help     | "/help/"    | -1
  typo     | "/shpo/"    | -1
  top      | "/top/"     | 0
  third    | "/shop/"    | 3
}

fn Rule.destination(self, path: Str) -> Text? {
  segments = path.split('/').list()
  "{@folder}{try if @segment == -1 { segments.last() } else { segments.get(@segment) }}"
}

type Site = Map<Text, Rule>

fn reported_odd(site: Site) -> List<Text> {
  var builder = Builder()
  for path in site.keys().sorted() { builder.add(path, Int(site[path])) }
  codes = Rule.all.map(rule => {
    var code = List<u8>()
    rewrites.put_spelling(edit code, false, [])
    rewrites.put_text(edit code, rule.folder)
    rewrites.put_segments(edit code, rule.segment, rule.segment)
    code
  })

  var slices = List<[u8]>(), found = List<Text>()
  for code in codes { slices.push(code) }
  bytes = pack.encode(slices, builder.finish().states)
  each_odd_move(pack.open(bytes), odd => {
    found.push(
      concat([odd.path, " ", odd.destination, " ", odd.expected else "?".bytes]).utf8_lossy()
    )
  })

  found
}

// The path's own folder, and each one above it, ending with the site's top.
fn folders_of(path: Str) -> List<Text> {
  var folders: List<Text> = [""]
  for at, byte in path.bytes {
    if byte == '/' { folders.push(path.first_bytes(at + 1)) }
  }

  folders.reversed()
}

// The rules in NOTES.md, a move at a time, with nothing from the code that they check.
fn modeled_odd(site: Site) -> List<Text> {
  var uses_by_folder = Map<Text, List<Int>>()
  for path, rule in site {
    for folder in folders_of(path) {
      uses_by_folder.get_or_insert(folder, List.filled(Rule.all.size, 0))[Int(rule)] += 1
    }
  }

  var found = List<Text>()
  for path in site.keys().sorted() {
    folder = folder_that_finds_it_odd(path, site[path], uses_by_folder) else continue
    destination = site[path].destination(path) else panic("a move's own rewrite fits it")
    expected = expected_in(folder, path, uses_by_folder) else "?"
    commonest = uses_by_folder[folder].find_max_by(count => count) else panic("there are rules")
    if Rule.all[commonest].destination(path) != destination {
      found.push("{path} {destination} {expected}")
    }
  }

  found
}

fn folder_that_finds_it_odd(path: Str, rule: Rule, uses_by_folder: Map<Text, List<Int>>) -> Text? {
  for folder in folders_of(path) {
    uses = uses_by_folder[folder]
    patterns = Rule.all.filter(each => {
      uses[Int(each)] >= 3 and uses.all(other => other < 50 * uses[Int(each)])
    })

    if patterns.has(rule) { return none }
    most_follow_patterns = 2 * patterns.sum(each => uses[Int(each)]) > uses.sum()
    is_outnumbered = uses.any(other => other >= 50 * uses[Int(rule)])
    if most_follow_patterns and (is_outnumbered or uses_by_folder[""][Int(rule)] < 3) {
      return folder
    }
  }

  none
}

fn expected_in(folder: Str, path: Str, uses_by_folder: Map<Text, List<Int>>) -> Text? {
  uses = uses_by_folder[folder]
  main = try uses.find_where(count => 2 * count > uses.sum())
  for other, uses_there in uses_by_folder {
    if other != folder and other.starts_with(folder) and uses_there.sum() >= uses[main] {
      return none
    }
  }

  Rule.all[main].destination(path)
}

fn add_pages(edit site: Site, prefix: Str, rule: Rule, count: Int) {
  for number in 0..count {
    path = if number == 0 { "{prefix}" } else { "{prefix}{number}" }
    if not path.is_empty() and rule.destination(path) is not none { site[path] = rule }
  }
}

// Some of the folders' names begin with others', and the sizes are on each side of each limit.
test "matches the rules in the notes, on made-up sites" (seed: u64) {
  folders = [
    "", "/", "/a/", "/a/b/", "/a/b/c/", "/a/bb/", "/a//", "/a-b/", "/ab/", "/z/y/", "h://x/",
  ]
  sizes = [1, 1, 1, 2, 2, 3, 3, 4, 6, 49, 50, 99, 100, 149, 150]
  var rng = random.new(seed)
  for _ in 0..5 {
    var site: Site = Map()
    for _ in 0..rng.between(1, 10) {
      prefix = "{folders[rng.below(folders.size)]}{["", "b", "m", "z"][rng.below(4)]}"
      add_pages(edit site, prefix, Rule.all[rng.below(Rule.all.size)], sizes[rng.below(sizes.size)])
    }

    expect reported_odd(site) == modeled_odd(site)
  }
}

test "matches the rules in the notes, on every small folder with a subfolder" {
  places = [
    ("/a/m", Rule.shop),
    ("/a/a", Rule.news),
    ("/a/z", Rule.typo),
    ("/a/b/m", Rule.shop),
    ("/a/b/a", Rule.news),
  ]
  for world in 0..5.pow(places.size) {
    var site: Site = Map()
    for at, (prefix, rule) in places { add_pages(edit site, prefix, rule, world / 5.pow(at) % 5) }
    expect reported_odd(site) == modeled_odd(site)
  }
}

test "a move that goes where it's expected isn't odd, whatever its rewrite" {
  var site: Site = Map.of_pairs([("/a/b/same", Rule.third), ("/a/b/c/deeper", Rule.third)])
  add_pages(edit site, "/a/b/", :shop, 5)
  expect reported_odd(site) == ["/a/b/c/deeper /shop/c /shop/deeper"]
}

test "nothing is expected of a path that the main rewrite doesn't fit" {
  var site: Site = Map.of_pairs([("/a/shallow", Rule.typo)])
  for folder in ["/a/b/", "/a/c/"] { add_pages(edit site, folder, :third, 3) }
  expect reported_odd(site) == ["/a/shallow /shpo/shallow ?"]
}
