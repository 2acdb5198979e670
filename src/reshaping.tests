import ./helpers { described }

fn guessed(path: Str, destination: Str, plan: Plan = :id) -> Text? {
  described(try guess(Move { path, destination }, plan))
}

test "an id is kept, and its title dropped" {
  title = each("anvil", "big-anvil", "top-10-cafés", "10-best-123")
  expect guessed("/forum/4410-{title}", "/t/4410") == `/t/{id} where {-1} is {id}-{title}`
  expect guessed("/f/t7_{title}.mp3/", "/v2/7.mp3") == `/v2/{id}.mp3 where {-2} is t{id}_{title}`
  expect guessed("/s/{title}-p7.html", "/p?id=7") == `/p?id={id} where {-1} is {title}-p{id}.html`
  expect guessed("/s/{title}%2020", "/p/20") == `/p/{id} where {-1} is {title}%20{id}`
}

test "nothing is guessed unless a name has a title, and an id that's kept" {
  expect guessed(each("/p/7", "/p/7.html", "/p/70-saw", "/p/saw", "/p/-7-"), "/q/7") is none
  expect guessed("/p/7-saw", "/q/7-saw") is none
}

fn with_title(path: Str, destination: Str) -> Text? { guessed(path, destination, :title) }

test "a title is cut from its id, or joined to it" {
  title = each("anvil", "big-anvil", "top-10-cafés", "10-best", "plan-p-7")
  expect with_title("/kb/123-{title}.html", "/help/{title}")
    == `/help/{title} where {-1} is {id}-{title}.html`
  expect with_title("/store/{title}-p-123.html", "/p/123/{title}")
    == `/p/{id}/{title} where {-1} is {title}-p-{id}.html`
  expect with_title("/art/123/{title}", "/a/{title}-123") == `/a/{title}-{-2} where {-1} is {title}`
  expect with_title("/v2/t123_{title}.mp3/", "/a/on-{title}_p123.ogg")
    == `/a/on-{title}_p{id}.ogg where {-2} is t{id}_{title}.mp3`
}

test "a title's words are respelled" {
  expect with_title("/files/Top%2010%20Cafés.pdf", "/assets/top-10-cafés.pdf")
    == `/assets/{title} in lower case with "%20" as "-" where {-1} is {title}`
  expect with_title("/Pages/BigAnvil2.aspx", "/p/big_anvil2")
    == `/p/{title} split at capitals by "_" in lower case where {-1} is {title}.aspx`
  expect with_title("/kb/7_BigAnvil_Two", "/help/biganvil-two")
    == `/help/{title} in lower case with "_" as "-" where {-1} is {id}_{title}`
}

test "no title is guessed for a move that needs no cut" {
  (path, destination) = each(
    ("/p/Big_Saw.html", "/q/big-saw"),
    ("/p/7/saw", "/q/saw/7"),
    ("/p/song.mp3", "/q/song"),
    ("/p/7-saw.html", "/q/8.html"),
  )
  expect with_title(path, destination) is none
}

test "the folders around a name are copied too" {
  expect guessed("/en/f/a/7-saw/page/2", "/en/t/a/7/page/2", :id_and_folders)
    == `/{1}/t/{-4}/{id}/{-2..-1} where {-3} is {id}-{title}`
  expect guessed("/kb/2019/05/05/Tools/7-saw", "/help/2019/05/05/tools/saw", :title_and_folders)
    == `/help/{2..-2}/{title} in lower case where {-1} is {id}-{title}`
  expect guessed("/art/a/b/7/saw", "/c/a/b/saw-7", :title_and_folders)
    == `/c/{2..-3}/{title}-{-2} where {-1} is {title}`
  expect guessed("/kb/PowerTools/7-saw", "/help/power-tools/saw", :title_and_folders)
    == `/help/{-2}/{title} split at capitals by "-" in lower case where {-1} is {id}-{title}`
}

const name_parts: List<Text> = [
  "/", "?", "-", "_", ".", "%20", "%", "a", "Big", "big", "É", "7", "20", ".html",
]

fn name_of(parts: [u8]) -> Text {
  parts.map(part => name_parts[Int(part) % name_parts.size]).join("")
}

test "any guess gives its move's destination" (first: List<u8>, second: List<u8>, third: List<u8>) {
  path = name_of(first + second + third)
  destination = name_of(each(second, third + first)).replace("%20", "-").lower_ascii()
  move = Move { path, destination }
  if guess(move, each(Plan.all)) is some(code) { expect explains(code, move) }
}
