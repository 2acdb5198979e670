fn guessed(path: Str, destination: Str) -> Text? {
  rewrites.decode(try guess(Move { path, destination })).describe().utf8_lossy()
}

test "an id is kept, and its title dropped" {
  title = each("anvil", "big-anvil", "top-10-cafés", "10-best-123")
  expect guessed("/forum/4410-{title}", "/t/4410") == `/t/{id} where {-1} is {id}-{title}`
  expect guessed("/f/t7_{title}.mp3/", "/v2/7.mp3") == `/v2/{id}.mp3 where {-2} is t{id}_{title}`
  expect guessed("/s/{title}-p7.html", "/p?id=7") == `/p?id={id} where {-1} is {title}-p{id}.html`
  expect guessed("/s/{title}%2020", "/p/20") == `/p/{id} where {-1} is {title}%20{id}`
}

test "nothing is guessed unless a name has a title, and an id that's kept" {
  expect guessed(each("/p/7", "/p/7.html", "/p/70-saw", "/p/saw", "/p/-7-"), "/q/7") is none
  expect guessed("/p/7-saw", "/q/7-saw") is none
}
