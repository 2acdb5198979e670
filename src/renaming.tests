import ./helpers { described }
import ./reshaping

// What becomes of the rewrite for "/kb/7-BigSaw.html", to explain this move too.
fn amended_for(path: Str, destination: Str) -> Text? {
  usual = Move { path: "/kb/7-BigSaw.html", destination: "/help/big-saw" }
  code = reshaping.guess(usual, :title) else panic("that's a cut")
  described(try renamed(code, Move { path, destination }))
}

test "a word is renamed wherever it is in a title" {
  (title, new_title) = each(
    ("Acme", "zenith"),
    ("acmeSaw", "zenith-saw"),
    ("BigAcme", "big-zenith"),
    ("AcmeBigAcme", "zenith-big-zenith"),
  )
  expect amended_for("/kb/8-{title}.html", "/help/{new_title}")
    == `/help/{title} split at capitals by "-" in lower case with "acme" as "zenith"`
      + ` where {-1} is {id}-{title}.html`
}

test "a word may become a longer one, or several" {
  name = each("acme2", "new-name")
  expect amended_for("/kb/8-AcmeSaw.html", "/help/{name}-saw")?.contains("\"acme\" as \"{name}\"")
    == true
}

test "no other change is taken for a renaming" {
  destination = each("/hlep/acme-saw", "/help/saw", "/help/acme", "/help/acme-saw-2", "/")
  expect amended_for("/kb/8-AcmeSaw.html", destination) is none
  expect amended_for("/kb/AcmeSaw.html", "/help/zenith-saw") is none
}

fn guessed(path: Str, destination: Str, plan: Plan = :title) -> Text? {
  described(try guess(Move { path, destination }, plan))
}

test "one move can show both a cut and a renamed word" {
  (title, name) =
    (each("acme-saw", "saw-acme", "10-acme", "big-acme-saw-acme"), each("zenith", "acme2"))
  expect guessed("/s/{title}-p-7.html", "/{name}/7/{title.replace("acme", name)}")
    == `/{name}/{id}/{title} with "acme" as "{name}" where {-1} is {title}-p-{id}.html`.replace(
      `{name}`,
      name,
    )
}

test "a word is renamed in the folders that are copied too" {
  expect guessed("/kb/acme-tools/AcmeSaw", "/help/zenith-tools/zenith-saw", :title_and_folders)
    == `/help/{-2}/{title} split at capitals by "-" in lower case with "acme" as "zenith"`
      + ` where {-1} is {title}`
}

test "no word is guessed that's kept, dropped, a number or the whole title" {
  destination = each("/h/acme-saw", "/h/saw-acme", "/h/saw", "/h/8-saw", "/h/zenith", "/")
  expect guessed("/kb/7-acme-saw.html", destination) is none
}
