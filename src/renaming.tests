import ./reshaping

// What becomes of the rewrite for "/kb/7-BigSaw.html", to explain this move too.
fn amended_for(path: Str, destination: Str) -> Text? {
  usual = Move { path: "/kb/7-BigSaw.html", destination: "/help/big-saw" }
  code = reshaping.guess(usual, :title) else panic("that's a cut")
  rewrites.decode(try renamed(code, Move { path, destination })).describe().utf8_lossy()
}

test "a word is renamed wherever it is in a title" {
  (title, new_title) = each(
    ("Acme", "zenith"),
    ("acmeSaw", "zenith-saw"),
    ("BigAcme", "big-zenith"),
    ("AcmeBigAcme", "zenith-big-zenith"),
  )
  expect amended_for("/kb/8-{title}.html", "/help/{new_title}")
    == `/help/{title} split at capitals by "-" in lower case with "acme" as "zenith"`
      + ` where {-1} is {id}-{title}.html`
}

test "a word may become a longer one, or several" {
  name = each("acme2", "new-name")
  expect amended_for("/kb/8-AcmeSaw.html", "/help/{name}-saw")?.contains("\"acme\" as \"{name}\"")
    == true
}

test "no other change is taken for a renaming" {
  destination = each("/hlep/acme-saw", "/help/saw", "/help/acme", "/help/acme-saw-2", "/")
  expect amended_for("/kb/8-AcmeSaw.html", destination) is none
  expect amended_for("/kb/AcmeSaw.html", "/help/zenith-saw") is none
}
