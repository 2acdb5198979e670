fn slashed(destination: Str) -> Text? { with_slash(destination)?.utf8_lossy() }

test "the slash goes before the first ? or #" {
  expect slashed("/shop/anvil") == "/shop/anvil/"
  expect slashed("/search?q=a.b") == "/search/?q=a.b"
  expect slashed("/search?q=a/") == "/search/?q=a/"
  expect slashed("/guide#top") == "/guide/#top"
  expect slashed("/guide#top?x") == "/guide/#top?x"
  expect slashed("/guide?") == "/guide/?"
  expect slashed("/a&b=c%3F") == "/a&b=c%3F/"
}

test "an address that ends in a slash gets no other" {
  expect slashed(each("/", "/people/", "/?page=2", "/people/#ann", "/a//")) is none
}

test "a dot marks a file only after the address's last slash" {
  expect slashed(each("/assets/guide.pdf", "/guide.pdf?from=/a", "/.env", "/v1.", "/a/..")) is none
  expect slashed("/v1.2/docs") == "/v1.2/docs/"
}

test "an address that may be another site's gets no slash" {
  expect slashed(each("https://partner.example/shop", "//cdn/logo", "a/b", "?a=/b", "#/a")) is none
  expect slashed("/a//b") == "/a//b/"
}
