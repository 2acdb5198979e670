test "an address ends at the first ? or #, and a page at the first #" {
  (destination, address, page) = each(
    ("/shop", "/shop", "/shop"),
    ("/shop?page=2#top", "/shop", "/shop?page=2"),
    ("/shop#top?page=2#end", "/shop", "/shop"),
  )
  expect address_of(destination) == address.bytes and page_of(destination) == page.bytes
}
