test "agrees with a plain list" (strings: List<List<u8>>) {
  var catalog = Catalog(), model = List<List<u8>>()
  for string in strings + strings {
    model.push_unique(string)
    expect catalog.add(string) == model.find(string)
  }

  expect List.filled_by(catalog.count(), number => catalog.get(number).list()) == model
}

test "tells apart strings that have the same hash" {
  var catalog = Catalog(), hashes = Set<u32>()
  for number in 0..200_000 {
    expect catalog.add("/{number}") == number
    hashes.add(hash_of("/{number}"))
  }

  expect hashes.size < 200_000
  expect catalog.add("/123456") == 123_456 and catalog.count() == 200_000
}
