// Follows one path as a browser would, and gives up when it has made more hops than there are
// paths.
fn plain_fate(links: [Link], start: Size) -> Fate {
  var at = start
  for hops in 0..links.size {
    match links[at] {
      :final => return :arrives(hops)
      :conflicting if hops == 0 => return :left_out(:two_destinations)
      :conflicting => return :left_out(:leads_to_two_destinations)
      :to(next) if next == start => return :left_out(:in_loop)
      :to(next) => at = next
    }
  }

  :left_out(:leads_to_loop)
}

test "every way to link five paths" {
  choices: List<Link> = [:final, :conflicting, :to(0), :to(1), :to(2), :to(3), :to(4)]
  for world in 0..choices.size.pow(5) {
    links = List.filled_by(5, at => choices[world / choices.size.pow(at) % choices.size])
    expect follow(links) == List.filled_by(5, start => plain_fate(links, start))
  }
}

test "a very long chain, and a very long loop" {
  size = 100_000
  var links = List.filled_by(size, at => Link.to((at + 1) % size))
  expect follow(links).all(fate => fate == :left_out(:in_loop))

  links[size - 1] = :final
  expect follow(links)[0] == :arrives(size - 1)
}
