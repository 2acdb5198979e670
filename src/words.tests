fn texts_of(text: Str, spans: [Span]) -> List<Text> {
  spans.map(span => span.of(text).utf8_lossy())
}

test "an escaped space is neither part of a word nor a number" {
  name = "Top%2010_cafés%20-%204x4.mp3"
  expect texts_of(name, words_of(name, :gaps)) == ["Top", "10", "cafés", "4x4", "mp3"]
  expect texts_of(name, numbers_of(name)) == ["10", "4", "4", "3"]
  expect words_of(each("", "-", "%20"), :gaps) == []
}

test "the ways of breaking a name differ only over %20 and inner capitals" {
  name = "Big%20RedSaw"
  expect texts_of(name, words_of(name, :punctuation)) == ["Big", "20RedSaw"]
  expect texts_of(name, words_of(name, :gaps)) == ["Big", "RedSaw"]
  expect texts_of(name, words_of(name, :gaps_and_capitals)) == ["Big", "Red", "Saw"]

  plain = "-Top_10--cafés.XML"
  expect texts_of(plain, words_of(plain, each(Breaks.all))) == ["Top", "10", "cafés", "XML"]
}

test "an extension is one word that starts with a letter" {
  expect stem_of(each("7-a.html", "7-a.mp3", "7-a")) == "7-a".bytes
  name = each("anvil.123", "123.big-anvil", "anvil.")
  expect stem_of(name) == name.bytes
}
