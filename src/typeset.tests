type Length = Int where 1 <= it <= 9
type Width = Int where 0 <= it <= 24

fn words_of(lengths: [Length]) -> List<Word> {
  var words = List<Word>()
  for at, length in lengths { words.push("{at % 10}".repeat(length)) }
  words
}

expect wrap([], 10).is_empty()
expect wrap(["rain", "on", "the", "roof"], 7) == ["rain on", "the", "roof"]
expect wrap(["rain", "on", "the", "roof"], 8) == ["rain on", "the roof"]
expect wrap(["a", "thunderstorm", "at", "sea"], 6) == ["a", "thunderstorm", "at sea"]

test "a line breaks only where the next word doesn't fit" (lengths: [Length], width: Width) {
  lines = wrap(words_of(lengths), width)
  for row in 1..lines.size {
    expect lines[row - 1].size + 1 + lines[row].cut(' ').0.size > width
  }
}

test "each word is where its span says" (lengths: [Length], width: Width) {
  words = words_of(lengths)
  lines = wrap(words, width)
  found = spans(lines)
  expect found.size == words.size
  for at, span in found { expect lines[span.row][span.start..span.end] == words[at] }
}
