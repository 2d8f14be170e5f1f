// Wraps words into lines. All text is ASCII, so a byte is a column.

// A word, with any punctuation that clings to it.
pub type Word = Text where it.size > 0 and not it.has(' ')

// Where a word is on the page. `end` is the column after its last letter.
pub data Span { row: Size, start: Size, end: Size }

// Whether a line was only broken where its next word wouldn't have fitted.
pub spec fn is_filled(lines: [Text], width: Int) -> Bool {
  every row in 1..lines.size {
    lines[row - 1].size + 1 + lines[row].find_or_end(' ') > width
  }
}

// Puts as many words on each line as fit, with one space between them. A word that's wider than
// the page gets a line to itself.
pub fn wrap(words: [Word], width: Size) -> List<Text> {
  // No word is lost, split or moved, and no space is added.
  claim result.join(" ") == words.join(" ")
  claim every line in result { line.size <= width or not line.has(' ') }
  claim is_filled(result, width)

  var lines = List<Text>()
  for word in words {
    if edit lines.last() is some(line) and line.size + 1 + word.size <= width {
      line.add(" ")
      line.add(word)
    } else {
      lines.push(word)
    }
  }

  lines
}

// Finds each word of a wrapped paragraph, in reading order.
pub fn spans(lines: [Text]) -> List<Span> {
  var found = List<Span>()
  for row, line in lines {
    var start: Size = 0
    for word in line.split(' ') {
      found.push(Span { row, start, end: start + word.size })
      start += word.size + 1
    }
  }

  found
}
