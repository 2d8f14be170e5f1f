test "every word is in lower-case letters, can follow \"a\" and is listed once" {
  var seen = Set<Text>()
  for kind in Kind.all {
    for word in vocabulary(kind).words() {
      expect word.bytes.all(byte => byte is 'a'..='z') and not "aeiou".has(word[0])
      expect word.size <= "woodpecker".size  // The screen has room for no more.
      expect not seen.has(word)
      seen.add(word)
    }
  }
}

test "blanks get different words of their kind, and the rest stays" (seed: u64) {
  var rng = random.new(seed)
  [start, first, middle, second] =
    fill("One #creature, one\n#creature.", edit rng) else panic("it has four words")
  expect start == Slot { word: "One" } and middle == Slot { word: "one" }
  expect first.punctuation == "," and second.punctuation == "." and first.word != second.word
  for slot in [first, second] {
    expect slot.kind == :creature and vocabulary(:creature).words().has(slot.word)
  }
}

test "only a word that's wanted is picked" (seed: u64) {
  var rng = random.new(seed)
  expect pick_word(:deed, edit rng, word => word.size == 10) == "daydreamed"
  expect pick_word(:deed, edit rng, word => word.size == 11) is none
}
