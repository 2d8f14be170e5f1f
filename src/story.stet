// Turns a story with blanks, such as "The #quality #creature slept.", into a paragraph.
import random { Rng }
import ./puzzle { Kind, Slot }
import ./typeset { Word }

// Every word begins with a consonant, so that a story can put "a" before a blank.
table vocabulary(kind: Kind) -> Str {
  :quality  => """
    shy wet big damp tiny pale grey plump muddy small soggy mossy sleepy gentle silver little
    curious rumpled crooked speckled splendid beautiful forgotten bedraggled remarkable
    """
  :creature => """
    fox hen bee cat wren toad mole moth newt hare snail heron robin mouse badger beetle rabbit
    magpie sparrow cricket gosling hedgehog tortoise dormouse blackbird bumblebee woodpecker
    """
  :thing    => """
    hat cup jug map boot kite bell drum spoon broom clock basket teapot kettle bonnet lantern
    thimble trumpet saucepan suitcase flowerpot telescope gramophone typewriter
    """
  :deed     => """
    sat hid sang wept dozed slept hummed sighed danced waited sneezed paddled giggled grumbled
    whistled shivered whispered chattered daydreamed
    """
  :manner   => """
    madly shyly sadly softly gladly calmly quietly happily bravely politely solemnly dreamily
    patiently nervously cheerfully peacefully
    """
}

// Picks one of the words of a kind that `is_wanted` accepts, or none if it accepts none.
pub fn pick_word(kind: Kind, edit rng: Rng, is_wanted: fn(Str) -> Bool) -> Word? {
  word = try rng.choice(vocabulary(kind).words().filter(is_wanted))
  "{word}"
}

// Fills each blank with a different word.
pub fn fill(story: Str, edit rng: Rng) -> List<Slot> {
  var slots = List<Slot>()
  for token in story.words() {
    if token.strip_prefix("#") is some(blank) {
      name = blank.trim_chars(ascii_set(".,;:!?"))
      kind = Kind.from_name(name) else panic("a story's blank names a kind")
      word = pick_word(kind, edit rng, free => not slots.any(slot => slot.word == free))
        else panic("there are more words of a kind than a story has blanks")
      slots.push(Slot { word, punctuation: blank[name.size..], kind })
    } else {
      slots.push(Slot { word: token })
    }
  }

  slots
}
