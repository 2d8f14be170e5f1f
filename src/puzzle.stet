// What a level shows the player, and which rewordings of it count.
import ./garden { Garden }
import ./typeset { Word }

// A word can only give way to another of its kind, which keeps the paragraph readable.
pub type Kind = quality | creature | thing | deed | manner

// A word of the opening paragraph. One that has no kind can't be changed.
pub data Slot { word: Word, punctuation: Text = "", kind: Kind? = none }

pub data BankWord { word: Word, kind: Kind }

// For each slot, the position in the bank of the word that's in it, or none for its opening word.
// It has no room for a space or for a word of the player's own.
pub type Wording = List<Size?>

pub data Puzzle {
  slots: List<Slot>,
  bank: List<BankWord>,
  width: Size,
  garden: Garden,
  max_changes: Size,
}

pub fn change_count(wording: Wording) -> Size { wording.count(choice => choice is not none) }

pub fn Puzzle.opening(self) -> Wording { List.filled(@slots.size, none) }

// Returns whether the bank has this word, and it's of the slot's kind.
pub fn Puzzle.fits(self, slot: Size, choice: Size) -> Bool {
  slot < @slots.size and choice < @bank.size and @slots[slot].kind == @bank[choice].kind
}

// Returns the slots that some word of the bank fits, in reading order.
pub fn Puzzle.open_slots(self) -> List<Size> {
  claim every slot in result { slot < @slots.size }
  claim every at, slot in @slots {
    result.has(at) == (any entry in @bank { slot.kind == entry.kind })
  }

  var open = List<Size>()
  for at, slot in @slots {
    if @bank.any(entry => slot.kind == entry.kind) { open.push(at) }
  }

  open
}

// The rules for rewording: only bank words, each of the right kind and in one place, and no more of
// them than the level states.
pub spec fn Puzzle.is_fair(self, wording: Wording) -> Bool {
  wording.size == @slots.size
    and wording.count(choice => choice is not none) <= @max_changes
    and (every slot in 0..wording.size {
      if wording[slot] is some(choice) {
        choice < @bank.size
          and @slots[slot].kind == @bank[choice].kind
          and (every earlier in 0..slot { wording[earlier] != choice })
      }
    })
}

pub fn Puzzle.allows(self, wording: Wording) -> Bool {
  claim result == @is_fair(wording)

  if wording.size != @slots.size or change_count(wording) > @max_changes { return false }
  for slot, entry in wording {
    if entry is some(choice) and (not @fits(slot, choice) or wording[..slot].has(choice)) {
      return false
    }
  }

  true
}

// Returns the word that's in a slot, without its punctuation.
pub fn Puzzle.word_at(self, wording: Wording, slot: Size) -> Str {
  if wording[slot] is some(choice) { @bank[choice].word } else { @slots[slot].word }
}

pub fn Puzzle.words(self, wording: Wording) -> List<Word> {
  claim result.size == @slots.size

  // Each word is the opening's own, or else the bank word that was chosen for its place.
  claim every at, slot in @slots {
    match wording[at] {
      none => result[at] == slot.word + slot.punctuation
      some(choice) => result[at] == @bank[choice].word + slot.punctuation
    }
  }

  var words = List<Word>()
  for at, slot in @slots { words.push("{@word_at(wording, at)}{slot.punctuation}") }
  words
}

pub fn Puzzle.lines(self, wording: Wording) -> List<Text> { typeset.wrap(@words(wording), @width) }

pub fn Puzzle.is_won_by(self, wording: Wording) -> Bool { @garden.is_won_by(@lines(wording)) }
