// A level that's small enough to work out by hand.
import ./garden { Garden }
import ./level { Level }
import ./puzzle { BankWord, Puzzle, Slot, Wording }

// The slots that can be changed.
pub const shy: Size = 1
pub const owl: Size = 2
pub const cat: Size = 6

// The words in the bank.
pub const plump: Size = 0
pub const wren: Size = 1
pub const badger: Size = 2

// The opening wets only the inkwell. "wren" waters the flower too, and "plump" wins.
//
//        v   v                v   v                v   v
//     The shy owl sang     The shy wren         The plump owl
//     to the cat.          sang to the cat.     sang to the cat.
//         *  U                 *  U                 *  U
pub fn sample_puzzle() -> Puzzle {
  Puzzle {
    slots: [
      Slot { word: "The" },
      Slot { word: "shy", kind: :quality },
      Slot { word: "owl", kind: :creature },
      Slot { word: "sang" },
      Slot { word: "to" },
      Slot { word: "the" },
      Slot { word: "cat", punctuation: ".", kind: :creature },
    ],
    bank: [
      BankWord { word: "plump", kind: :quality },
      BankWord { word: "wren", kind: :creature },
      BankWord { word: "badger", kind: :creature },
    ],
    width: 16,
    garden: Garden { clouds: [3, 7], flowers: [4], inkwell: 7 },
    max_changes: 2,
  }
}

// Returns the sample's wording with these (slot, bank word) changes.
pub fn wording_of(changes: [(Size, Size)]) -> Wording {
  var wording = sample_puzzle().opening()
  for (slot, choice) in changes { wording[slot] = choice }
  wording
}

pub fn sample_level() -> Level {
  Level.checked(sample_puzzle(), wording_of([(shy, plump)])) else panic("plump wins")
}
