// What's kept of a book, and its bytes.
import bytes { Bytes }
import crc
import ./game { Move }

// A save has moves and no words, so nothing in it reaches a page except through the rules.
pub data Save { seed: u64, open_page: Size, pages: List<SavedPage> }

pub data SavedPage { has_star: Bool = false, moves: List<Move> = [] }

pub Save is Bytes { is_saved = true }

// What a game can ask of its file. Either fails if something else has taken the save's place.
// They share one callback, since two closures can't both borrow a file that one of them edits.
pub type Request = write(Save) | check

// Why a game is "Not saved". A reason has to fit on the line after the longest seed.
pub table Trouble | reason: Str {
  turned_off      | "saving is turned off"
  no_folder       | "the folder for saves can't be used"
  unreadable      | "the save can't be read"
  not_set_aside   | "the damaged save can't be set aside"
  disk_full       | "the disk is full"
  replaced        | "another file is in the save's place"
  unwritable      | "the save can't be written"
}

const checksum_size = 4

// A checksum comes last, since a garbled move could still be a legal one.
pub fn encode(save: Save) -> List<u8> {
  claim decode(result) == save

  var contents = bytes.encode(save)
  contents.put_be32(crc.crc32(0, contents))
  contents
}

// Returns none if the bytes are empty, cut short or garbled.
pub fn decode(contents: [u8]) -> Save? {
  end = try Size.of(contents.size - checksum_size)
  if contents.be32(end) != crc.crc32(0, contents[..end]) { return none }
  bytes.try_decode<Save>(contents[..end])
}
