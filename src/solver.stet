// Finds every way to win a puzzle, by trying each wording that it allows.
import ./puzzle { Puzzle, Wording }

// Returns the winning wordings that take no more than `max_changes` changes.
pub fn solutions(puzzle: Puzzle, max_changes: Size) -> List<Wording> {
  var wording = puzzle.opening(), found = List<Wording>()
  search(puzzle, edit wording, 0, max_changes, edit found)
  found
}

// Tries `wording`, and all that further changes to it can make, from `first_slot` on.
fn search(
  puzzle: Puzzle,
  edit wording: Wording,
  first_slot: Size,
  changes_left: Size,
  edit found: List<Wording>,
) {
  if puzzle.is_won_by(wording) { found.push(wording) }
  if changes_left == 0 { return }

  for slot in first_slot..puzzle.slots.size {
    for choice in 0..puzzle.bank.size {
      if not puzzle.fits(slot, choice) or wording.has(choice) { continue }
      wording[slot] = choice
      search(puzzle, edit wording, slot + 1, changes_left - 1, edit found)
      wording[slot] = none
    }
  }
}
