// Finds every way to win a puzzle, by trying each wording that it allows.
import ./puzzle { Puzzle, Wording }

pub spec fn is_winner(puzzle: Puzzle, wording: Wording) -> Bool {
  puzzle.is_fair(wording) and puzzle.is_won_by(wording) returns _ and puzzle.is_won_by(wording)
}

pub spec fn changes_in(wording: [Size?]) -> Int { wording.count(entry => entry is not none) }

// Whether `goal` wins, and can be reached from `start` by up to `budget` changes from `first` on.
spec fn is_in_reach(
  puzzle: Puzzle,
  goal: Wording,
  start: Wording,
  first: Int,
  budget: Int,
) -> Bool {
  is_winner(puzzle, goal)
    and goal.size == start.size
    and (every slot in 0..goal.size { slot >= first or goal[slot] == start[slot] })
    and changes_in(goal) <= changes_in(start) + budget
}

// Returns the winning wordings that take no more than `max_changes` changes.
pub fn solutions(puzzle: Puzzle, max_changes: Size) -> List<Wording> {
  // No way to win is missed.
  claim every winner: Wording {
    if is_winner(puzzle, winner) and changes_in(winner) <= max_changes { result.has(winner) }
  }

  var wording = puzzle.opening(), found = List<Wording>()
  search(puzzle, edit wording, 0, max_changes, edit found)
  found
}

// Tries `wording`, and all that further changes to it can make, from `first_slot` on.
fn search(
  puzzle: Puzzle,
  edit wording: Wording,
  first_slot: Size,
  changes_left: Size,
  edit found: List<Wording>,
) {
  proved require wording.size == puzzle.slots.size
  proved require every slot in first_slot..wording.size { wording[slot] is none }
  claim wording == old wording
  claim every earlier in old found { found.has(earlier) }
  claim every goal: Wording {
    if is_in_reach(puzzle, goal, old wording, first_slot, changes_left) { found.has(goal) }
  }

  spec start = wording
  if puzzle.is_won_by(wording) { found.push(wording) }
  if changes_left == 0 { return }

  for slot in first_slot..puzzle.slots.size {
    for choice in 0..puzzle.bank.size {
      invariant wording == start

      // A win that hasn't been found yet makes its next change here or further on.
      invariant every goal: Wording {
        if is_in_reach(puzzle, goal, start, first_slot, changes_left) and not found.has(goal) {
          goal != start
            and (every at in first_slot..slot { goal[at] is none })
            and (goal[slot] is none or goal[slot] is some(taken) and taken >= choice)
        }
      }

      if not puzzle.fits(slot, choice) or wording.has(choice) { continue }
      wording[slot] = choice

      // A wording that's still to be found, and has this word here, is in reach of the deeper
      // search.
      prove every goal: Wording {
        if is_in_reach(puzzle, goal, start, first_slot, changes_left)
            and not found.has(goal)
            and goal[slot] == choice {
          is_in_reach(puzzle, goal, wording, slot + 1, changes_left - 1)
        }
      }

      search(puzzle, edit wording, slot + 1, changes_left - 1, edit found)
      wording[slot] = none
    }
  }
}
