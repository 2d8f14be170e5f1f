// A puzzle, with the hidden working paragraph that shows that it can be solved.
import ./puzzle { Puzzle, Wording }

pub type Level { pub readonly puzzle: Puzzle, pub readonly solution: Wording }
  // Every level can be solved within its stated number of changes, by words from its bank.
  claim @puzzle.is_fair(@solution) and @puzzle.is_won_by(@solution)

// This is the only way to make a level, so whatever proposes one needs no proof of its own.
pub fn Level.checked(take puzzle: Puzzle, take solution: Wording) -> Level? {
  if not puzzle.allows(solution) or not puzzle.is_won_by(solution) { return none }
  Level { puzzle, solution }
}
