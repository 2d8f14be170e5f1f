import ./garden { Garden }
import ./puzzle { Puzzle }
import ./solver
import ./water

fn watered(puzzle: Puzzle, lines: [Text]) -> List<Size> {
  rain = garden.landings(lines, puzzle.garden.clouds)
  puzzle.garden.flowers.filter(flower => garden.is_wet(flower, rain))
}

// Each of these is three columns wide. They all fit on the page, with a column between any two.
fn stand_apart(middles: [Size], width: Size) -> Bool {
  row = middles.sorted()
  row.all(middle => middle <= width) and (every at in 1..row.size { row[at] - row[at - 1] > 3 })
}

fn check_garden(built: Level, recipe: Recipe) {
  puzzle = built.puzzle
  planted = puzzle.garden
  expect planted.flowers.size == recipe.flowers and planted.clouds.size == recipe.flowers + 1
  expect stand_apart(planted.clouds, recipe.width)
  expect stand_apart(planted.flowers + [planted.inkwell], recipe.width)

  opening = puzzle.lines(puzzle.opening())
  hidden = puzzle.lines(built.solution)
  expect watered(puzzle, opening).is_empty()
  expect puzzle.width == recipe.width and opening.size == hidden.size
  if recipe.needs_fork {
    expect planted.clouds.any(cloud => {
      trickle = water.fall(hidden, cloud)
      trickle.landing is not none and trickle.meets_fork(hidden)
    })
  }
}

// A bank word that matched an opening word would cost a change that the player couldn't see.
fn check_bank(puzzle: Puzzle, recipe: Recipe) {
  expect puzzle.bank.size == recipe.changes + recipe.decoys
  words = puzzle.bank.map(entry => entry.word)
    + puzzle.slots.filter(slot => slot.kind is not none).map(slot => slot.word)
  expect Set.of(words).size == words.size
  expect puzzle.bank.all(entry => puzzle.slots.any(slot => slot.kind == entry.kind))

  // The bank's order says nothing about which words are decoys.
  expect puzzle.bank.map(entry => (Int(entry.kind), entry.word.size)).is_sorted()
}

fn check_changes(built: Level, recipe: Recipe) {
  stated = built.puzzle.max_changes
  expect stated == recipe.changes and puzzle.change_count(built.solution) == stated
  expect solver.solutions(built.puzzle, stated - 1).is_empty()
}

// The inkwell spoils some wording that waters every flower.
fn check_inkwell(puzzle: Puzzle) {
  without_inkwell = Puzzle { ..puzzle, garden: Garden { ..puzzle.garden, inkwell: 99 } }
  rivals = solver.solutions(without_inkwell, puzzle.max_changes)
  expect rivals.any(rival => not puzzle.is_won_by(rival))
}

fn check_page(page: Size, seed: u64) {
  built = level(page, seed)
  check_garden(built, recipes[page])
  check_bank(built.puzzle, recipes[page])
  check_changes(built, recipes[page])
  check_inkwell(built.puzzle)
}

test "every page opens dry, has a garden that fits and matters, and takes all its stated changes" {
  set_time_limit(120s)
  check_page(each(0..recipes.size), each(u64(1), u64(2)))
}

// These pages are quick to build, so they can be tried with many seeds.
type EarlyPage = Int where 0 <= it <= 4

test "the early pages do so with any seed" (page: EarlyPage, seed: u64) {
  set_time_limit(120s)
  check_page(page, seed)
}

// With each of these seeds, the builder has to throw away a level that the inkwell's cloud spoiled.
test "the inkwell's cloud doesn't water a flower of the opening" {
  set_time_limit(120s)
  check_page(1, 13)
  check_page(8, 102)  // Here the opening wouldn't win, so the search for a shortcut can't see it.
}

test "the inkwell's cloud doesn't open a shorter way to win" {
  set_time_limit(120s)
  check_page(10, 18)
}

// If this changes, so have the puzzles of a seed that someone shared, and the chosen seeds above
// may no longer test what they say.
test "a seed gives the puzzles that it always has" {
  puzzle = level(3, 7).puzzle
  expect puzzle.lines(puzzle.opening()) == [
    "Up the path came a gosling and a",
    "bedraggled mole, two by two, with a",
    "thimble to sit on and a remarkable",
    "spoon to hold over it.",
  ]
  expect puzzle.bank.map(entry => entry.word) == ["toad", "robin", "dormouse", "map", "typewriter"]
  expect puzzle.garden == Garden { clouds: [11, 24, 15], flowers: [10, 24], inkwell: 18 }
}

test "every bit of a seed counts" {
  expect level(0, u64(1) << each(0..64)).puzzle != level(0, 0).puzzle
}

test "each word of a bank can have a digit for its key" {
  expect recipes.all(recipe => recipe.changes + recipe.decoys <= 9)
}

test "the stories are in ASCII, so that a byte is a column" {
  expect recipes.all(recipe => recipe.story.is_ascii())
}
