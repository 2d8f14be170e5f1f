const recipe = Recipe {
  title: "Test",
  story: "A #quality #creature #deed on a #thing, and a #creature #deed #manner by a #quality #thing.",
  width: 30,
  flowers: 2,
  changes: 2,
  decoys: 3,
  needs_fork: true,
}

fn built(seed: Int) -> Level {
  var rng = random.new(u64(seed))
  build(recipe, edit rng)
}

test "a level follows its recipe" {
  level = built(each(0..10))
  puzzle = level.puzzle
  expect puzzle.garden.flowers.size == 2 and puzzle.garden.clouds.size == 3
  expect puzzle.bank.size == 5 and puzzle.max_changes == 2

  lines = puzzle.lines(level.solution)
  expect puzzle.garden.clouds.any(cloud => water.fall(lines, cloud).meets_fork(lines))
}

test "a level takes all of its changes, and its inkwell spoils a wording that would have won" {
  puzzle = built(each(0..10)).puzzle
  expect solver.solutions(puzzle, 1).is_empty()

  without_inkwell = Puzzle { ..puzzle, garden: Garden { ..puzzle.garden, inkwell: 99 } }
  expect solver.solutions(without_inkwell, 2).size > solver.solutions(puzzle, 2).size
}

test "a seed always gives the same level" {
  expect built(1).puzzle == built(1).puzzle and built(1).puzzle != built(2).puzzle
}

// Every blank is of one kind, so a word that's drawn twice shows up soon.
fn check_hiding(seed: u64) {
  var rng = random.new(seed)
  working = story.fill("#manner, #manner and #manner or #manner.", edit rng)
  garden = Garden { clouds: [], flowers: [], inkwell: 0 }

  // A draw can leave no word of a new length for the decoy, and then the builder tries again too.
  loop {
    (puzzle, solution) =
      hide(Recipe { ..recipe, changes: 4, decoys: 1 }, working, garden, edit rng) else continue

    words = puzzle.slots.map(slot => slot.word) + puzzle.bank.map(entry => entry.word)
    expect Set.of(words).size == words.size
    expect puzzle.words(solution) == working.map(slot => "{slot.word}{slot.punctuation}")
    return
  }
}

test "hiding words draws none twice, and its wording brings the paragraph back" (seed: u64) {
  check_hiding(seed)
}

test "hiding works after a draw that left no decoy" { check_hiding(4643269184968057392) }
