const recipe = Recipe {
  title: "Test",
  story: "A #quality #creature #deed on a #thing, and a #creature #deed #manner by a #quality #thing.",
  width: 30,
  flowers: 2,
  changes: 2,
  decoys: 3,
  needs_fork: true,
}

fn built(seed: Int) -> Level {
  var rng = random.new(u64(seed))
  build(recipe, edit rng)
}

test "a level follows its recipe" {
  level = built(each(0..10))
  puzzle = level.puzzle
  expect puzzle.garden.flowers.size == 2 and puzzle.garden.clouds.size == 3
  expect puzzle.bank.size == 5 and puzzle.max_changes == 2

  lines = puzzle.lines(level.solution)
  expect puzzle.garden.clouds.any(cloud => water.fall(lines, cloud).meets_fork(lines))
}

test "a level takes all of its changes, and its inkwell spoils a wording that would have won" {
  puzzle = built(each(0..10)).puzzle
  expect solver.solutions(puzzle, 1).is_empty()

  without_inkwell = Puzzle { ..puzzle, garden: Garden { ..puzzle.garden, inkwell: 99 } }
  expect solver.solutions(without_inkwell, 2).size > solver.solutions(puzzle, 2).size
}

test "a seed always gives the same level" {
  expect built(1).puzzle == built(1).puzzle and built(1).puzzle != built(2).puzzle
}
