import ./puzzle
import ./solver

test "every page takes exactly its stated number of changes" {
  set_time_limit(120s)
  page = each(0..recipes.size)
  built = level(page, each(u64(1), u64(2)))
  stated = built.puzzle.max_changes
  expect stated == recipes[page].changes and puzzle.change_count(built.solution) == stated
  expect solver.solutions(built.puzzle, stated - 1).is_empty()
}

test "each word of a bank can have a digit for its key" {
  expect recipes.all(recipe => recipe.changes + recipe.decoys <= 9)
}
