test "a drop falls straight or diagonally through spaces" {
  lines: List<Text> = ["the rain", "was soft", "upon it", "our roof"]
  expect fall(lines, 2) == Trickle { columns: [2, 3, 3, 4, 3], landing: 3 }
}

test "a drop goes left at a fork" { expect fall(["on a leaf"], 3).landing == 2 }

test "a drop that's over a space doesn't turn" { expect fall(["on a leaf"], 4).landing == 4 }

test "letters soak a drop up" {
  expect fall(["the rain", "thunders on"], 3) == Trickle { columns: [3, 3], landing: none }
}

test "doubled spaces carry nothing" { expect fall(["the  rain"], each(0..10)).landing is none }

test "the margins carry nothing" {
  expect fall([each("rain", " rain ", "")], each(0..10)).landing is none
}

expect fall([], 7) == Trickle { columns: [7], landing: 7 }

test "only a drop that lands on a one-letter word meets a fork" {
  lines: List<Text> = ["on a leaf"]
  entry = each(0..9)
  expect fall(lines, entry).meets_fork(lines) == (entry == 3)
}
