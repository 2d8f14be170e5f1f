import ./samples { badger, owl, plump, sample_puzzle, shy, wording_of, wren }

expect Level.checked(sample_puzzle(), wording_of([(shy, plump)])) is not none

test "a level is refused if its solution doesn't win" {
  wording = wording_of(each([], [(owl, wren)], [(owl, badger)]))
  expect Level.checked(sample_puzzle(), wording) is none
}

test "a level is refused if its solution takes more changes than it states" {
  too_strict = Puzzle { ..sample_puzzle(), max_changes: 0 }
  expect Level.checked(too_strict, wording_of([(shy, plump)])) is none
}
