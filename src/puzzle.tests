import ./samples { badger, cat, owl, plump, sample_puzzle, shy, wording_of, wren }

fn allows(changes: [(Size, Size)]) -> Bool { sample_puzzle().allows(wording_of(changes)) }

test "a change rewraps the lines, and keeps the punctuation" {
  sample = sample_puzzle()
  expect sample.lines(sample.opening()) == ["The shy owl sang", "to the cat."]
  expect sample.lines(wording_of([(owl, badger), (cat, wren)]))
    == ["The shy badger", "sang to the", "wren."]
}

expect allows([]) and allows([(shy, plump), (owl, wren)])

test "a word from outside the bank doesn't count" { expect not allows([(owl, 3)]) }

test "a word has to be of its slot's kind" {
  expect not allows([(owl, plump)]) and not allows([(0, plump)])
}

test "a bank word can't be in two places" { expect not allows([(owl, wren), (cat, wren)]) }

test "the stated number of changes is a limit" {
  expect not allows([(shy, plump), (owl, wren), (cat, badger)])
}

test "a wording has one entry for each slot" { expect not sample_puzzle().allows([]) }
