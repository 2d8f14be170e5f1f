// The words in capitals can be selected.
const lines: List<Text> = ["a SHY old HEN", "sat on it by", "my JUG or CUP"]
const shy: Size = 1
const hen: Size = 3
const jug: Size = 9
const cup: Size = 11

fn moved(from: Size, direction: Direction) -> Size {
  move([shy, hen, jug, cup], typeset.spans(lines), from, direction)
}

test "left and right follow the reading order, and go round" {
  expect moved(hen, :right) == jug and moved(jug, :left) == hen
  expect moved(cup, :right) == shy and moved(shy, :left) == cup
}

test "up and down skip a line that has nothing to change, and stop at the edge" {
  expect moved(shy, :down) == jug and moved(cup, :up) == hen
  expect moved(hen, :up) == hen and moved(jug, :down) == jug
}

test "the nearest line comes before the nearest column" {
  spans = typeset.spans(["HEN sat on it", "by my old JUG", "CUP and all"])
  expect move([0, 7, 8], spans, 0, :down) == 7 and move([0, 7, 8], spans, 8, :up) == 7
}
