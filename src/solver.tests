import ./garden { Garden }
import ./samples { cat, owl, sample_puzzle, shy }

type Column = Int where 0 <= it <= 16
type Limit = Int where 0 <= it <= 3

test "it finds just what trying everything finds" (cloud: Column, flower: Column, limit: Limit) {
  garden = Garden { clouds: [3, cloud], flowers: [flower], inkwell: 7 }
  sample = Puzzle { ..sample_puzzle(), garden, max_changes: limit }
  entries: List<Size?> = [none, 0, 1, 2]
  var winners = List<Wording>(), wording = sample.opening()
  for first in entries {
    for second in entries {
      for third in entries {
        (wording[shy], wording[owl], wording[cat]) = (first, second, third)
        if sample.allows(wording) and sample.is_won_by(wording) { winners.push(wording) }
      }
    }
  }

  found = solutions(sample, limit)
  expect found.size == winners.size and winners.all(winner => found.has(winner))
}

expect solutions(sample_puzzle(), 0).is_empty()
expect solutions(sample_puzzle(), 1).size == 1
