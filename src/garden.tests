// Rain gets through this at columns 4, 9 and 14.
const lines: List<Text> = ["rain upon slow moss"]

fn is_won(clouds: [Size], flowers: [Size], inkwell: Size) -> Bool {
  Garden { clouds, flowers, inkwell }.is_won_by(lines)
}

expect landings(lines, [0, 3, 10, 30]) == [4, 9]

test "every flower has to be watered" {
  expect is_won([4, 9], [4, 9], 14)
  expect not is_won([4], [4, 9], 14) and not is_won([9], [4, 9], 14)
}

test "a wet inkwell loses, even if every flower is watered" {
  expect not is_won([4, 9, 14], [4, 9], each(13, 14, 15))
}

test "a pot is three columns wide" {
  flower = each(0..10)
  expect is_won([4], [flower], 14) == (3 <= flower <= 5)
}
