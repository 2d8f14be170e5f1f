import ./samples { owl, plump, sample_level, shy, wren }

fn picture(slot: Size, choice: Size) -> List<Text> {
  var game = Game.new(sample_level())
  game.place(slot, choice)
  draw(game, slot, 0).text().trim_end().lines().map(line => "{line.trim_end()}")
}

test "rivers run to a flower and to the inkwell" {
  expect picture(owl, wren) == [
    "    ▄█▄ ▄█▄",
    "     ╎   •",
    "     ╎   ╎",
    "░░The•shy│wren░░░░░░",
    "░░sang{down_right}to│the cat.░░",
    "      ╎  ╎",
    "      ╎  ╎",
    "     (@)*.*",
    "     {down_right}│{down_left}▗▄▖",
    "     ▜█▛INK",
    "▀▀▀▀▀▀▀▀▀▀▀▀▀▀▀▀▀▀▀▀",
  ]
}

test "a drop that's blocked leaves the letters as they were" {
  expect picture(shy, plump)[3..5] == ["░░The•plump owl░░░░░", "░░sang{down_right}to the cat.░░"]
}
