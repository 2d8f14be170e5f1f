import random
import ./book
import ./story
import ./samples { owl, plump, sample_level, shy, wren }

fn picture(slot: Size, choice: Size) -> List<Text> {
  var game = Game.new(sample_level())
  game.place(slot, choice)
  draw(game, slot, 0).text().trim_end().lines().map(line => "{line.trim_end()}")
}

test "rivers run to a flower and to the inkwell" {
  expect picture(owl, wren) == [
    "    ▄█▄ ▄█▄",
    "     ╎   •",
    "     ╎   ╎",
    "░░The•shy│wren░░░░░░",
    "░░sang{down_right}to│the cat.░░",
    "      ╎  ╎",
    "      ╎  ╎",
    "     (@)*.*",
    "     {down_right}│{down_left}▗▄▖",
    "     ▜█▛INK",
    "▀▀▀▀▀▀▀▀▀▀▀▀▀▀▀▀▀▀▀▀",
  ]
}

test "a drop that's blocked leaves the letters as they were" {
  expect picture(shy, plump)[3..5] == ["░░The•plump owl░░░░░", "░░sang{down_right}to the cat.░░"]
}

test "every page has room for its garden, whatever words are in it" {
  recipe = book.recipes[each(0..book.recipes.size)]
  var rng = random.new(1)
  longest: List<typeset.Word> = story.fill(recipe.story, edit rng).map(slot => {
    if slot.kind is none { slot.word } else { "woodpecker{slot.punctuation}" }
  })

  // Below the text are a spare line, a gap, the garden and the soil.
  height = typeset.wrap(longest, recipe.width).size
  expect first_line_row + height + 2 + sprite_rows + 1 <= rows
  expect recipe.width + 2 * edge <= columns
}
