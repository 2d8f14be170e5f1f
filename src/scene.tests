import random
import ./book
import ./cells { Cell }
import ./level { Level }
import ./story
import ./samples { badger, cat, owl, plump, sample_level, sample_puzzle, shy, wren }

// These are spelled out again, so that the code's own two can't be swapped unnoticed.
const slash = "\u{2571}"
const backslash = "\u{2572}"

fn picture(slot: Size, choice: Size) -> List<Text> {
  var game = Game.new(sample_level())
  game.place(slot, choice)
  draw(game, slot, 0).text().trim_end().lines().map(line => "{line.trim_end()}")
}

test "rivers run to a flower and to the inkwell" {
  expect picture(owl, wren) == [
    "    ▄█▄ ▄█▄",
    "     ╎   •",
    "     ╎   ╎",
    "░░The•shy│wren░░░░░░",
    "░░sang{down_right}to│the cat.░░",
    "      ╎  ╎",
    "      ╎  ╎",
    "     (@)*.*",
    "     {down_right}│{down_left}▗▄▖",
    "     ▜█▛INK",
    "▀▀▀▀▀▀▀▀▀▀▀▀▀▀▀▀▀▀▀▀",
  ]
}

test "a drop that's blocked leaves the letters as they were" {
  expect picture(shy, plump)[3..5] == ["░░The•plump owl░░░░░", "░░sang{down_right}to the cat.░░"]
}

test "every page has room for its garden, whatever words are in it" {
  recipe = book.recipes[each(0..book.recipes.size)]
  var rng = random.new(1)
  longest: List<typeset.Word> = story.fill(recipe.story, edit rng).map(slot => {
    if slot.kind is none { slot.word } else { "woodpecker{slot.punctuation}" }
  })

  // Below the text are a spare line, a gap, the garden and the soil.
  height = typeset.wrap(longest, recipe.width).size
  expect first_line_row + height + 2 + sprite_rows + 1 <= rows
  expect recipe.width + 2 * edge <= columns
}

test "a step is marked with the way that it goes" {
  (cloud, mark) = each((3, backslash), (4, "│"), (5, slash))
  expect draw_example("soft rain", u32(cloud), 2).text().lines()[3] == "░░soft{mark}rain░░"
}

test "the selected word alone is highlighted, among the underlined ones" {
  var game = Game.new(sample_level())
  game.place(owl, wren)
  (selected, word) = each((shy, "shy"), (owl, "wren"), (cat, "cat"))
  frame = draw(game, selected, 0)
  expect cells.styled(frame, style => style.reverse) == [word]
  expect cells.styled(frame, style => style.underline) == ["shy", "wren", "cat"]
  expect cells.styled(frame, style => style.underline and style.bold) == ["wren"]
}

// The text is all there, and only its spaces are drawn over.
fn check_words(screen: [List<Cell>], game: Game, selected: Size) {
  lines = game.lines()
  for row, line in lines {
    for column, cell in screen[3 + row] {
      letter = line.slice(column - 2, column - 1) else "░"
      expect letter == " " or cell.mark == letter
    }
  }

  puzzle = game.level.puzzle
  for slot, span in typeset.spans(lines) {
    can_change = puzzle.bank.any(entry => puzzle.slots[slot].kind == entry.kind)
    for column in span.start..span.end - puzzle.slots[slot].punctuation.size {
      style = screen[3 + span.row][2 + column].style
      if style == palette.soaked { continue }
      expect style.underline == can_change and style.bold == (game.wording[slot] is not none)
      expect style.reverse == (slot == selected and not game.is_won())
    }
  }
}

// Water is drawn wherever a drop goes, and nowhere else, as far down as `garden_row`.
fn check_rain(screen: [List<Cell>], game: Game, garden_row: Size) {
  var marks = Map<(Int, Int), List<Text>>(), soaked = Set<(Int, Int)>()
  lines = game.lines()
  for cloud in game.level.puzzle.garden.clouds {
    expect marks_at(screen, 0, cloud) == "▄█▄"
    path = water.fall(lines, cloud).columns
    for row in 1..garden_row {
      line = row - 3
      if line < 0 or line >= lines.size {
        marks.get_or_insert((row, path[if line < 0 { 0 } else { lines.size }]), []).push("╎")
      } else if path.get(line + 1) is some(to) {
        marks.get_or_insert((row, to), []).push([slash, "│", backslash][to - path[line] + 1])
      } else {
        soaked.add((row, path[line]))
        break
      }
    }
  }

  for row in 1..garden_row {
    for column, cell in screen[row] {
      place = (row, column - 2)
      expect (cell.style == palette.soaked) == soaked.has(place)
      if marks.get(place) is some(wanted) {
        // Where two rivers join, either's mark will do.
        expect cell.mark == "•" or wanted.has(cell.mark)
      } else {
        expect cell.mark == "░" or cell.mark.is_ascii()
      }
    }
  }
}

// Returns what's drawn in the three columns around a column of the paragraph.
fn marks_at(screen: [List<Cell>], row: Size, middle: Size) -> Text {
  screen[row][middle + 1..middle + 4].map(cell => cell.mark).join("")
}

// A flower blooms, or the ink splashes, just where rain is drawn coming down on it.
fn check_garden(screen: [List<Cell>], game: Game, row: Size) {
  planted = game.level.puzzle.garden
  var blooms = 0
  for flower in planted.flowers {
    is_blooming = marks_at(screen, row, flower) is "(@)" | "\{@}"
    expect is_blooming == (marks_at(screen, row - 1, flower) != "   ")
    expect marks_at(screen, row + 2, flower) == "▜█▛"
    if is_blooming { blooms += 1 }
  }

  is_splashing = marks_at(screen, row, planted.inkwell) is "*.*" | ".*."
  expect is_splashing == (marks_at(screen, row - 1, planted.inkwell) != "   ")
  expect marks_at(screen, row + 2, planted.inkwell) == "INK"
  expect game.is_won() == (blooms == planted.flowers.size and not is_splashing)
}

fn check_scene(game: Game, selected: Size, beat: Int) {
  screen = cells.of(draw(game, selected, beat))
  soil_row = screen.find_where(row => row.all(cell => cell.mark == "▀")) else panic("it has soil")
  expect soil_row - 3 > 3 + game.lines().size
  check_words(screen, game, selected)
  check_rain(screen, game, soil_row - 3)
  check_garden(screen, game, soil_row - 3)
}

test "every page shows the words, the rain and the garden that are judged" {
  set_time_limit(120s)
  level = book.level(each(0..book.recipes.size), 1)
  var game = Game.new(level), rng = random.new(1)
  for beat in 0..40 {
    slot = rng.choice(level.puzzle.open_slots()) else panic("it has a word to change")
    game.cycle(slot) catch _ { game.undo() }
    check_scene(game, slot, beat)
  }

  game.restart()
  for slot, entry in level.solution {
    if entry is some(choice) { game.place(slot, choice) }
    check_scene(game, level.puzzle.open_slots()[0], slot)
  }

  expect game.is_won()
}

test "the garden moves down for a paragraph that grows by two lines" {
  var puzzle = sample_puzzle()
  puzzle.bank[wren].word = "woodpecker"
  puzzle.bank[badger].word = "hippopotamus"
  var game = Game.new(Level.checked(puzzle, sample_level().solution) else panic("plump still wins"))
  game.place(owl, badger)
  game.place(cat, wren)
  expect game.lines().size == 4
  check_scene(game, owl, 0)
}
