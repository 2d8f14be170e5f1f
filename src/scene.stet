// Draws the clouds, the paragraph, the rain and the garden.
import extra/tui { Frame, Style }
import ./game { Game }
import ./garden { Garden }
import ./palette
import ./typeset
import ./water

pub const columns = 48
pub const rows = 16

// The blank paper on each side of the text.
const edge = 2
const first_line_row = 3
const sprite_rows = 3

// The diagonals of the box-drawing set.
const down_left = "\u{2571}"
const down_right = "\u{2572}"

// The rows from one falling drop to the next.
const drop_spacing = 6

// `beat` counts the steps of the animation.
pub fn draw(game: Game, selected: Size, beat: Int) -> Frame {
  puzzle = game.level.puzzle
  lines = game.lines()
  var frame = Frame.new((puzzle.width + 2 * edge, rows))
  draw_paragraph(edit frame, game, selected)

  // There's room for one more line than the opening has, so the garden seldom has to move.
  garden_row = first_line_row + max(puzzle.lines(puzzle.opening()).size + 1, lines.size) + 1
  for cloud in puzzle.garden.clouds {
    draw_rain(edit frame, lines, cloud, garden_row + sprite_rows, beat)
  }

  draw_garden(edit frame, puzzle.garden, lines, garden_row, beat)
  frame
}

// Draws one cloud over one line, to show a rule.
pub fn draw_example(line: Text, cloud: Size, beat: Int) -> Frame {
  var frame = Frame.new((line.size + 2 * edge, first_line_row + 3))
  draw_lines(edit frame, [line])
  draw_rain(edit frame, [line], cloud, frame.rows, beat)
  frame
}

// The margin is shaded, so that it can't be mistaken for spaces.
fn draw_lines(edit frame: Frame, lines: [Text]) {
  for row, line in lines {
    frame.put(0, first_line_row + row, "░".repeat(frame.columns), palette.margin)
    frame.put(edge, first_line_row + row, line, palette.paper)
  }
}

fn draw_paragraph(edit frame: Frame, game: Game, selected: Size) {
  puzzle = game.level.puzzle
  lines = game.lines()
  draw_lines(edit frame, lines)

  spans = typeset.spans(lines)
  for slot in puzzle.open_slots() {
    ink = if game.wording[slot] is none { palette.paper } else { palette.new_word }
    style = Style { ..ink, underline: true, reverse: slot == selected and not game.is_won() }
    span = spans[slot]
    frame.put(
      edge + span.start,
      first_line_row + span.row,
      puzzle.word_at(game.wording, slot),
      style,
    )
  }
}

// The whole way is always drawn, so the player needn't wait to see what a change did. The drops
// that run down it are for show.
fn draw_rain(edit frame: Frame, lines: [Text], cloud: Size, soil_row: Int, beat: Int) {
  frame.put(edge + cloud - 1, 0, "▄█▄", palette.cloud)
  trickle = water.fall(lines, cloud)
  phase = beat + cloud
  for row in 1..first_line_row { draw_water(edit frame, cloud, row, "╎", palette.rain, phase) }

  path = trickle.columns
  for line in 0..path.size - 1 {
    (from, to) = (path[line], path[line + 1])
    mark = if to < from { down_left } else if to > from { down_right } else { "│" }
    draw_water(edit frame, to, first_line_row + line, mark, palette.river, phase)
  }

  passed = path.size - 1
  if trickle.landing is some(landing) {
    for row in first_line_row + passed..soil_row {
      draw_water(edit frame, landing, row, "╎", palette.rain, phase)
    }
  } else {
    letter = lines[passed].slice(path[passed], path[passed] + 1) else "░"
    frame.put(edge + path[passed], first_line_row + passed, letter, palette.soaked)
  }
}

fn draw_water(edit frame: Frame, column: Size, row: Int, mark: Str, style: Style, phase: Int) {
  has_drop = (row - phase).floor_mod(drop_spacing) == 0
  frame.put(edge + column, row, if has_drop { "•" } else { mark }, style)
}

fn draw_garden(edit frame: Frame, planted: Garden, lines: [Text], row: Int, beat: Int) {
  rain = garden.landings(lines, planted.clouds)
  sways = beat / 4 % 2 == 0
  frame.put(0, row + sprite_rows, "▀".repeat(frame.columns), palette.soil)

  for index, flower in planted.flowers {
    left = edge + flower - 1
    if garden.is_wet(flower, rain) {
      petals = palette.petals[index % palette.petals.size]
      frame.put(left, row, if sways { "(@)" } else { "\{@}" }, petals)
      frame.put(left, row + 1, "{down_right}│{down_left}", palette.stem)
    } else {
      frame.put(left, row, " ╭╮", palette.wilted)
      frame.put(left, row + 1, " │°", palette.wilted)
    }

    frame.put(left, row + 2, "▜█▛", palette.pot)
  }

  left = edge + planted.inkwell - 1
  is_spilled = garden.is_wet(planted.inkwell, rain)
  if is_spilled {
    frame.put(left, row, if sways { "*.*" } else { ".*." }, palette.bad)
  }

  frame.put(left, row + 1, "▗▄▖", if is_spilled { palette.bad } else { palette.cloud })
  frame.put(left, row + 2, "INK", if is_spilled { palette.spilled_ink } else { palette.ink })
}
