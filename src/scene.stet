// Draws the page.
import extra/tui { Frame, Style }
import ./game { Game }
import ./palette
import ./typeset

pub const columns = 48
pub const rows = 16

// The blank paper on each side of the text.
const edge = 2
const first_line_row = 3

pub fn draw(game: Game, selected: Size) -> Frame {
  var frame = Frame.new((game.level.puzzle.width + 2 * edge, rows))
  draw_paragraph(edit frame, game, selected)
  frame
}

// The margin is shaded, so that it can't be mistaken for spaces.
fn draw_paragraph(edit frame: Frame, game: Game, selected: Size) {
  puzzle = game.level.puzzle
  lines = game.lines()
  for row, line in lines {
    frame.put(0, first_line_row + row, "░".repeat(puzzle.width + 2 * edge), palette.margin)
    frame.put(edge, first_line_row + row, line, palette.paper)
  }

  spans = typeset.spans(lines)
  for slot in puzzle.open_slots() {
    ink = if game.wording[slot] is none { palette.paper } else { palette.new_word }
    style = Style { ..ink, underline: true, reverse: slot == selected and not game.is_won() }
    span = spans[slot]
    frame.put(
      edge + span.start,
      first_line_row + span.row,
      puzzle.word_at(game.wording, slot),
      style,
    )
  }
}
