// Reads the game's screen, in a window of 78 by 22, and spells the keys that aren't letters.
import extra/tui { Frame }
import server/scenarios { HostProcess }
import ./cells

pub const left = "\x1b[D"
pub const right = "\x1b[C"
pub const up = "\x1b[A"
pub const down = "\x1b[B"

pub const quit_question = "Quit and lose your progress? Press y to quit, or any other key to stay."

pub const book_question =
  "Change books and lose your progress? Press y to go, or any other key to stay."

// A frame, or a game that's showing one.
pub trait Screen { frame(self) -> Frame }

pub Frame is Screen {
  fn frame(self) -> Frame { self }
}

pub HostProcess is Screen {
  fn frame(self) -> Frame {
    var pane = tui.Pane.new(78, 22, 0)
    _ = pane.push(@terminal_output().bytes)
    pane.frame(0)
  }
}

pub fn line(screen: any Screen, row: Size) -> Text { screen.frame().text().lines()[row] }

pub fn status(screen: any Screen) -> Text { line(screen, 18) }

pub fn shows(screen: any Screen, text: Str) -> Bool { screen.frame().text().contains(text) }

pub fn shows_rules(screen: any Screen) -> Bool { shows(screen, "Press Enter to play") }

pub fn underlined(screen: any Screen) -> List<Text> {
  cells.styled(screen.frame(), style => style.underline)
}

pub fn selected(screen: any Screen) -> List<Text> {
  cells.styled(screen.frame(), style => style.reverse and style.underline)
}

// The bank lists its words too, so this looks only at the paragraph's.
pub fn has_word(screen: any Screen, word: Str) -> Bool { underlined(screen).has(word) }

pub fn has_star(screen: any Screen) -> Bool { line(screen, 0).contains("* · ·") }

pub fn is_won_with(screen: any Screen, word: Str) -> Bool {
  has_word(screen, word) and has_star(screen) and shows(screen, "This page is won.")
}
