// What each key does, and when it works.
import extra/term_ui as ui
import extra/tui { Key }
import ./app { App, Exit }
import ./cursor { Direction }
import ./save { Request, Trouble }

const arrows: List<(Key, Direction)> = [
  (:left, :left),
  (:right, :right),
  (:up, :up),
  (:down, :down),
]

// Handles the key that was pressed, if there was one. `fits` says whether the window is large
// enough to show the game. Returns how the player is leaving this book, if she's now free to go.
pub fn handle(
  edit app: App,
  fits: Bool,
  ask_file: fn(Request) fails Trouble,
  is_busy: fn(u64) -> Bool,
) -> Exit? {
  // While a question is up, it takes every key, in a window of any size.
  if app.question is some(exit) and is_confirmed(edit app) { return exit }

  // Otherwise q works everywhere.
  if ui.is_pressed(:char('q')) { return leave(edit app, :quit, ask_file, is_busy) }

  // No other key works in a small window, since the player couldn't see what it did.
  if not fits { return none }
  if app.busy_seed is not none { forget_busy_seed_at_a_key(edit app) }

  // The rules take only the keys that close them, and the rest need a page.
  if app.shows_rules {
    handle_rules_keys(edit app)
  } else if chosen_book(app) is some(seed) {
    return leave(edit app, :book(seed), ask_file, is_busy)
  } else {
    handle_page_keys(edit app)
  }

  none
}

// Returns `exit`, or none if the player is being asked about it or has been refused.
fn leave(
  edit app: App,
  exit: Exit,
  ask_file: fn(Request) fails Trouble,
  is_busy: fn(u64) -> Bool,
) -> Exit? {
  app.save_before_leaving(ask_file)

  // A book that she can't have is refused at once, with no question.
  if exit is :book(seed) and is_busy(seed) {
    app.busy_seed = seed
    return none
  }

  if app.try_to_leave(exit) { exit } else { none }
}

// The question takes each key before the game can, and any answer takes it away.
fn is_confirmed(edit app: App) -> Bool {
  var is_yes = false
  ui.intercept_keys(event => {
    match event {
      :key(:char('c' | 'z'), :ctrl) => return false  // term_ui ends or suspends the program.
      :key(:char('y' | 'Y'), :plain) => is_yes = true
      :key(_, _) => {}
      else => return false
    }

    app.drop_question()
    true
  })

  is_yes
}

// The key goes on to do what it usually does.
fn forget_busy_seed_at_a_key(edit app: App) {
  ui.intercept_keys(event => {
    if event is :key(_, _) { app.busy_seed = none }
    false
  })
}

// The seeds go round, so 0 comes after the largest.
fn chosen_book(app: App) -> u64? {
  if ui.is_pressed(:char('>')) { return app.seed +% 1 }
  if ui.is_pressed(:char('<')) { return app.seed -% 1 }
  none
}

fn handle_rules_keys(edit app: App) {
  for key in [Key.enter, Key.escape, Key.char(' '), Key.char('?')] {
    if ui.is_pressed(key) { app.shows_rules = false }
  }
}

fn handle_page_keys(edit app: App) {
  for (key, direction) in arrows {
    if ui.is_pressed(key) { app.move(direction) }
  }

  for choice, digit in "123456789".char_list() {
    if ui.is_pressed(:char(digit)) { app.reword(:place(choice)) }
  }

  if ui.is_pressed(:char(' ')) { app.reword(:cycle) }
  if is_backspace_pressed() or ui.is_pressed(:char('0')) { app.reword(:restore) }
  if ui.is_pressed(:char('h')) { app.hint() }
  if ui.is_pressed(:char('u')) { app.undo() }
  if ui.is_pressed(:char('r')) { app.restart() }
  if ui.is_pressed(:enter) { app.go_on() }
  if ui.is_pressed(:char('n')) { app.turn(1) }
  if ui.is_pressed(:char('p')) { app.turn(-1) }
  if ui.is_pressed(:char('?')) { app.shows_rules = true }
}

// Some terminals send Backspace as Ctrl-H.
fn is_backspace_pressed() -> Bool {
  ui.is_pressed(:backspace) or ui.is_pressed(:char('h'), mods: :ctrl)
}
