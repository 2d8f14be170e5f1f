// What the screen shows.
import extra/term_ui as ui
import extra/tui { Frame, Style }
import ./app { App, Exit, Notice }
import ./book
import ./game { Game, Refusal }
import ./garden
import ./keyboard
import ./palette
import ./rules_screen
import ./save { Request, Trouble }
import ./scene

const columns = 78
const rows = 22
const body_row = 2
const side_column = scene.columns + 3
const beat_time = 125ms

table question_for(exit: Exit) -> Str {
  :quit    => "Quit and lose your progress? Press y to quit, or any other key to stay."
  :book(_) => "Change books and lose your progress? Press y to go, or any other key to stay."
}

// This runs again after every key or timer, so it changes the state only inside a handler.
// `ask_file` reaches the book's save, and `is_busy` says whether another window has a seed's book
// open. Returns the seed of the book to open next, if the player is leaving this one.
pub fn show(edit app: App, ask_file: fn(Request) fails Trouble, is_busy: fn(u64) -> Bool) -> u64? {
  claim app.seed == old app.seed

  var next_book: u64? = none
  ui.with_size((width, height) => {
    fits = width >= columns and height >= rows
    match keyboard.handle(edit app, fits, ask_file, is_busy) {
      some(:quit) => ui.quit()
      some(:book(seed)) => next_book = seed
      none => {}
    }

    // This comes between the keys and the drawing, so that a change is saved before it shows.
    if app.saving is :due { app.save(ask_file) }

    if fits { show_game(app) } else { show_small_window(app) }
  })

  next_book
}

fn show_small_window(app: App) {
  if app.question is some(exit) {
    ui.text(question_for(exit), style: palette.bad)
  } else {
    ui.label("The window is too small.")
    ui.label("It needs {columns} by {rows}.")
  }
}

fn show_game(app: App) {
  // The timer's only job is to make the view run again.
  _ = ui.every("rain", beat_time)
  beat = ui.elapsed().ms() / beat_time.ms()
  ui.canvas((edit frame) => {
    frame.put_frame((frame.columns - columns) / 2, (frame.rows - rows) / 2, draw(app, beat))
  })
}

fn draw(app: App, beat: Int) -> Frame {
  var frame = Frame.new((columns, rows))
  if app.shows_rules {
    rules_screen.draw(edit frame, beat)
    if app.question is some(exit) {
      frame.put(0, rows - 1, question_for(exit), palette.bad)
    } else {
      frame.put(0, rows - 1, "Press Enter to play, or q to quit.", palette.good)
    }

    return frame
  }

  draw_heading(edit frame, app)
  page = scene.draw(app.game, app.selected, beat)
  frame.put_frame((scene.columns - page.columns) / 2, body_row, page)
  frame.put_frame(side_column, body_row, draw_bank(app.game, app.selected))
  draw_status(edit frame, app)
  for row, line in foot(app.game.is_won()) { frame.put(0, rows - 2 + row, line, palette.faint) }
  frame
}

// Returns the two lines of keys at the foot of a page.
fn foot(is_won: Bool) -> [Str; 2] {
  if is_won {
    [
      "This page is won. Press u or r to change its words again.",
      "u undo   r restart   n/p turn the page   </> book   ? rules   q quit",
    ]
  } else {
    [
      "arrows choose a word   1-9 swap it   space try the next   0 put it back",
      "u undo   r restart   h hint   n/p turn the page   </> book   ? rules   q quit",
    ]
  }
}

// There's a mark for each page, which is a star once it's solved.
fn draw_heading(edit frame: Frame, app: App) {
  frame.put(0, 0, "Page {app.page + 1}: {book.recipes[app.page].title}", palette.strong)
  seed = "Seed {app.seed}"
  frame.put(0, 1, seed, palette.faint)
  if app.saving.trouble() is some(trouble) {
    frame.put(seed.size + 3, 1, "Not saved: {trouble.reason}", palette.bad)
  }

  for page in 0..book.recipes.size {
    (mark, style) = if app.solved.has(page) { ("*", palette.good) } else { ("·", palette.plain) }
    frame.put(side_column + 2 * page, 0, mark, Style { ..style, reverse: page == app.page })
  }
}

// Each word that fits the selected slot shows how many letters it would add. A page that's won
// takes no edits, so it offers none.
fn draw_bank(game: Game, selected: Size) -> Frame {
  var frame = Frame.new((columns - side_column, scene.rows))
  puzzle = game.level.puzzle
  used = puzzle.max_changes - game.changes_left()
  frame.put(0, 0, "Changes", palette.strong)
  marks = "● ".repeat(used) + "○ ".repeat(game.changes_left())
  frame.put(0, 1, "{marks} {used} of {puzzle.max_changes} used", palette.plain)

  frame.put(0, 3, "Word bank", palette.strong)
  current = puzzle.word_at(game.wording, selected)
  is_open = not game.is_won()
  for choice, entry in puzzle.bank {
    is_lit = is_open and puzzle.fits(selected, choice)
    note = if game.wording.has(choice) {
      "used"
    } else if is_lit {
      signed(entry.word.size - current.size)
    } else {
      ""
    }

    line = "{choice + 1} {entry.word.pad_end(11)}{entry.kind.name.pad_end(9)}{note}"
    frame.put(0, 4 + choice, line, if is_lit { palette.plain } else { palette.faint })
  }

  if is_open and game.wording[selected] is not none {
    opening = puzzle.slots[selected].word
    line = "0 {opening.pad_end(11)}put back {signed(opening.size - current.size)}"
    frame.put(0, 5 + puzzle.bank.size, line, palette.plain)
  }

  frame
}

fn signed(number: Int) -> Text {
  if number < 0 { "{number}" } else { "+{number}" }
}

table explain(refusal: Refusal) -> Str {
  :does_not_fit    => "The bank has no such word of this kind. Try one that's lit."
  :no_changes_left => "No changes are left. Choose a changed word, and press 0 to put it back."
  :none_free       => "Every word of this kind is in use. Press its number to move it here."
}

fn describe(notice: Notice, game: Game, selected: Size) -> Text {
  level = game.level
  current = level.puzzle.word_at(game.wording, selected)
  match notice {
    :refused(refusal) => explain(refusal)
    :damaged_save => "This book's save was damaged, so it starts afresh. The old file is kept."
    :nudge => "The hidden paragraph doesn't have \"{current}\" here. Press h for more."
    :answer => {
      key = if level.solution[selected] is some(choice) { choice + 1 } else { 0 }
      "Press {key} for \"{level.puzzle.word_at(level.solution, selected)}\"."
    }
  }
}

fn draw_status(edit frame: Frame, app: App) {
  row = body_row + scene.rows
  if app.question is some(exit) {
    frame.put(0, row, question_for(exit), palette.bad)
  } else if app.busy_seed is some(seed) {
    frame.put(0, row, "Seed {seed} is already open in another window.", palette.bad)
  } else if app.game.is_won() {
    next = if app.is_finished() {
      "That's the whole book. The End."
    } else {
      "Press Enter to go on."
    }

    frame.put(0, row, "Every flower is watered, and the ink is dry! {next}", palette.good)
  } else if app.notice is some(notice) {
    style = if notice is :refused(_) | :damaged_save { palette.bad } else { palette.strong }
    frame.put(0, row, describe(notice, app.game, app.selected), style)
  } else {
    frame.put(0, row, progress(app.game), palette.plain)
  }
}

fn progress(game: Game) -> Text {
  planted = game.level.puzzle.garden
  rain = garden.landings(game.lines(), planted.clouds)
  watered = planted.flowers.count(flower => garden.is_wet(flower, rain))
  ink = if garden.is_wet(planted.inkwell, rain) {
    "Rain is getting in the ink!"
  } else {
    "The ink is dry."
  }

  "Flowers watered: {watered} of {planted.flowers.size}. {ink}"
}
