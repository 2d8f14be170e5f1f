// The book that's open in this window, together with its save.
import system { Path }
import extra/term_ui as ui
import ./app { App }
import ./save { Trouble }
import ./storage { Locks, SaveFile }
import ./view

// Where saves are kept for the whole run, or why none are.
pub type Saves = kept_in(Path) | off(Trouble)

pub fn Saves.last_seed(self) -> u64? {
  if self is :kept_in(folder) { storage.last_seed(folder) } else { none }
}

// The right to open a book. It has a file unless the book can't be saved.
pub type Reservation { saves: Saves, seed: u64, file: SaveFile? = none }

// Returns none if the book is still open in another window after `wait`.
pub fn reserve(saves: Saves, seed: u64, wait: Duration) -> Reservation? {
  :kept_in(folder) = saves else return Reservation { saves, seed }
  file = SaveFile.lock(folder, seed, wait) catch e {
    return if e.reason is :busy { none } else { Reservation { saves, seed } }
  }

  Reservation { saves, seed, file }
}

// A book, and the file that it's saved in unless saving is off.
pub type Sitting { app: App, saves: Saves, file: SaveFile? = none }

pub fn Sitting.open(take reservation: Reservation) -> Sitting {
  Reservation { saves, seed, file } = take reservation
  var held = file else {
    trouble = if saves is :off(reason) { reason } else { Trouble.no_folder }
    return Sitting { app: App.new(seed, :off(trouble)), saves }
  }

  Sitting { app: held.open_book(), saves, file: held }
}

// The screen is frozen while it waits for another window to let go of a book, so it doesn't wait
// for long.
const time_to_let_go = 100ms

pub fn Sitting.show(edit self) {
  @release_other_books()
  next_book = view.show(
    edit @app,
    saved => {
      edit file = @file else panic("saving is off in a game with no file")
      file.write(saved)
    },
    seed => @saves is :kept_in(folder) and storage.is_busy(folder, seed, time_to_let_go),
  )

  if next_book is some(seed) { @change_book(seed) }
}

fn Sitting.change_book(edit self, seed: u64) {
  reservation = reserve(@saves, seed, time_to_let_go) else {
    @app.busy_seed = seed
    return
  }

  self = Sitting.open(reservation)
  @app.shows_help = false
}

// If an event panics, term_ui goes back to the book that was open before it. So a book that's been
// left stays locked until the next event, which a timer brings at once unless a key comes first.
fn Sitting.release_other_books(self) {
  if not Locks.has_other_than(@app.seed) { return }
  if ui.every("release", 1ms) { Locks.keep_only(@app.seed) }
  ui.intercept_keys(_ => {
    Locks.keep_only(@app.seed)
    false
  })
}
