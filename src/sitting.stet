// The book that's open in this window, together with its save.
import system { Path }
import ./app { App }
import ./save { Trouble }
import ./storage { SaveFile }
import ./view

// Where saves are kept for the whole run, or why none are.
pub type Saves = kept_in(Path) | off(Trouble)

pub fn Saves.last_seed(self) -> u64? {
  if self is :kept_in(folder) { storage.last_seed(folder) } else { none }
}

// The right to open a book. It has a file unless the book can't be saved.
pub type Reservation { saves: Saves, seed: u64, file: SaveFile? = none }

// Returns none if the book is still open in another window after `wait`.
pub fn reserve(saves: Saves, seed: u64, wait: Duration) -> Reservation? {
  :kept_in(folder) = saves else return Reservation { saves, seed }
  file = SaveFile.lock(folder, seed, wait) catch e {
    return if e.reason is :busy { none } else { Reservation { saves, seed } }
  }

  Reservation { saves, seed, file }
}

// A book, and the file that it's saved in unless saving is off.
pub type Sitting { app: App, saves: Saves, file: SaveFile? = none }

pub fn Sitting.open(take reservation: Reservation) -> Sitting {
  Reservation { saves, seed, file } = take reservation
  var held = file else {
    trouble = if saves is :off(reason) { reason } else { Trouble.no_folder }
    return Sitting { app: App.new(seed, :off(trouble)), saves }
  }

  Sitting { app: held.open_book(), saves, file: held }
}

pub fn Sitting.show(edit self) {
  view.show(edit @app, saved => {
    edit file = @file else panic("saving is off in a game with no file")
    file.write(saved)
  })
}
