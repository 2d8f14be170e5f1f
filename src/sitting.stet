// The book that's open in this window, together with its save.
import io
import system { Path }
import ./app { App }
import ./save { Trouble }
import ./storage { Hold, SaveFile }
import ./view

// Where saves are kept for the whole run, or why none are.
pub type Saves = kept_in(Path) | off(Trouble)

pub fn Saves.last_seed(self) -> u64? {
  if self is :kept_in(folder) { storage.last_seed(folder) } else { none }
}

// The right to open a book. It has a file unless the book can't be saved.
pub type Reservation { saves: Saves, seed: u64, file: SaveFile? = none }
  claim if @file is some(held) { held.seed == @seed and @saves is :kept_in(_) }

// Frees the book that was held, for this one. Returns none instead, and changes nothing, if it's
// still open in another window after `wait`.
pub fn reserve(saves: Saves, seed: u64, wait: Duration) -> Reservation? {
  var lock: io.Lock? = none
  if saves is :kept_in(folder) {
    lock = storage.lock(folder, seed, wait) catch e {
      if e.reason is :busy { return none }
      none
    }
  }

  Hold.move_to(seed, lock)
  Reservation.as_held(saves, seed)
}

fn Reservation.as_held(saves: Saves, seed: u64) -> Reservation {
  :kept_in(folder) = saves else return Reservation { saves, seed }
  Reservation { saves, seed, file: SaveFile.if_held(folder, seed) }
}

// A book, and the file that it's saved in unless saving is off.
pub type Sitting { app: App, saves: Saves, file: SaveFile? = none }
  // The file is always the open book's own, and a run with no saves never has one.
  claim if @file is some(held) { held.seed == @app.seed and @saves is :kept_in(_) }
  claim every method { identical(@saves, old @saves) }

pub fn Sitting.open(take reservation: Reservation) -> Sitting {
  Reservation { saves, seed, file } = take reservation
  var held = file else {
    trouble = if saves is :off(reason) { reason } else { Trouble.no_folder }
    return Sitting { app: App.new(seed, :off(trouble)), saves }
  }

  Sitting { app: held.open_book(), saves, file: held }
}

// Another window may have a free book's lock for a moment, to see if it's busy. The screen is
// frozen meanwhile, so this doesn't wait for long.
const time_to_let_go = 100ms

pub fn Sitting.show(edit self) {
  // A save is only ever written by the window that has its lock.
  claim before SaveFile.write(file, _) { Hold.has_lock(file.seed) returned true }

  @recover_hold()
  @play()
}

fn Sitting.play(edit self) {
  // Changes go into the save of the book that's open, and no other.
  claim before SaveFile.write(file, saved) {
    saved.seed == file.seed and file.seed == old @app.seed
  }

  next_book = view.show(
    edit @app,
    request => {
      edit file = @file else panic("saving is off in a game with no file")
      match request {
        :write(saved) => file.write(saved)
        :check => _ = file.check()
      }
    },
    seed => @saves is :kept_in(folder) and storage.is_busy(folder, seed),
  )

  if next_book is some(seed) { @change_book(seed) }
}

fn Sitting.change_book(edit self, seed: u64) {
  // She gets that book and its puzzles, or else she's told that it's busy and loses nothing.
  claim (@app.seed == seed and @app.has_puzzles_of(seed) and not @app.shows_rules)
    or (@app.busy_seed == seed and @app.is_same_game(old @app))

  // Opening a book is only looking.
  claim never uses files except [files.read, io.make_folders, io.lock]

  reservation = reserve(@saves, seed, time_to_let_go) else {
    @app.busy_seed = seed
    return
  }

  @enter(reservation)
}

// If an event panics, term_ui goes back to the book that was open before it, which may have been
// freed. So this takes that book again, or if it's too late for that, opens the one that's held.
fn Sitting.recover_hold(edit self) {
  if @is_held() { return }
  _ = reserve(@saves, @app.seed, time_to_let_go)
  if not @is_held() { @enter(Reservation.as_held(@saves, Hold.seed())) }
}

fn Sitting.is_held(self) -> Bool {
  Hold.seed() == @app.seed and (@file is none or Hold.has_lock(@app.seed))
}

fn Sitting.enter(edit self, reservation: Reservation) {
  proved require identical(reservation.saves, @saves)

  self = Sitting.open(reservation)
  @app.shows_rules = false
}
