// The book that's open in this window, together with its save.
//
// The window's one lock is kept in storage.Hold, and only `move_hold` moves it. That happens as the
// game starts, just before another book opens, and to take a book back after a panic.
import io
import system { Path }
import ./app { App }
import ./save { Trouble }
import ./storage { Hold, SaveFile }
import ./view

// Where saves are kept for the whole run, or why none are.
pub type Saves = kept_in(Path) | off(Trouble)

pub fn Saves.last_seed(self) -> u64? {
  if self is :kept_in(folder) { storage.last_seed(folder) } else { none }
}

// A game that has just been ended may take a moment to let go of its lock.
const wait_at_start = 500ms

// Another window may have a free book's lock for a moment, to see if it's busy. The screen is
// frozen meanwhile, so this doesn't wait for long.
const wait_in_play = 100ms

// Returns false if the book is open in another window.
pub fn hold_first_book(saves: Saves, seed: u64) -> Bool { move_hold(saves, seed, wait_at_start) }

// Holds this book, and frees the last. Returns false instead, and changes nothing, if it's still
// open in another window after `wait`. If saving is off or the folder can't be used, the book is
// held with no lock.
fn move_hold(saves: Saves, seed: u64, wait: Duration) -> Bool {
  var lock: io.Lock? = none
  if saves is :kept_in(folder) {
    lock = storage.lock(folder, seed, wait) catch e {
      if e.reason is :busy { return false }
      none
    }
  }

  Hold.move_to(seed, lock)
  true
}

// A book, and its file if the window had the book's lock as it opened.
pub type Sitting { app: App, saves: Saves, file: SaveFile? = none }
  // The file is always the open book's own, and a run with no saves never has one.
  claim if @file is some(held) { held.seed == @app.seed and @saves is :kept_in(_) }
  claim every method { identical(@saves, old @saves) }

// Opens a book that the hold has been moved to.
pub fn Sitting.open(saves: Saves, seed: u64) -> Sitting {
  match saves {
    :off(reason) => Sitting { app: App.new(seed, :off(reason)), saves }
    :kept_in(folder) => {
      var file = SaveFile.if_held(folder, seed)
        else return Sitting { app: App.new(seed, :off(:no_folder)), saves }
      Sitting { app: file.open_book(), saves, file }
    }
  }
}

pub fn Sitting.show(edit self) {
  // A save is only ever written by the window that has its lock.
  claim before SaveFile.write(file, _) { Hold.has_lock(file.seed) returned true }

  if not @is_held() { @recover_hold() }
  if @show_book() is some(next_seed) { @change_book(next_seed) }
}

// Returns the seed that the player is leaving for. This is apart from `show` so that its claim can
// name the open book, which the steps before and after it may change.
fn Sitting.show_book(edit self) -> u64? {
  // Changes go into the save of the book that's open, and no other.
  claim before SaveFile.write(file, saved) {
    saved.seed == file.seed and file.seed == old @app.seed
  }

  view.show(
    edit @app,
    request => {
      edit file = @file else panic("saving is off in a game with no file")
      match request {
        :write(saved) => file.write(saved)
        :check => _ = file.check()
      }
    },
    seed => @saves is :kept_in(folder) and storage.is_busy(folder, seed),
  )
}

fn Sitting.change_book(edit self, seed: u64) {
  // She gets that book and its puzzles, or else she's told that it's busy and loses nothing.
  claim (@app.seed == seed and @app.has_puzzles_of(seed) and not @app.shows_rules)
    or (@app.busy_seed == seed and @app.is_same_game(old @app))

  // Opening a book is only looking.
  claim never uses files except [files.read, io.make_folders, io.lock]

  if move_hold(@saves, seed, wait_in_play) { @enter(seed) } else { @app.busy_seed = seed }
}

fn Sitting.is_held(self) -> Bool {
  Hold.seed() == @app.seed and (@file is none or Hold.has_lock(@app.seed))
}

// If an event panics, term_ui goes back to the book that was open before it, but the hold may have
// moved on. This moves it back, since a book that always panics would otherwise trap the window.
fn Sitting.recover_hold(edit self) {
  if not move_hold(@saves, @app.seed, wait_in_play) {
    // Another window has taken her book, so she goes on to the one that's held.
    @enter(Hold.seed())
  } else if not @is_held() {
    // Her book came back without its lock, so it opens again with saving off.
    @enter(@app.seed)
  }
}

fn Sitting.enter(edit self, seed: u64) {
  self = Sitting.open(@saves, seed)
  @app.shows_rules = false
}
