// The folder of saves. This is the only module that touches a file.
import file_changes { Snapshot }
import io
import settings
import system { Path }
import ./app { App }
import ./save { Save, Trouble }

// Returns none if the environment names no place for it.
pub fn find_folder() -> Path? {
  (settings.path("XDG_STATE_HOME/rain") else settings.path("HOME/.local/state/rain")) catch _ {
    none
  }
}

// `inside` refuses a pipe, which would hang the game, and a link, which could lead to a save.
fn last_path(folder: Path) -> Path { folder.inside("last") else panic("it's a plain name") }

// Returns the seed of the book that was saved last, or none if there's no telling. A file that's
// been cut short has no newline, so 71 can't pass for 7.
pub fn last_seed(folder: Path) -> u64? {
  text = io.read_text(last_path(folder)) catch _ { return none }
  (try text.strip_suffix("\n")).to_u64()
}

// The book itself is safe by now, so a failure here only means that there's no telling which was
// last.
fn record_last_seed(folder: Path, seed: u64) {
  if last_seed(folder) == seed { return }
  io.save(last_path(folder), "{seed}\n") catch _ {
    io.remove(last_path(folder)) catch _ {}
  }
}

// The book that this window has gone to, and the lock that keeps other windows out of it. It's
// behind a port because term_ui copies the game's state for each event, and a lock can't be copied.
// It has a seed of its own because a panic takes that state back, and doesn't take back the lock.
pub shared port Hold = HeldBook { move_to, seed, has_lock }

// There's room for only one lock, so to go to a book is to free the last. A book that can't be
// saved has none.
pub type HeldBook { book: u64, lock: io.Lock? = none }

pub fn HeldBook.new(seed: u64) -> HeldBook { HeldBook { book: seed } }

fn HeldBook.move_to(edit self, seed: u64, take lock: io.Lock?) {
  self = HeldBook { book: seed, lock }
}

fn HeldBook.seed(self) -> u64 { @book }

fn HeldBook.has_lock(self, seed: u64) -> Bool { @book == seed and @lock is not none }

// The lock has a file of its own, since each write puts a new file in the save's place.
fn lock_path(folder: Path, seed: u64) -> Path { "{folder}/.lock-{seed}" }

// Returns true if another window has the book open. This makes no file, and keeps no lock. It looks
// with a shared one, so two windows that look together don't take each other for the book's holder.
pub fn is_busy(folder: Path, seed: u64) -> Bool {
  claim before io.lock(_, wait, _) { wait == 0s }  // A key that's held asks again and again.

  {
    if io.exists(lock_path(folder, seed)) {
      _lock = io.lock(lock_path(folder, seed), 0s, shared: true)
    }

    false
  } catch e {
    e.reason is :busy
  }
}

// Makes the folder if it's missing. Fails with :busy if the book is still open in another window
// after `wait`.
pub fn lock(folder: Path, seed: u64, wait: Duration) -> io.Lock {
  claim if succeeds { io.lock returned _ }

  io.make_folders(folder)
  io.lock(lock_path(folder, seed), wait)
}

// What a save's file may hold, if only this game has written it since it was read.
type Expected =
  | own(List<List<u8>>)  // There's more than one choice only after a write that failed.
  | damaged(List<u8>)    // The book opened with this, and it's still to be set aside.

fn Expected.allows(self, contents: List<u8>) -> Bool {
  match self {
    :own(choices) => choices.has(contents)
    :damaged(damage) => damage == contents
  }
}

// One book's save.
pub type SaveFile { folder: Path, pub readonly seed: u64, expected: Expected = :own([]) }
  claim every method { @seed == old @seed }

// Returns none unless this window has the book's lock.
pub fn SaveFile.if_held(folder: Path, seed: u64) -> SaveFile? {
  claim if result is some(file) { file.seed == seed and Hold.has_lock(seed) returned true }

  if Hold.has_lock(seed) { SaveFile { folder, seed } } else { none }
}

fn SaveFile.path(self) -> Path { "{@folder}/seed-{@seed}" }

fn SaveFile.read(self) -> List<u8>? {
  io.read(@path()) catch io.Error { reason: :missing, .. } { none }
}

// Returns the book as it was left, or else afresh. Saving is off if it could replace a file that
// hasn't been read.
pub fn SaveFile.open_book(edit self) -> App {
  claim result.seed == @seed and result.has_puzzles_of(@seed)

  // Just looking changes no file.
  claim never uses files except [files.read]

  found = @read() catch _ { return App.new(@seed, :off(:unreadable)) }
  contents = found else return App.new(@seed, :untouched)
  if save.decode(contents) is some(saved) and App.resume(saved, @seed) is some(resumed) {
    @expected = :own([contents])
    return resumed
  }

  @expected = :damaged(contents)
  App.after_damage(@seed)
}

// Gives the file the first name that's free, of seed-7.damaged-1, seed-7.damaged-2 and so on.
fn SaveFile.set_aside(self) {
  var number = 0
  loop {
    number += 1
    io.rename_new(
      @path(),
      "{@folder}/seed-{@seed}.damaged-{number}",
      durable: false,  // A sync before the rename would leave time for another file to arrive.
    ) catch io.Error { reason: :exists, .. } {
      continue
    }

    return io.sync(@folder)
  }
}

// Returns what the file holds, or none if there's no file. Fails if anything else is in its place.
// The lock doesn't stop the player from copying a save in, or from deleting the lock's own file.
pub fn SaveFile.check(self) -> List<u8>? {
  claim if succeeds and result is some(there) {
    match @expected {
      :own(choices) => choices.has(there)
      :damaged(damage) => damage == there
    }
  }

  claim never uses files except [files.read]

  found = @read() catch _ { fail Trouble.unreadable }
  if found is some(there) and not @expected.allows(there) { fail Trouble.replaced }

  // A link that leads nowhere reads as missing.
  if found is none and (io.exists(@path()) catch _ { fail Trouble.unreadable }) {
    fail Trouble.unwritable
  }

  found
}

// Saves the book, and records it as the last. If this fails, or the game is killed in the middle of
// it, the file is still a whole save.
pub fn SaveFile.write(edit self, saved: Save) {
  // Once a save is written, no earlier one passes for the game's own.
  claim if succeeds {
    @expected is :own([contents]) and save.decode(contents) == saved
  }

  // It only ever replaces a save of its own, and so never a damaged one.
  claim before Snapshot.replace_if_unchanged(snapshot, _, _, _) {
    if snapshot.bytes is some(there) { old @expected is :own(choices) and choices.has(there) }
  }

  claim never uses files except [
    files.read,
    io.make_folders,
    Snapshot.replace_if_unchanged,
    SaveFile.set_aside,
    record_last_seed,
  ]

  own_save = @make_way()
  @replace(own_save, save.encode(saved))
  record_last_seed(@folder, @seed)
}

// Sets a damaged save aside. Returns the game's own save if that's in the file, or none if there's
// no file now.
fn SaveFile.make_way(self) -> List<u8>? {
  found = try @check()
  if @expected is :own(_) { return found }
  @set_aside() catch _ { fail Trouble.not_set_aside }
  none
}

// Puts `contents` in the place of `found`, and notes what the file may hold afterwards.
fn SaveFile.replace(edit self, take found: List<u8>?, take contents: List<u8>) {
  snapshot = Snapshot { bytes: found }
  {
    if snapshot.bytes is none { io.make_folders(@folder) }

    // This looks again once the new file is synced, since that can take a while.
    snapshot.replace_if_unchanged(@path(), contents)
  } catch e {
    // A write that fails may still have taken the file's place.
    @expected = :own(if snapshot.bytes is some(there) { [there, contents] } else { [contents] })
    fail trouble_for(e)
  }

  @expected = :own([contents])
}

fn trouble_for(error: io.Error) -> Trouble {
  match error.reason {
    :changed => :replaced
    :full => :disk_full
    else => :unwritable
  }
}
