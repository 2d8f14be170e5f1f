// The folder of saves. This is the only module that touches a file.
import io
import settings
import system { Path }
import ./app { App }
import ./save { Save, Trouble }

// Returns none if the environment names no place for it.
pub fn folder() -> Path? {
  (settings.path("XDG_STATE_HOME/rain") else settings.path("HOME/.local/state/rain")) catch _ {
    none
  }
}

// One book's save.
pub type SaveFile { folder: Path, seed: u64 }

pub fn SaveFile.new(folder: Path, seed: u64) -> SaveFile { SaveFile { folder, seed } }

fn SaveFile.path(self) -> Path { "{@folder}/seed-{@seed}" }

fn SaveFile.read(self) -> List<u8>? {
  io.read(@path()) catch io.Error { reason: :missing, .. } { none }
}

// Returns the book as it was left, or else afresh. Saving is off if it could replace a file that
// hasn't been read.
pub fn SaveFile.open_book(edit self) -> App {
  io.make_folders(@folder) catch _ { return App.new(@seed, :off(:no_folder)) }
  found = @read() catch _ { return App.new(@seed, :off(:unreadable)) }
  contents = found else return App.new(@seed, :up_to_date)
  if save.decode(contents) is some(saved) and App.resume(saved, @seed) is some(resumed) {
    return resumed
  }

  App.new(@seed, :off(:unreadable))
}

// If this fails, or the game is killed in the middle of it, the file is still a whole save.
pub fn SaveFile.write(edit self, saved: Save) {
  io.save(@path(), save.encode(saved)) catch e {
    fail if e.reason is :full { Trouble.disk_full } else { Trouble.unwritable }
  }
}
