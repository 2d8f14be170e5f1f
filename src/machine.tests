// Runs the real main on a simulated machine, with a disk of its own.
import io
import system { Path }
import server/scenarios {
  CommandResult, HostProcess, run_command, main_host, read_file_bytes, remove_file, set_disk_fault,
  start_command, wait, write_file,
}
import ./main
import ./screen { Screen, has_star, has_word, line, shows, status }

pub const replaced = "Not saved: another file is in the save's place"

pub const damage_message =
  "This book's save was damaged, so it starts afresh. The old file is kept."

pub const second_is_busy = "Seed 2 is already open in another window."

pub fn on_machine(settings: [Str] = ["XDG_STATE_HOME=state"], scene: fn()) {
  scenarios.run(main.main, autostart: false, settings: settings, scene)
}

// Opens a window of 78 by 22, and runs the game in it.
pub fn start(arguments: Str = "") -> HostProcess {
  game = start_command(arguments, has_terminal: true)
  game.resize(78, 22)
  wait(50ms)
  game
}

// Starts seed 1, which has to open afresh and say that its save is damaged.
pub fn start_damaged() -> HostProcess {
  game = start("--seed 1")
  expect shows(game, "Page 1:") and has_word(game, "wept") and not has_star(game)
  expect status(game) == damage_message and line(game, 1) == "Seed 1"
  game
}

// Time is simulated, and this is long enough for all but a wait for another window's lock.
pub fn press(game: HostProcess, keys: Str) -> Text {
  game.type_text(keys)
  wait(100ms)
  Screen.frame(game).text()
}

// Types the keys, the last of which has to end the game with status 0.
pub fn finish(game: HostProcess, keys: Str) {
  game.type_text(keys)
  expect game.wait_for_exit(1s) == 0
}

// What a game prints if it's started on a book that's open.
pub fn refusal(seed: u64) -> Text { "rain: seed {seed} is already open in another window\n" }

pub fn is_refused(seed: u64) -> Bool {
  run_command("--seed {seed}") == CommandResult { exit_code: 1, stderr: refusal(seed) }
}

pub fn save_file(seed: u64) -> Path { "state/rain/seed-{seed}" }

pub fn damaged_file(seed: u64, number: Int) -> Path { "{save_file(seed)}.damaged-{number}" }

pub fn lock_file(seed: u64) -> Path { "state/rain/.lock-{seed}" }

pub fn all_files() -> Map<Text, List<u8>> { main_host().edit_disk(disk => copy disk.files) }

pub fn save_of(seed: u64) -> List<u8>? { read_file_bytes(save_file(seed).display()) }

pub fn copy_of_save(seed: u64) -> List<u8> { save_of(seed) else panic("it was saved") }

pub fn set_aside(seed: u64, number: Int) -> List<u8>? {
  read_file_bytes(damaged_file(seed, number).display())
}

pub fn overwrite_save(seed: u64, contents: [u8]) { write_file(save_file(seed).display(), contents) }

pub fn delete_save(seed: u64) { remove_file(save_file(seed).display()) }

pub fn put_folder_in_place_of_save(seed: u64) {
  main_host().run_function(() => io.make_folders(save_file(seed)))
}

// The game may not touch these files, and may touch all others.
pub fn deny(files: [Path]) {
  main_host().edit_disk(disk => disk.denied = files.map(file => file.display()))
}

// Whatever touches this book's save hangs, until the disk's fault is changed.
pub fn stall_save(seed: u64) { set_disk_fault(:stalled(save_file(seed).display())) }
