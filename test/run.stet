// Types into the built program, PROGRAM, on a terminal of its own, and checks what it draws.
//
// Keep this to what only the built program shows. Test whole screens with a ui.Session.
import exec
import io
import settings
import tasks
import extra/tui
import /src/game { Move }
import /src/save { Save, SavedPage }

type Window { child: exec.Child, screen: tui.Pane }

fn Window.open() -> Window {
  program = settings.program("PROGRAM") else panic("PROGRAM isn't set")
  options = exec.Start {
    input: :terminal,
    output: :terminal,
    rows: 24,
    columns: 80,
    input_permit: exec.any_input(),
    // A script starts in an empty folder, so this keeps it away from anyone's own saves.
    settings: [exec.EnvVar { name: "XDG_STATE_HOME", value: "state" }],
  }

  :started(child) = exec.start(program, options) else panic("it didn't start")
  Window { child, screen: tui.Pane.new(80, 24, 0) }
}

// Types the keys, and plays the program's output on a terminal emulator until that shows `text`.
fn Window.press(edit self, keys: Str, text: Str) {
  terminal = Exec.stream(@child, :input) else panic("it has no terminal")
  terminal.add(keys.bytes)
  while not @screen.frame(0).text().contains(text) {
    output = tasks.limit_waits(10s, () => terminal.next()) catch _ { none }
    _ = @screen.push(output else panic("it didn't show {text}, but {@screen.frame(0).text()}"))
  }
}

fn Window.quit(self) {
  terminal = Exec.stream(@child, :input) else panic("it has no terminal")
  terminal.add("q".bytes)

  // Read to the end, since it can't end while the terminal's buffer is full.
  while tasks.limit_waits(10s, () => terminal.next()) is not none {}
  if not exec.wait_for_end(@child) is :exited(0) { panic("it didn't end cleanly") }
}

fn play_and_come_back() {
  var first = Window.open()
  first.press("", "Press Enter to play")
  first.press("\r", "0 of 1 used")
  first.press(" ", "1 of 1 used")

  // The last page is among the slowest to build.
  first.press("p", "Page 12")
  first.quit()

  var second = Window.open()
  second.press("", "Page 12")
  second.press("n", "This page is won.")
  second.quit()
}

// The save puts "thimble" for "kite" on page 1 of seed 1, and takes it out again, 5,000 times.
fn undo_a_long_history() {
  var pages = List.filled(12, SavedPage {})
  pages[0].moves =
    List.filled_by(10_000, step => if step % 2 == 0 { Move.place(12, 0) } else { :restore(12) })
  io.save("state/rain/seed-1", save.encode(Save { seed: 1, open_page: 0, pages }))

  var window = Window.open()
  window.press("", "0 of 1 used")
  began = Clock.monotonic()
  for _ in 0..50 {
    window.press("u", "1 of 1 used")
    window.press("u", "0 of 1 used")
  }

  each_key = (Clock.monotonic() - began) / 100
  if each_key > 100ms { panic("a key took {each_key}") }
  window.quit()

  saved = save.decode(io.read("state/rain/seed-1")) else panic("the save is damaged")
  if saved.pages[0].moves.size != 9900 { panic("it didn't save each undo") }
}

// The second window opens seed 1, which is still the last that was saved.
fn change_books_in_two_windows() {
  var first = Window.open()
  first.press("", "Seed 1")
  first.press(">", "Seed 2")

  var second = Window.open()
  second.press("", "Seed 1")
  second.press(">", "Seed 2 is already open in another window.")

  // This is ten seconds of a held key.
  began = Clock.monotonic()
  second.press("{">".repeat(300)}?", "Press Enter to play")
  each_key = (Clock.monotonic() - began) / 300
  if each_key > 20ms { panic("a refusal took {each_key}") }
  second.press("\r", "Seed 1")

  first.press(">".repeat(300), "Seed 302")
  second.press(">1", "This page is won.")
  first.quit()
  second.quit()
}

fn main() {
  play_and_come_back()
  undo_a_long_history()
  change_books_in_two_windows()
}
