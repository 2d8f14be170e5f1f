// rain
//
// Rain Through the Paragraph, a puzzle for the terminal.
import cli
import io
import screen_io { ScreenIo }
import terminal
import extra/term_ui as ui
import ./app { App }
import ./save { Trouble }
import ./storage { SaveFile }
import ./view

// Reword a paragraph so that rain trickles through its spaces to the flowers.
data Options {
  seed: u64?,     // each number is a book of different puzzles (default: the one saved last, or 1)
  no_save: Bool,  // start afresh, and neither read nor write any save
}

Options is cli.Cli { seed as "--seed N", no_save as "--no-save" }

const default_seed: u64 = 1

// How long the program has to finish after a signal such as SIGTERM.
const time_to_stop = 5s

// A book, and the file that it's saved in unless saving is off.
data Sitting { app: App, file: SaveFile? = none }

fn Sitting.show(edit self) {
  view.show(edit @app, saved => {
    edit file = @file else panic("saving is off in a game with no file")
    file.write(saved)
  })
}

// Takes over the terminal, runs the view until it ends, and then puts the terminal back.
fn run_on_screen(open: fn() -> Sitting) -> ui.Ending {
  (ending, received) = terminal.full_screen(time_to_stop, screen => with ScreenIo = screen.io() {
    var sitting = open()
    ui.run(
      edit sitting,
      ui.Options { uses_mouse: false },
      (edit draft, edit provider) => with ui.View = edit provider { draft.show() },
    )
  })

  // If a signal stopped the program, it exits by that signal once main has returned.
  if received is some(signal) { Signals.exit_with_signal(signal) }
  ending
}

// `open` is called only once there's a screen to show the book on.
fn play(open: fn() -> Sitting) -> u8 {
  ending = run_on_screen(open) catch e { return io.report(1, "rain: can't use the terminal: {e}") }

  match ending {
    :quit => 0
    :interrupted => 130  // as a shell reports Ctrl-C
  }
}

fn play_unsaved(seed: u64, trouble: Trouble) -> u8 {
  play(() => Sitting { app: App.new(seed, :off(trouble)) })
}

fn main() -> u8 {
  options = cli.read<Options>("rain") catch e { return cli.report(e) }
  if options.no_save {
    return play_unsaved(options.seed else default_seed, :turned_off)
  }

  folder =
    storage.find_folder() else return play_unsaved(options.seed else default_seed, :no_folder)
  seed = options.seed else storage.last_seed(folder) else default_seed
  _lock = storage.lock(folder, seed) catch e {
    if e.reason is not :busy { return play_unsaved(seed, :no_folder) }
    return io.report(1, "rain: seed {seed} is already open in another window")
  }

  play(() => {
    var file = SaveFile.new(folder, seed)
    Sitting { app: file.open_book(), file }
  })
}
