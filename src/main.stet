// rain
//
// Rain Through the Paragraph, a puzzle for the terminal.
import cli
import io
import screen_io { ScreenIo }
import terminal
import extra/term_ui as ui
import ./sitting { Saves, Sitting }
import ./storage { HeldBook, Hold }

// Reword a paragraph so that rain trickles through its spaces to the flowers.
data Options {
  seed: u64?,     // each number is a book of different puzzles (default: the one saved last, or 1)
  no_save: Bool,  // start afresh, and neither read nor write any save
}

Options is cli.Cli { seed as "--seed N", no_save as "--no-save" }

const default_seed: u64 = 1

// How long the program has to finish after a signal such as SIGTERM.
const time_to_stop = 5s

// Takes over the terminal, runs the view until it ends, and then puts the terminal back.
fn run_on_screen(saves: Saves, seed: u64) -> ui.Ending {
  (ending, received) = terminal.full_screen(time_to_stop, screen => with ScreenIo = screen.io() {
    // The book is opened only once there's a screen to show it on.
    var current = Sitting.open(saves, seed)
    ui.run(
      edit current,
      ui.Options { uses_mouse: false },
      (edit draft, edit provider) => with ui.View = edit provider { draft.show() },
    )
  })

  // If a signal stopped the program, it exits by that signal once main has returned.
  if received is some(signal) { Signals.exit_with_signal(signal) }
  ending
}

fn run_game(saves: Saves, seed: u64) -> u8 {
  if not sitting.hold_first_book(saves, seed) {
    return io.report(1, "rain: seed {seed} is already open in another window")
  }

  ending = run_on_screen(saves, seed) catch e {
    return io.report(1, "rain: can't use the terminal: {e}")
  }

  match ending {
    :quit => 0
    :interrupted => 130  // as a shell reports Ctrl-C
  }
}

fn find_saves(options: Options) -> Saves {
  if options.no_save { return :off(:turned_off) }
  :kept_in(storage.find_folder() else return :off(:no_folder))
}

fn main() -> u8 {
  options = cli.read<Options>("rain") catch e { return cli.report(e) }
  saves = find_saves(options)
  seed = options.seed else saves.last_seed() else default_seed
  with Hold = HeldBook.new(seed) { run_game(saves, seed) }
}
