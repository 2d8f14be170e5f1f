// These tests run the real main on a fake terminal. Time is simulated, so waiting takes no time.
// There's no folder for saves, so each game is "Not saved". For a disk, use machine.tests.
import sockets { FakeSignals }
import system { FakeEnv, FakeLog, FakeStdin, FakeStdout }
import unix { FakeTerminal }
import ./book

with Env = FakeEnv.new(),
  Log = FakeLog.new(),
  Signals = FakeSignals.new(),
  Stdin = FakeStdin { input: [], stays_open: true },
  Stdout, Console = FakeStdout.new(),
  Terminal = FakeTerminal.new()

test "q quits, and the terminal is put back" {
  // If the q were lost, the program would rightly keep running.
  run_as_written()
  Stdin.after(1s, "\r")
  Stdin.after(2s, "q")
  expect main() == 0 and Terminal.mode is :normal
  expect Stdout.out.contains("Printers") and Stdout.out.contains("Drops")
}

test "a stray q after a win doesn't end the game" {
  run_as_written()
  Stdin.after(1s, "\r ")
  Stdin.after(2s, "q")
  Stdin.after(3s, "\x03")
  expect main() == 130
  expect Stdout.out.contains("Quit and lose your progress?")
}

test "y quits from the question, and the terminal is put back" {
  run_as_written()
  Stdin.after(1s, "\r q")
  Stdin.after(2s, each("y", "Y"))
  expect main() == 0 and Terminal.mode is :normal
}

test "Ctrl-C and signals don't ask, or wait for an answer" {
  run_as_written()
  Stdin.after(1s, each("\r u", "\r uq"))
  if each(true, false) {
    Stdin.after(2s, "\x03")
    expect main() == 130
  } else {
    Signals.after(2s, :term)
    _ = main()
    expect Signals.exit_signal == :term
  }

  expect Terminal.mode is :normal
}

test "Ctrl-C isn't a success" {
  run_as_written()
  Stdin.after(1s, "\x03")
  expect main() == 130
}

test "the terminal is put back after SIGTERM" {
  run_as_written()  // If the signal were lost, the program would rightly keep running.
  Signals.after(1s, :term)
  _ = main()
  expect Terminal.mode is :normal and Signals.exit_signal == :term
}

test "it says so if there's no terminal" {
  Terminal.attached = false
  expect main() == 1 and Log.lines.any(line => line.contains("can't use the terminal"))
}

test "--seed chooses the puzzles" {
  run_as_written()
  Env.arguments = ["--seed", "7"]
  Stdin.after(1s, "\r")
  Stdin.after(2s, "q")
  expect main() == 0
  for entry in book.level(0, 7).puzzle.bank { expect Stdout.out.contains(entry.word) }
}

test "--seed reaches the pages that are turned to, and is 1 if it's left out" {
  run_as_written()
  seed = each(u64(1), u64(7), u64.max_value())
  if seed != 1 { Env.arguments = ["--seed", "{seed}"] }
  Stdin.after(1s, "\r")
  Stdin.after(2s, "n")
  Stdin.after(3s, "q")
  expect main() == 0
  for entry in book.level(1, seed).puzzle.bank { expect Stdout.out.contains(entry.word) }
}

test "a seed that isn't a whole number is refused" {
  run_as_written()
  Env.arguments = ["--seed", each("-1", "wet", "18446744073709551616")]
  expect main() == 2
}
