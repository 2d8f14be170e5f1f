// Keeping a book in its save, in the real main on a simulated machine. damaged_saves.tests,
// replaced_saves.tests and save_model.tests have what else can happen to the file.
import sim
import server/scenarios {
  HostProcess, main_host, read_file_bytes, remove_file, set_disk_fault, start_command, wait,
  write_file,
}
import ./machine {
  all_files, copy_of_save, delete_save, deny, finish, is_refused, lock_file, on_machine, press,
  refusal, replaced, save_file, save_of, start,
}
import ./screen {
  has_star, has_word, is_won_with, line, quit_question, right, selected, shows, shows_rules, status,
}

// ## Reopening a book

test "a book reopens on its page, with its stars and its locked pages" with scenarios {
  on_machine(() => {
    finish(start(), "\r \rq")

    game = start()
    expect shows(game, "Page 2:") and line(game, 1) == "Seed 1" and has_star(game)
    expect selected(game) == ["mole"]
    _ = press(game, "p0")
    expect has_word(game, "slept") and shows(game, "This page is won.")
    finish(game, "uq")

    again = start()
    expect shows(again, "Page 1:") and has_word(again, "wept") and has_star(again)
  })
}

test "however a game ends, what it showed is kept, and can be undone" with scenarios {
  on_machine(() => {
    first = start()
    _ = press(first, "\r{right}1r")
    expect has_word(first, "kite")
    match each(0..5) {
      0 => first.signal(:kill)
      1 => first.signal(:hup)
      2 => first.close_input()
      3 => scenarios.power_loss()
      else => {
        first.type_text("\x03")
        expect first.wait_for_exit(1s) == 130
      }
    }

    expect first.wait_for_exit(1s) is not none
    game = start()
    expect has_word(game, "kite") and not has_star(game)
    _ = press(game, "u")
    expect has_word(game, "thimble")
    expect status(game) == "Flowers watered: 1 of 1. Rain is getting in the ink!"
    _ = press(game, "u")
    expect has_word(game, "kite")
  })
}

test "saves go under HOME if XDG_STATE_HOME isn't set, and deleting one starts its book over"
    with scenarios {
  settings: [Str] = each(["HOME=home"], ["HOME=home", "XDG_STATE_HOME="])
  on_machine(settings, () => {
    finish(start(), "\r q")
    file = "home/.local/state/rain/seed-1"
    expect read_file_bytes(file) is not none
    remove_file(file)
    game = start()
    expect shows_rules(game) and not press(game, "\r").contains("* ·")
  })
}

// Each of these leads to a screen that the ones before it didn't show.
const steps: List<Text> = ["{right}1", "n", "n"]

// Returns how many of the steps the screen shows to have been taken, or none if it shows no page.
fn steps_shown(game: HostProcess) -> Size? {
  if shows(game, "Page 1:") {
    return if has_word(game, "thimble") { 1 } else { 0 }
  }

  if shows(game, "Page 2:") { 2 } else if shows(game, "Page 3:") { 3 } else { none }
}

test "whatever fails, a book reopens no earlier than its last screen that was saved"
    with scenarios {
  set_time_limit(120s)
  on_machine(() => {
    finish(start("--seed 1"), "\r uq")
    finish(start("--seed 7"), "\r2q")
    seventh = save_of(7)

    var seen_saved = 0
    simulate(() => {
      game = start("--seed 1")
      for done, keys in steps {
        shown = press(game, keys)

        // A key is lost if the game has died, or if term_ui took it back after a panic.
        if steps_shown(game) != done + 1 { break }
        if not shown.contains("Not saved") { seen_saved = done + 1 }
      }

      game.signal(:kill)
    })

    reopened = start("--seed 1")
    taken = steps_shown(reopened) else panic("it shows no page")
    expect taken >= seen_saved and has_star(reopened) and line(reopened, 1) == "Seed 1"
    expect save_of(7) == seventh
    if taken > 0 {
      _ = press(reopened, "p".repeat(taken - 1))
      expect has_word(reopened, "thimble")
    }

    _ = press(reopened, "u")
    expect has_word(reopened, "kite") and has_word(reopened, "wept")
  })
}

// ## The book that was saved last

test "the book that was saved last opens, and just looking makes no save" with scenarios {
  on_machine(() => {
    finish(start("--seed 7"), "\r2q")
    seventh = save_of(7)
    looking = start("--seed 1")
    expect shows_rules(looking)
    finish(looking, "\r{right}hq")
    expect save_of(1) is none

    last = start()
    expect line(last, 1) == "Seed 7" and has_word(last, "cricket") and shows(last, "page is won")
    finish(last, "q")
    finish(start("--seed 1"), "\rnq")

    game = start()
    expect line(game, 1) == "Seed 1" and shows(game, "Page 2:") and not has_star(game)
    expect save_of(7) == seventh
  })
}

test "of two windows, the one that saved last counts, and not the one that ended last"
    with scenarios {
  on_machine(() => {
    (first, second) = (start("--seed 18446744073709551615"), start("--seed 0"))
    _ = press(first, "\rn")
    _ = press(second, "\rn")
    finish(first, "pq")
    finish(second, "q")
    expect line(start(), 1) == "Seed 18446744073709551615"
  })
}

test "the last book opens even if its save has been deleted, and no other if it's open"
    with scenarios {
  on_machine(() => {
    finish(start("--seed 7"), "\r2q")
    delete_save(7)
    game = start()
    expect shows_rules(game)
    _ = press(game, "\r")
    expect line(game, 1) == "Seed 7" and has_word(game, "magpie") and not has_star(game)

    second = start()
    expect second.wait_for_exit(1s) == 1 and second.stderr() == refusal(7)
  })
}

test "seed 1 opens if there's no telling which book was last" with scenarios {
  on_machine(() => {
    finish(start("--seed 71"), "\rnq")
    if each(true, false) {
      remove_file("state/rain/last")
    } else {
      write_file("state/rain/last", each("", "7", "-7\n", "wet\n", "18446744073709551616\n"))
    }

    expect press(start(), "\r").contains("Seed 1\n")
  })
}

test "a book is saved even if there's no room left to say that it was last" with scenarios {
  on_machine(() => {
    finish(start("--seed 7"), "\rnq")
    size = copy_of_save(7).size
    game = start("--seed 1")
    main_host().edit_disk(disk => disk.free_bytes = size)
    expect press(game, "\rn").contains("Seed 1\n")
    finish(game, "q")
    expect line(start(), 1) == "Seed 1" and read_file_bytes("state/rain/last") is none
  })
}

// ## One window for each book

test "a book is open in one window at a time, until its game ends" with scenarios {
  on_machine(() => {
    first = start()
    _ = press(first, "\r ")
    before = all_files()
    expect is_refused(1)
    expect all_files() == before

    other = start("--seed 7")
    expect press(other, "\r2").contains("This page is won.") and line(other, 1) == "Seed 7"
    expect save_of(1) == before.get(save_file(1).display())

    first.signal(:kill)
    game = start("--seed 1")
    expect has_word(game, "slept") and shows(game, "This page is won.")
  })
}

test "a book is held even before it has a save, and while its game is suspended" with scenarios {
  on_machine(() => {
    _ = press(start(), each("", "\r \x1a"))
    second = start("--seed 1")
    expect second.wait_for_exit(1s) == 1 and second.stderr() == refusal(1)
  })
}

test "of several games that start together, each book gets one, and keeps its own save"
    with scenarios {
  on_machine(() => {
    sim.set_max_delay(20ms)
    games = simulate(only: [], () => {
      started = ["1", "1", "7"].map(seed => start_command("--seed {seed}", has_terminal: true))
      wait(2s)
      for game in started { game.type_text("\r2") }
      wait(2s)
      started
    })

    expect games[..2].count(game => game.exit_code() == 1) == 1 and games[2].exit_code() is none
    for game in games.filter(game => game.exit_code() is none) { finish(game, "q") }
    expect has_word(start("--seed 1"), "slept") and has_word(start("--seed 7"), "cricket")
  })
}

test "if a deleted lock lets two windows into a book, the one that saves first keeps it"
    with scenarios {
  on_machine(() => {
    first = start()
    _ = press(first, "\r ")
    remove_file(lock_file(1).display())
    second = start()
    expect shows(second, "Page 1:") and is_won_with(second, "slept")
    expect not press(second, "n").contains("Not saved")

    expect press(first, "q").contains(quit_question) and line(first, 1) == "Seed 1   {replaced}"
    finish(first, "y")
    finish(second, "q")
    again = start()
    expect shows(again, "Page 2:") and has_star(again)
  })
}

// ## A game that can't be saved

test "with no folder to use, the game plays, says that it isn't saved, and asks as it quits"
    with scenarios {
  settings: [Str] = each(["XDG_STATE_HOME=plain"], ["HOME="])
  on_machine(settings, () => {
    write_file("plain", "a file")
    game = start()
    _ = press(game, "\r")
    expect line(game, 1) == "Seed 1   Not saved: the folder for saves can't be used"
    finish(game, "q")
    expect press(start(), "\r q").contains(quit_question)
  })
}

test "a save that can't be read is left alone for as long as its book stays open" with scenarios {
  on_machine(() => {
    finish(start(), "\r q")
    before = save_of(1)
    deny([save_file(1)])
    game = start()
    deny([])

    expect shows_rules(game) and press(game, "\r{right}1q").contains(quit_question)
    expect line(game, 1) == "Seed 1   Not saved: the save can't be read" and not has_star(game)
    finish(game, "y")
    expect save_of(1) == before
  })
}

test "a write that fails leaves the last good save, and is tried again at a change or q"
    with scenarios {
  on_machine(() => {
    first = start()
    _ = press(first, "\r{right}1")
    set_disk_fault(:full)
    _ = press(first, "0")
    expect has_word(first, "kite") and line(first, 1) == "Seed 1   Not saved: the disk is full"
    expect press(first, "q").contains(quit_question)

    set_disk_fault(:ok)
    keys = each("y", "xq", "xnp")
    if keys == "xnp" {
      _ = press(first, keys)
      expect line(first, 1) == "Seed 1"
      first.signal(:kill)
    } else {
      finish(first, keys)
    }

    game = start()
    if keys != "y" {
      expect has_word(game, "kite")
      _ = press(game, "u")
    }

    expect has_word(game, "thimble")
  })
}

test "a write that failed after it took the file's place doesn't stop the next" with scenarios {
  on_machine(() => {
    game = start()
    _ = press(game, "\r{right}1")
    before = save_of(1)
    set_disk_fault(:error_after(1))
    expect press(game, "0").contains("Not saved: the save can't be written")
      and save_of(1) != before
    expect press(game, "n").contains("Not saved")
    set_disk_fault(:ok)
    finish(game, "q")
    expect shows(start(), "Page 2:")
  })
}

// ## --no-save

test "--no-save starts afresh, asks as it quits, and changes nothing in the folder" with scenarios {
  on_machine(() => {
    finish(start("--seed 7"), "\r2q")
    before = all_files()
    (arguments, seed, win) = each(("--no-save", 1, " "), ("--seed 7 --no-save", 7, "2"))
    game = start(arguments)
    expect shows_rules(game)
    _ = press(game, "\r")
    expect line(game, 1) == "Seed {seed}   Not saved: saving is turned off" and not has_star(game)
    expect press(game, "{win}q").contains(quit_question)
    finish(game, "y")
    expect all_files() == before
  })
}

test "--no-save makes no folder, and neither is kept out of a book nor keeps anyone out"
    with scenarios {
  on_machine(() => {
    _ = press(start("--no-save"), "\r ")
    expect not main_host().edit_disk(disk => disk.is_folder("state"))
    expect press(start(), "\r ").contains("This page is won.")
    lent = start("--seed 1 --no-save")
    _ = press(lent, "\r{right}1")
    expect has_word(lent, "thimble")
  })
}
