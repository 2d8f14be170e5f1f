// These tests run the real main on a simulated machine, with a disk of its own.
import sim
import server/scenarios {
  HostProcess, main_host, read_file_bytes, remove_file, set_disk_fault, start_command, wait,
  write_file,
}
import ./machine {
  all_files, copy_of_save, damage_message, delete_save, deny, finish, is_refused, on_machine,
  overwrite_save, press, refusal, save_file, save_of, set_aside, start,
}
import ./screen {
  has_star, has_word, line, quit_question, right, selected, shows, shows_rules, status,
}

test "a book reopens on its page, with its stars and its locked pages" with scenarios {
  on_machine(() => {
    finish(start(), "\r \rq")

    game = start()
    expect shows(game, "Page 2:") and line(game, 1) == "Seed 1" and has_star(game)
    expect selected(game) == ["mole"]
    _ = press(game, "p0")
    expect has_word(game, "slept") and shows(game, "This page is won.")
    finish(game, "uq")

    again = start()
    expect shows(again, "Page 1:") and has_word(again, "wept") and has_star(again)
  })
}

test "however a game ends, what it showed is kept, and can be undone" with scenarios {
  on_machine(() => {
    first = start()
    _ = press(first, "\r{right}1r")
    expect has_word(first, "kite")
    match each(0..5) {
      0 => first.signal(:kill)
      1 => first.signal(:hup)
      2 => first.close_input()
      3 => scenarios.power_loss()
      else => {
        first.type_text("\x03")
        expect first.wait_for_exit(1s) == 130
      }
    }

    expect first.wait_for_exit(1s) is not none
    game = start()
    expect has_word(game, "kite") and not has_star(game)
    _ = press(game, "u")
    expect has_word(game, "thimble")
    expect status(game) == "Flowers watered: 1 of 1. Rain is getting in the ink!"
    _ = press(game, "u")
    expect has_word(game, "kite")
  })
}

test "saves go under HOME if XDG_STATE_HOME isn't set, and deleting one starts its book over"
    with scenarios {
  settings: [Str] = each(["HOME=home"], ["HOME=home", "XDG_STATE_HOME="])
  on_machine(settings, () => {
    finish(start(), "\r q")
    file = "home/.local/state/rain/seed-1"
    expect read_file_bytes(file) is not none
    remove_file(file)
    game = start()
    expect shows_rules(game) and not press(game, "\r").contains("* ·")
  })
}

test "with no folder to use, the game plays, says that it isn't saved, and asks as it quits"
    with scenarios {
  settings: [Str] = each(["XDG_STATE_HOME=plain"], ["HOME="])
  on_machine(settings, () => {
    write_file("plain", "a file")
    game = start()
    _ = press(game, "\r")
    expect line(game, 1) == "Seed 1   Not saved: the folder for saves can't be used"
    finish(game, "q")
    expect press(start(), "\r q").contains(quit_question)
  })
}

test "a save that can't be read is left alone for the whole run" with scenarios {
  on_machine(() => {
    finish(start(), "\r q")
    before = save_of(1)
    deny([save_file(1)])
    game = start()
    deny([])

    expect shows_rules(game) and press(game, "\r{right}1q").contains(quit_question)
    expect line(game, 1) == "Seed 1   Not saved: the save can't be read" and not has_star(game)
    finish(game, "y")
    expect save_of(1) == before
  })
}

test "a write that fails leaves the last good save, and is tried again at a change or q"
    with scenarios {
  on_machine(() => {
    first = start()
    _ = press(first, "\r{right}1")
    set_disk_fault(:full)
    _ = press(first, "0")
    expect has_word(first, "kite") and line(first, 1) == "Seed 1   Not saved: the disk is full"
    expect press(first, "q").contains(quit_question)

    set_disk_fault(:ok)
    keys = each("y", "xq", "xnp")
    if keys == "xnp" {
      _ = press(first, keys)
      expect line(first, 1) == "Seed 1"
      first.signal(:kill)
    } else {
      finish(first, keys)
    }

    game = start()
    if keys != "y" {
      expect has_word(game, "kite")
      _ = press(game, "u")
    }

    expect has_word(game, "thimble")
  })
}

test "a book is open in one window at a time, until its game ends" with scenarios {
  on_machine(() => {
    first = start()
    _ = press(first, "\r ")
    before = all_files()
    expect is_refused(1)
    expect all_files() == before

    other = start("--seed 7")
    expect press(other, "\r2").contains("This page is won.") and line(other, 1) == "Seed 7"
    expect save_of(1) == before.get(save_file(1).display())

    first.signal(:kill)
    game = start("--seed 1")
    expect has_word(game, "slept") and shows(game, "This page is won.")
  })
}

test "a book is held even before it has a save, and while its game is suspended" with scenarios {
  on_machine(() => {
    _ = press(start(), each("", "\r \x1a"))
    second = start("--seed 1")
    expect second.wait_for_exit(1s) == 1 and second.stderr() == refusal(1)
  })
}

test "of several games that start together, each book gets one, and keeps its own save"
    with scenarios {
  on_machine(() => {
    sim.set_max_delay(20ms)
    games = simulate(only: [], () => {
      started = ["1", "1", "7"].map(seed => start_command("--seed {seed}", has_terminal: true))
      wait(2s)
      for game in started { game.type_text("\r2") }
      wait(2s)
      started
    })

    expect games[..2].count(game => game.exit_code() == 1) == 1 and games[2].exit_code() is none
    for game in games.filter(game => game.exit_code() is none) { finish(game, "q") }
    expect has_word(start("--seed 1"), "slept") and has_word(start("--seed 7"), "cricket")
  })
}

test "the book that was saved last opens, and just looking makes no save" with scenarios {
  on_machine(() => {
    finish(start("--seed 7"), "\r2q")
    seventh = save_of(7)
    looking = start("--seed 1")
    expect shows_rules(looking)
    finish(looking, "\r{right}hq")
    expect save_of(1) is none

    last = start()
    expect line(last, 1) == "Seed 7" and has_word(last, "cricket") and shows(last, "page is won")
    finish(last, "q")
    finish(start("--seed 1"), "\rnq")

    game = start()
    expect line(game, 1) == "Seed 1" and shows(game, "Page 2:") and not has_star(game)
    expect save_of(7) == seventh
  })
}

test "of two windows, the one that saved last counts, and not the one that ended last"
    with scenarios {
  on_machine(() => {
    (first, second) = (start("--seed 18446744073709551615"), start("--seed 0"))
    _ = press(first, "\rn")
    _ = press(second, "\rn")
    finish(first, "pq")
    finish(second, "q")
    expect line(start(), 1) == "Seed 18446744073709551615"
  })
}

test "seed 1 opens if there's no telling which book was last" with scenarios {
  on_machine(() => {
    finish(start("--seed 71"), "\rnq")
    if each(true, false) {
      remove_file("state/rain/last")
    } else {
      write_file("state/rain/last", each("", "7", "-7\n", "wet\n", "18446744073709551616\n"))
    }

    expect press(start(), "\r").contains("Seed 1\n")
  })
}

test "a book is saved even if there's no room left to say that it was last" with scenarios {
  on_machine(() => {
    finish(start("--seed 7"), "\rnq")
    size = copy_of_save(7).size
    game = start("--seed 1")
    main_host().edit_disk(disk => disk.free_bytes = size)
    expect press(game, "\rn").contains("Seed 1\n")
    finish(game, "q")
    expect line(start(), 1) == "Seed 1" and read_file_bytes("state/rain/last") is none
  })
}

test "--no-save starts afresh, asks as it quits, and changes nothing in the folder" with scenarios {
  on_machine(() => {
    finish(start("--seed 7"), "\r2q")
    before = all_files()
    (arguments, seed, win) = each(("--no-save", 1, " "), ("--seed 7 --no-save", 7, "2"))
    game = start(arguments)
    expect shows_rules(game)
    _ = press(game, "\r")
    expect line(game, 1) == "Seed {seed}   Not saved: saving is turned off" and not has_star(game)
    expect press(game, "{win}q").contains(quit_question)
    finish(game, "y")
    expect all_files() == before
  })
}

test "--no-save makes no folder, and neither is kept out of a book nor keeps anyone out"
    with scenarios {
  on_machine(() => {
    _ = press(start("--no-save"), "\r ")
    expect not main_host().edit_disk(disk => disk.is_folder("state"))
    expect press(start(), "\r ").contains("This page is won.")
    lent = start("--seed 1 --no-save")
    _ = press(lent, "\r{right}1")
    expect has_word(lent, "thimble")
  })
}

test "a write that failed after it took the file's place doesn't stop the next" with scenarios {
  on_machine(() => {
    game = start()
    _ = press(game, "\r{right}1")
    before = save_of(1)
    set_disk_fault(:error_after(1))
    expect press(game, "0").contains("Not saved: the save can't be written")
      and save_of(1) != before
    expect press(game, "n").contains("Not saved")
    set_disk_fault(:ok)
    finish(game, "q")
    expect shows(start(), "Page 2:")
  })
}

// Each of these leads to a screen that the ones before it didn't show.
const steps: List<Text> = ["{right}1", "n", "n"]

// Returns how many of the steps the screen shows to have been taken, or none if it shows no page.
fn steps_shown(game: HostProcess) -> Size? {
  if shows(game, "Page 1:") {
    return if has_word(game, "thimble") { 1 } else { 0 }
  }

  if shows(game, "Page 2:") { 2 } else if shows(game, "Page 3:") { 3 } else { none }
}

test "whatever fails, a book reopens no earlier than its last screen that was saved"
    with scenarios {
  set_time_limit(120s)
  on_machine(() => {
    finish(start("--seed 1"), "\r uq")
    finish(start("--seed 7"), "\r2q")
    seventh = save_of(7)

    var seen_saved = 0
    simulate(() => {
      game = start("--seed 1")
      for done, keys in steps {
        shown = press(game, keys)

        // A key is lost if the game has died, or if term_ui took it back after a panic.
        if steps_shown(game) != done + 1 { break }
        if not shown.contains("Not saved") { seen_saved = done + 1 }
      }

      game.signal(:kill)
    })

    reopened = start("--seed 1")
    taken = steps_shown(reopened) else panic("it shows no page")
    expect taken >= seen_saved and has_star(reopened) and line(reopened, 1) == "Seed 1"
    expect save_of(7) == seventh
    if taken > 0 {
      _ = press(reopened, "p".repeat(taken - 1))
      expect has_word(reopened, "thimble")
    }

    _ = press(reopened, "u")
    expect has_word(reopened, "kite") and has_word(reopened, "wept")
  })
}

// How many saves ago a copy was made.
type Age = Int where 0 <= it <= 3
type Way = quit | higher | lower

type Happening =
  | swap
  | undo
  | turn
  | leave(Way)
  | kill
  | copy_in(Age)
  | damage(is_empty: Bool)
  | delete
  | fill_disk
  | free_disk

type Happenings = List<Happening> where it.size <= 16

// A window on seed 1, and what the rules say of its book and its save.
type Watched {
  game: HostProcess,
  book: App,
  // The book as a save, unless it opened afresh and hasn't been changed.
  contents: List<u8>? = none,
  // Why it's "Not saved".
  trouble: Trouble? = none,
  // What the game last read or wrote, and then all that it has since tried to write.
  own: List<List<u8>> = [],
  // Each save that there has been, with the newest first.
  copies: List<List<u8>> = [],
  // The damaged save that the book opened with, until the first try at saving.
  damaged: List<u8>? = none,
  set_aside: List<List<u8>> = [],
  is_full: Bool = false,
}

fn Watched.is_another(self, file: List<u8>?) -> Bool {
  file is some(there) and not @own.has(there) and @damaged != there
}

// `before` is what the file held before the game tried to write `contents`.
fn Watched.expect_write(edit self, before: List<u8>?, contents: List<u8>) {
  if @is_another(before) {
    @trouble = :replaced
    expect save_of(1) == before
    return
  }

  // A rename takes no room, so it works on a full disk.
  var remaining = before
  if @damaged.take() is some(damaged) and before == damaged {
    @set_aside.push(damaged)
    remaining = none
  }

  if @is_full {
    @trouble = :disk_full
    @own.push(contents)
    expect save_of(1) == remaining
  } else {
    @trouble = none
    @own = [contents]
    @copies.insert(0, contents)
    expect save_of(1) == contents
  }
}

fn Watched.play(edit self, key: Str, change: fn(edit App)) {
  before = save_of(1)
  _ = press(@game, key)
  change(edit @book)

  var changed: List<u8>? = none
  @book.save(saved => changed = save.encode(saved))
  if changed is some(contents) {
    @contents = contents
    @expect_write(before, contents)
  } else {
    expect save_of(1) == before
  }
}

// She stays if she's asked, and otherwise comes straight back.
fn Watched.leave(edit self, way: Way) {
  (key, back) = match way {
    :quit => ("q", "")
    :higher => (">", "<")
    :lower => ("<", ">")
  }

  before = save_of(1)
  is_asked = press(@game, key).contains("lose your progress?")
  if @trouble is not none and @contents is some(contents) {
    @expect_write(before, contents)
  } else {
    expect save_of(1) == before
    @trouble = if @is_another(before) { :replaced } else { none }
  }

  has_progress = @contents is some(contents)
    and save.decode(contents) is some(saved)
    and saved.pages.any(page => page.has_star or not page.moves.is_empty())
  expect is_asked == (has_progress and @trouble is not none)
  if is_asked {
    _ = press(@game, "x")
    return
  }

  // Whatever the rules above say, nothing is lost unasked unless the save was deleted.
  expect not has_progress or save_of(1) == @contents or before is none

  set_disk_fault(:ok)
  if way is :quit { @game = start("--seed 1") } else { _ = press(@game, back) }
  @expect_opening()
}

// The book has just opened, and has to be what its file holds.
fn Watched.expect_opening(edit self) {
  self = Watched {
    game: @game,
    copies: @copies,
    set_aside: @set_aside,
    book: App.new(1, :up_to_date),
  }

  if save_of(1) is some(there) {
    if save.decode(there) is some(saved) {
      @book = App.resume(saved, 1) else panic("it's against the rules")
      (@contents, @own) = (there, [there])
    } else {
      @damaged = there
    }
  }

  if shows_rules(@game) { _ = press(@game, "\r") }
  expect (status(@game) == damage_message) == (@damaged is not none)
}

fn Watched.live_through(edit self, happening: Happening) {
  match happening {
    :swap => @play(" ", (edit book) => book.reword(:cycle))
    :undo => @play("u", (edit book) => book.undo())
    :turn => {
      (key, pages) = if @book.page == 0 { ("n", 1) } else { ("p", -1) }
      @play(key, (edit book) => book.turn(pages))
    }
    :leave(way) => @leave(way)
    :kill => {
      @game.signal(:kill)
      set_disk_fault(:ok)
      @game = start("--seed 1")
      @expect_opening()
    }
    :damage(is_empty) => overwrite_save(1, if is_empty { "" } else { "garbled" })
    :copy_in(age) => {
      older = @copies.get(age) else return

      // After a write has failed, the rules let the game either replace its own file or leave it.
      if @own.size == 1 or not @own.has(older) { overwrite_save(1, older) }
    }
    :delete => delete_save(1)
    :fill_disk | :free_disk => {
      @is_full = happening is :fill_disk
      set_disk_fault(if @is_full { :full } else { :ok }, optional: true)
    }
  }

  warning = if @trouble is some(trouble) { "   Not saved: {trouble.reason}" } else { "" }
  expect line(@game, 1) == "Seed 1{warning}" and shows(@game, "Page {@book.page + 1}:")
  expect line(@game, 0).count("*") == @book.solved.size
  for at in 0..=@set_aside.size { expect set_aside(1, at + 1) == @set_aside.get(at) }
}

test "whatever happens to a save, the game replaces only its own, and loses none without a word" (
  is_damaged: Bool,
  happenings: Happenings,
) with scenarios {
  set_time_limit(120s)
  on_machine(() => {
    var watched = Watched { game: start(), book: App.new(1, :up_to_date) }
    watched.expect_opening()
    damage: List<Happening> = if is_damaged { [:damage(true), :kill] } else { [] }
    for happening in [Happening.swap, :undo, :turn] + damage + happenings {
      watched.live_through(happening)
    }
  })
}
