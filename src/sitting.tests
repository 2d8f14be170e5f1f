// Changing books, in the real main on a simulated machine.
import sim
import server/scenarios { HostProcess, main_host, remove_file, set_disk_fault, wait, write_file }
import ./machine {
  all_files, damage_message, deny, finish, is_refused, lock_file, on_machine, overwrite_save, press,
  put_folder_in_place_of_save, save_file, save_of, second_is_busy, stall_save, start,
}
import ./scene as picture
import ./screen {
  book_question, has_star, has_word, is_won_with, left, line, right, selected, shows, shows_rules,
  status, underlined,
}

// ## Opening another book

fn is_at(game: HostProcess, seed: u64, page: Size, word: Str) -> Bool {
  line(game, 1) == "Seed {seed}" and shows(game, "Page {page}:") and selected(game) == ["{word}"]
}

test "> and < open the next book and the one before, but not from the rules" with scenarios {
  on_machine(() => {
    game = start()
    _ = press(game, ">")
    expect shows_rules(game)
    _ = press(game, "\r")
    expect is_at(game, 1, 1, "wept")
    expect line(game, 21)
      == "u undo   r restart   h hint   n/p turn the page   </> book   ? rules   q quit"
    _ = press(game, " ")
    expect line(game, 21) == "u undo   r restart   n/p turn the page   </> book   ? rules   q quit"
    _ = press(game, "\r>")
    expect is_at(game, 2, 1, "small") and not has_star(game)
    _ = press(game, "<")
    expect is_at(game, 1, 2, "mole") and has_star(game)
  })
}

test "each book has its own undo steps and save, and opening one is only looking" with scenarios {
  on_machine(() => {
    first = start()
    expect press(first, "\r{right}1>u").contains("0 of 1 used") and is_at(first, 2, 1, "small")
    finish(first, "q")
    expect save_of(2) is none

    second = start()
    expect line(second, 1) == "Seed 1" and has_word(second, "thimble")
    before = save_of(1)
    _ = press(second, ">1")
    expect has_word(second, "speckled") and save_of(1) == before
    second.signal(:kill)

    third = start()
    expect line(third, 1) == "Seed 2" and is_won_with(third, "speckled")
    _ = press(third, "<u")
    expect line(third, 1) == "Seed 1" and has_word(third, "kite") and not has_star(third)
  })
}

test "looking at a book that has a save doesn't make it the last" with scenarios {
  on_machine(() => {
    finish(start("--seed 2"), "\r1q")
    finish(start("--seed 1"), "\r >q")
    expect line(start(), 1) == "Seed 1"
  })
}

test "10 comes after 9, and the seeds go round between the largest and 0" with scenarios {
  on_machine(() => {
    ninth = start("--seed 9")
    _ = press(ninth, "\r>")
    expect is_at(ninth, 10, 1, "soggy")
    _ = press(ninth, "{right}{right}3")
    expect is_won_with(ninth, "sighed")
    finish(ninth, "q")
    expect all_files().keys().filter(path => path.contains("seed-")) == [save_file(10).display()]

    game = start("--seed 0")
    _ = press(game, "\r")
    expect is_at(game, 0, 1, "blackbird") and not has_star(game)
    _ = press(game, "<")
    expect is_at(game, u64.max_value(), 1, "rumpled")
    _ = press(game, ">")
    expect is_at(game, 0, 1, "blackbird")
  })
}

test "whether a book can be saved is decided as it opens" with scenarios {
  on_machine(() => {
    overwrite_save(2, "")
    put_folder_in_place_of_save(3)
    game = start()
    _ = press(game, "\r>")
    expect line(game, 1) == "Seed 2" and status(game) == damage_message
    expect press(game, ">").contains("Page 1:")
    expect line(game, 1) == "Seed 3   Not saved: the save can't be read"
    _ = press(game, ">")
    expect line(game, 1) == "Seed 4"
    finish(game, "nq")

    again = start()
    expect line(again, 1) == "Seed 4" and shows(again, "Page 2:")
  })
}

test "the folder is tried again for each book, and one that can't be used frees the last book"
    with scenarios {
  on_machine(() => {
    write_file("state", "a file")
    game = start()
    _ = press(game, "\r")
    expect line(game, 1) == "Seed 1   Not saved: the folder for saves can't be used"
    remove_file("state")
    _ = press(game, ">1")
    expect line(game, 1) == "Seed 2" and save_of(2) is not none and is_refused(2)

    deny([lock_file(3)])
    _ = press(game, ">n")
    expect line(game, 1) == "Seed 3   Not saved: the folder for saves can't be used"
    expect save_of(3) is none and not is_refused(2)
  })
}

test "--no-save lasts from book to book" with scenarios {
  on_machine(() => {
    _ = press(start("--seed 2"), "\r1")
    before = all_files()
    lent = start("--no-save")
    _ = press(lent, "\r>")
    expect line(lent, 1) == "Seed 2   Not saved: saving is turned off"
    expect selected(lent) == ["small"] and not has_star(lent)
    finish(lent, "q")
    expect all_files() == before
  })
}

test "with --no-save, a book that's gone back to starts afresh" with scenarios {
  on_machine(() => {
    game = start("--no-save")
    expect press(game, "\r >").contains(book_question)
    _ = press(game, "y<")
    expect line(game, 1) == "Seed 1   Not saved: saving is turned off"
    expect has_word(game, "wept") and not has_star(game)
    finish(game, "q")
    expect all_files().is_empty()
      and not main_host().edit_disk(disk => disk.is_folder("state/rain"))
  })
}

test "changing books tries a failed save again, and asks if there's still something to lose"
    with scenarios {
  on_machine(() => {
    game = start()
    _ = press(game, "\r")
    set_disk_fault(:full)
    _ = press(game, "{right}1")
    before = all_files()
    _ = press(game, ">")
    expect status(game) == book_question and has_word(game, "thimble")
    expect all_files() == before and is_refused(1)

    set_disk_fault(:ok)
    (keys, word) = each(("y", "kite"), ("x>", "thimble"))
    _ = press(game, keys)
    expect is_at(game, 2, 1, "small")
    _ = press(game, "<")
    expect line(game, 1) == "Seed 1" and has_word(game, word)
  })
}

// ## A book that's open in another window

test "a book that's open in another window is refused, and the one that's left is free"
    with scenarios {
  on_machine(() => {
    first = start()
    _ = press(first, "\r ")
    second = start("--seed 2")
    _ = press(second, "\r")
    _ = press(first, ">")
    expect line(first, 1) == "Seed 1" and is_won_with(first, "slept")
    expect status(first) == second_is_busy
    _ = press(first, left)
    expect status(first) == "Every flower is watered, and the ink is dry! Press Enter to go on."
    expect is_refused(1)

    finish(second, "1q")
    _ = press(first, ">")
    expect line(first, 1) == "Seed 2" and is_won_with(first, "speckled")
    expect is_won_with(start("--seed 1"), "slept") and is_refused(2)
  })
}

test "a refusal keeps the selection and the saving, and comes again at each try" with scenarios {
  on_machine(() => {
    _ = start("--seed 2")
    game = start("--seed 1")
    _ = press(game, "\r{right}")
    for _ in 0..2 {
      _ = press(game, ">")
      wait(2s)
      expect is_at(game, 1, 1, "kite") and status(game) == second_is_busy
    }

    finish(game, "1q")
    expect has_word(start(), "thimble") and save_of(2) is none
  })
}

test "a busy book isn't asked about, and one that's taken during the question loses nothing"
    with scenarios {
  on_machine(() => {
    put_folder_in_place_of_save(1)
    game = start()
    _ = press(game, "\r{right}1")
    is_asked = each(false, true)
    if is_asked { expect press(game, ">").contains(book_question) }
    expect shows_rules(start("--seed 2"))

    _ = press(game, if is_asked { "y" } else { ">" })
    if is_asked { wait(100ms) }  // The book looked free, so the game waits a moment for it.
    expect status(game) == second_is_busy and selected(game) == ["thimble"]
    _ = press(game, "u")
    expect selected(game) == ["kite"] and line(game, 1).starts_with("Seed 1   Not saved")
  })
}

test "once > is let go against a busy book, nothing more happens" with scenarios {
  on_machine(() => {
    game = start()
    _ = press(game, "\r")
    other = start("--seed 2")
    for _ in 0..90 {
      game.type_text(">")
      wait(33ms)
    }

    if each(true, false) {
      game.type_text("\x03")
      expect game.wait_for_exit(500ms) == 130
    } else {
      wait(1s)
      finish(other, "q")
      wait(1s)
      expect line(game, 1) == "Seed 1"
      _ = press(game, ">")
      expect line(game, 1) == "Seed 2"
    }
  })
}

type Directions = List<Bool> where 1 <= it.size <= 50

// With the fakes' own delays turned off, time passes only if the game waits for something.
test "no refusal waits, whichever books are asked for and whatever there is to lose" (
  is_higher: Directions,
) with scenarios {
  set_time_limit(120s)
  on_machine(() => {
    for seed in [0, 2] { _ = start("--seed {seed}") }
    state = each("saved", "replaced", "unreadable")
    if state == "unreadable" { put_folder_in_place_of_save(1) }

    game = start("--seed 1")
    _ = press(game, "\r ")
    if state == "replaced" { overwrite_save(1, "another file") }

    sim.set_max_delay(0ms)
    game.type_text(is_higher.map(is_up => if is_up { ">" } else { "<" }).join(""))
    wait(1ms)
    wanted = if is_higher.last() == true { 2 } else { 0 }
    expect status(game) == "Seed {wanted} is already open in another window."
    game.type_text("\x03")
    expect game.wait_for_exit(1ms) == 130
  })
}

// A window takes the lock like this at > or <, to see if the book is free.
test "a book isn't refused just because another window is looking to see if it's free"
    with scenarios {
  on_machine(() => {
    finish(start("--seed 2"), "q")
    game = start("--seed 1")
    _ = press(game, "\r")
    main_host().run_function(() => {
      _look = io.lock(lock_file(2), shared: true)
      game.type_text(">")
      wait(50ms)
    })

    wait(1s)
    expect line(game, 1) == "Seed 2"
  })
}

// ## Which book is held

test "only the open book is held, however fast the keys come" with scenarios {
  on_machine(() => {
    (keys, seed) = each((">", 2), ("><", 1), (">>><", 3), ("<>><>", 2), (">\x1a", 2))
    _ = press(start(), "\r{keys}")
    for other in 0..=4 { expect is_refused(u64(other)) == (other == seed) }
  })
}

// Building pages takes no simulated time, so a save that's slow to read stands in for that.
test "the book that's left is free while the next is still opening" with scenarios {
  on_machine(() => {
    finish(start("--seed 7"), "\r n nq")
    (first, second) = (start("--seed 6"), start("--seed 5"))
    for game in [first, second] { _ = press(game, "\r") }

    stall_save(7)
    _ = press(first, ">")
    _ = press(second, ">")
    expect line(second, 1) == "Seed 6" and line(first, 1) == "Seed 6"

    set_disk_fault(:ok)
    wait(1s)
    expect line(first, 1) == "Seed 7" and shows(first, "Page 3:")
  })
}

test "however a book is left, and whatever the next holds, only that one is held as it opens"
    with scenarios {
  on_machine(() => {
    (keys, next) = each((">", u64(3)), ("<", u64(1)), (">y", u64(3)), ("<y", u64(1)))
    finish(start("--seed {next}"), "\r q")
    if each(false, true) { overwrite_save(next, "garbled") }

    game = start("--seed 2")
    _ = press(game, "\r1")
    if keys.ends_with("y") { overwrite_save(2, "another file") }
    stall_save(next)
    _ = press(game, keys)
    expect line(game, 1).starts_with("Seed 2")
    for seed in u64(1)..=3 { expect is_refused(seed) == (seed == next) }
    set_disk_fault(:ok)
  })
}

test "of two windows that go for one book together, just one gets it" with scenarios {
  on_machine(() => {
    (lower, higher) = (start("--seed 1"), start("--seed 3"))
    sim.set_max_delay(20ms)
    simulate(only: [], () => {
      lower.type_text("\r>")
      higher.type_text("\r<")
      wait(2s)
    })

    (loser, seed, freed) = if line(lower, 1) == "Seed 2" { (higher, 3, 1) } else { (lower, 1, 3) }
    expect [lower, higher].count(game => line(game, 1) == "Seed 2") == 1
    expect line(loser, 1) == "Seed {seed}" and status(loser) == second_is_busy
    expect is_refused(2) and is_refused(u64(seed)) and not is_refused(u64(freed))
  })
}

type Deed = higher | lower | swap | undo | turn
type Deeds = List<(Bool, Deed)> where it.size <= 16

// In the model, each book is only ever played by itself, and has no file.
test "two windows that go from book to book never share one, or mix two up" (deeds: Deeds)
    with scenarios {
  set_time_limit(120s)
  on_machine(() => {
    games = [start("--seed 0"), start("--seed 2")]
    for game in games { _ = press(game, "\r") }
    var seeds = [u64(0), u64(2)], books = Map<u64, App>(), saved = Set<u64>()
    for (is_second, deed) in deeds {
      (at, other) = if is_second { (1, 0) } else { (0, 1) }
      seed = seeds[at]
      edit book = books.get_or_insert_by(seed, () => App.new(seed, :untouched))
      match deed {
        :higher | :lower => {
          (key, wanted) = if deed is :higher { (">", seed +% 1) } else { ("<", seed -% 1) }
          _ = press(games[at], key)
          expect shows(games[at], "is already open") == (wanted == seeds[other])
          if wanted != seeds[other] { seeds[at] = wanted }
        }
        :swap => {
          _ = press(games[at], " ")
          book.reword(:cycle)
        }
        :undo => {
          _ = press(games[at], "u")
          book.undo()
        }
        :turn => {
          _ = press(games[at], if book.page == 0 { "n" } else { "p" })
          book.turn(1 - 2 * book.page)
        }
      }

      if book.saving is :due { saved.add(seed) }
      now = seeds[at]
      shown = books.get_or_insert_by(now, () => App.new(now, :untouched))
      expect line(games[at], 1) == "Seed {now}" and shows(games[at], "Page {shown.page + 1}:")
      expect underlined(games[at]) == underlined(picture.draw(shown.game, shown.selected, 0))
      expect line(games[at], 0).count("*") == shown.solved.size
    }

    for seed, book in books {
      expect (save_of(seed) is not none) == saved.has(seed)
      kept = save.decode(save_of(seed) else continue) else panic("it's damaged")
      expect kept.seed == seed and kept.pages[book.page].moves == book.game.moves
    }
  })
}

test "whatever fails as books change, a game that's saved holds its own book and no other"
    with scenarios {
  set_time_limit(120s)
  on_machine(() => {
    finish(start("--seed 2"), "\r1uq")
    game = start("--seed 1")
    _ = press(game, "\r{right}1")
    first = save_of(1)

    // The lock moves before the screen does, so the change has to be over before they're compared.
    sim.set_max_delay(20ms)
    simulate(() => {
      game.type_text(">")
      wait(1s)
      if line(game, 1).starts_with("Seed 2") { _ = press(game, "1") }
      wait(1s)
    })

    wait(1s)  // A game that was paused may only now get to its keys.
    if game.exit_code() is none and not shows(game, "Not saved") {
      is_second = line(game, 1) == "Seed 2"
      expect is_refused(2) == is_second and is_refused(1) == not is_second
      expect has_word(game, "thimble") == not is_second and has_star(game) == is_second
    }

    game.signal(:kill)
    expect save_of(1) == first
    reopened = start("--seed 2")
    expect line(reopened, 1) == "Seed 2" and has_star(reopened)
  })
}

// ## A panic as books change

// term_ui takes back an event that panics, but nothing takes back a lock.
test "after a panic as books change, the game is in the one book that it holds" with scenarios {
  on_machine(() => {
    game = start("--seed 1")
    _ = press(game, "\r{right}1")
    first = save_of(1)
    has_lock = each(true, false)
    if not has_lock { deny([lock_file(2)]) }

    sim.set_max_delay(20ms)
    simulate(only: [:task_panic], () => {
      game.type_text(">")
      wait(2s)
    })

    _ = press(game, "x")
    is_second = line(game, 1).starts_with("Seed 2")
    expect is_refused(1) == not is_second and is_refused(2) == (is_second and has_lock)
    _ = press(game, "n")
    expect (save_of(1) == first) == is_second and (save_of(2) is not none) == is_refused(2)
  })
}

// The first read is the look at the save that's being left, and the second opens the next.
fn panic_as_next_book_opens(game: HostProcess) {
  simulate(replay: "task_panic(Fs.read, 2)", () => {
    game.type_text(">")
    wait(1s)
  })
}

// If it tried again, a book that always panics would leave the window stuck.
test "a panic as a book opens leaves the game where it was" with scenarios {
  on_machine(() => {
    game = start("--seed 1")
    _ = press(game, "\r{right}1")
    panic_as_next_book_opens(game)
    expect line(game, 1) == "Seed 1" and has_word(game, "thimble")
    expect is_refused(1) and not is_refused(2)
  })
}

test "if another window has taken that book by then, the game goes on to the next" with scenarios {
  on_machine(() => {
    game = start("--seed 1")
    _ = press(game, "\r{right}1")
    waiting = start("--seed 1")
    panic_as_next_book_opens(game)
    expect line(waiting, 1) == "Seed 1" and has_word(waiting, "thimble")
    expect line(game, 1) == "Seed 2" and is_refused(2)
  })
}

test "if that book's lock can't be used by then, it opens again with saving off" with scenarios {
  on_machine(() => {
    game = start("--seed 1")
    _ = press(game, "\r{right}1")
    before = save_of(1)
    deny([lock_file(1)])
    panic_as_next_book_opens(game)
    _ = press(game, "n")
    expect line(game, 1) == "Seed 1   Not saved: the folder for saves can't be used"
    expect save_of(1) == before and not is_refused(2)
  })
}
