// Saves that the player replaces, deletes or turns into links.
import file_details
import io
import server/scenarios { main_host, read_file_bytes, remove_file, set_disk_fault, wait }
import ./machine {
  all_files, copy_of_save, delete_save, finish, on_machine, overwrite_save, press, replaced,
  save_file, save_of, second_is_busy, start, start_damaged,
}
import ./screen {
  book_question, has_star, has_word, is_won_with, left, line, quit_question, right, shows,
  shows_rules, status,
}

// ## Something else in the save's place

test "a save that's copied in while its book is open isn't replaced" with scenarios {
  on_machine(() => {
    finish(start(), "\r q")
    backup = copy_of_save(1)
    delete_save(1)
    game = start()
    _ = press(game, each("\r", "\rnp"))
    overwrite_save(1, backup)

    expect press(game, "{right}1q").contains(quit_question) and save_of(1) == backup
    expect line(game, 1) == "Seed 1   {replaced}"
    delete_save(1)
    finish(game, "xq")
    expect has_word(start(), "thimble")
  })
}

test "a backup from just one change ago isn't replaced" with scenarios {
  on_machine(() => {
    finish(start(), "\r q")
    backup = copy_of_save(1)
    game = start()
    _ = press(game, "u")
    overwrite_save(1, backup)

    expect press(game, "n").contains("Page 2:") and line(game, 1) == "Seed 1   {replaced}"
    expect save_of(1) == backup
    finish(game, "qy")
    again = start()
    expect shows(again, "Page 1:") and is_won_with(again, "slept")
  })
}

// A write goes to a hidden file first.
fn is_writing() -> Bool {
  all_files().any((path, contents) => path.starts_with("state/rain/.") and not contents.is_empty())
}

// Nearly all of a write's time goes in its syncs, and the first comes before the file is replaced.
test "a backup that's copied in while a change is being saved isn't replaced" with scenarios {
  on_machine(() => {
    game = start()
    _ = press(game, "\r ")
    backup = copy_of_save(1)
    _ = press(game, "un")
    if each(false, true) { delete_save(1) }

    set_disk_fault(:slow(100ms))
    game.type_text("p")
    for _ in 0..100 {
      if is_writing() { break }
      wait(10ms)
    }

    expect is_writing()
    overwrite_save(1, backup)
    wait(1s)
    expect save_of(1) == backup and line(game, 1) == "Seed 1   {replaced}"
  })
}

test "q and > ask if an older copy has taken the save's place" with scenarios {
  on_machine(() => {
    game = start()
    _ = press(game, "\r{right}1")
    older = copy_of_save(1)
    _ = press(game, "u{left} ")
    expect is_won_with(game, "slept")
    overwrite_save(1, older)

    expect press(game, "q").contains(quit_question) and line(game, 1) == "Seed 1   {replaced}"
    expect press(game, "x>").contains(book_question)
    _ = press(game, "x")
    expect save_of(1) == older

    delete_save(1)
    finish(game, "q")
    again = start()
    expect shows(again, "Page 1:") and is_won_with(again, "slept")
  })
}

test "leaving finds the same fault with what's in the save's place as a change does"
    with scenarios {
  on_machine(() => {
    game = start()
    _ = press(game, "\r ")
    delete_save(1)
    main_host().run_function(() => match each(0..4) {
      0 => io.save(save_file(1), "")
      1 => io.make_folders(save_file(1))
      2 => file_details.make_symlink("gone", save_file(1))
      else => file_details.make_symlink("../gone", save_file(1))
    })

    before = all_files()
    expect press(game, each("q", ">", "<")).contains("lose your progress?")
    warning = line(game, 1)
    _ = press(game, "xn")
    expect warning.contains("Not saved") and line(game, 1) == warning and all_files() == before
  })
}

test "a book that was only reopened is saved again at q, once the other file has gone"
    with scenarios {
  on_machine(() => {
    finish(start(), "\r q")
    game = start()
    overwrite_save(1, "other")
    expect press(game, "q").contains(quit_question) and line(game, 1) == "Seed 1   {replaced}"
    _ = press(game, "x")

    delete_save(1)
    finish(game, "q")
    again = start()
    expect shows(again, "Page 1:") and is_won_with(again, "slept")
  })
}

test "a file that comes and goes while a book is only looked at leaves it with no save"
    with scenarios {
  on_machine(() => {
    _ = start("--seed 2")
    game = start("--seed 1")
    overwrite_save(1, "another file")
    _ = press(game, "\r>")
    expect line(game, 1) == "Seed 1   {replaced}" and status(game) == second_is_busy

    delete_save(1)
    _ = press(game, ">")
    expect line(game, 1) == "Seed 1"
    finish(game, "q")
    expect save_of(1) is none
  })
}

// ## A deleted save

test "if the folder is deleted while a book is open, the next change saves it all again"
    with scenarios {
  on_machine(() => {
    game = start("--seed 7")
    _ = press(game, "\r2")
    main_host().run_function(() => io.remove_tree("state"))
    finish(game, "nq")
    expect has_star(start())
  })
}

test "if the save has only been deleted, leaving asks nothing and writes nothing" with scenarios {
  on_machine(() => {
    game = start()
    _ = press(game, "\r ")
    main_host().run_function(() => io.remove_tree(each(save_file(1), "state")))
    finish(game, each("q", ">q", "<q"))
    expect save_of(1) is none

    again = start()
    expect shows_rules(again)
    _ = press(again, "\r")
    expect has_word(again, "wept") and not has_star(again)
  })
}

// ## Links

test "a link can't lead one book's writes into another's save" with scenarios {
  on_machine(() => {
    finish(start("--seed 7"), "\r2q")
    seventh = save_of(7)
    remove_file("state/rain/last")
    main_host().run_function(() => {
      file_details.make_symlink("seed-7", "state/rain/last")
      file_details.make_symlink("seed-7", save_file(1))
    })

    finish(start_damaged(), " q")
    expect save_of(7) == seventh and has_word(start(), "slept")
  })
}

test "a link to another file in the folder is read, but isn't written" with scenarios {
  on_machine(() => {
    finish(start(), "\r q")
    kept = copy_of_save(1)
    main_host().run_function(() => {
      io.rename(save_file(1), "state/rain/kept")
      file_details.make_symlink("kept", save_file(1))
    })

    game = start()
    expect shows(game, "Page 1:") and is_won_with(game, "slept") and line(game, 1) == "Seed 1"
    expect press(game, "n").contains("Page 2:")
    expect line(game, 1) == "Seed 1   Not saved: the save can't be written"
    expect press(game, "q").contains(quit_question)
    finish(game, "y")
    target = main_host().run_function(() => file_details.link_target(save_file(1)))
    expect target == "kept"
    expect read_file_bytes("state/rain/kept") == kept
  })
}
