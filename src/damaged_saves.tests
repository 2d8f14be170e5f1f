// Saves that are damaged when their book opens.
import io
import server/scenarios { main_host, run_command, set_disk_fault, wait }
import ./machine {
  copy_of_save, damage_message, damaged_file, delete_save, deny, finish, on_machine, overwrite_save,
  press, replaced, save_file, save_of, set_aside, start, start_damaged,
}
import ./save { Save, SavedPage }
import ./screen { has_star, is_won_with, line, quit_question, right, shows, shows_rules, status }

test "a save that's cut short, and then another seed's, are both kept" with scenarios {
  on_machine(() => {
    finish(start("--seed 7"), "\r2q")
    finish(start("--seed 1"), "\r q")
    whole = copy_of_save(1)
    half = whole[..whole.size / 2]
    overwrite_save(1, half)
    finish(start_damaged(), " q")
    expect save_of(1) == whole

    other = copy_of_save(7)
    overwrite_save(1, other)
    finish(start_damaged(), "nq")
    expect set_aside(1, 1) == copy half
    expect set_aside(1, 2) == other and save_of(7) == other
  })
}

test "a save that's empty, garbled or against the rules is kept, and looking makes no new one"
    with scenarios {
  // This has "thimble" and "slept" together, on a page that allows one change.
  var pages = List.filled(12, SavedPage {})
  pages[0] = SavedPage { has_star: true, moves: [:place(12, 0), :place(9, 1), :restart] }
  forged = save.encode(Save { seed: 1, open_page: 0, pages })

  contents: List<u8> = each([], copy "once upon a time".bytes, forged)
  on_machine(() => {
    overwrite_save(1, contents)
    finish(start_damaged(), "q")
    expect save_of(1) == contents and set_aside(1, 1) is none
    finish(start_damaged(), "nq")
    expect set_aside(1, 1) == contents
  })
}

test "a damaged save stays, and gives its message, until the first change" with scenarios {
  on_machine(() => {
    finish(start("--seed 2"), "\r1q")
    cut = copy copy_of_save(2)[..10]
    overwrite_save(2, cut)

    passing = start("--seed 1")
    _ = press(passing, "\r>>")
    expect line(passing, 1) == "Seed 3"
    _ = press(passing, "<")
    expect line(passing, 1) == "Seed 2" and not has_star(passing)
    expect status(passing) == damage_message
    finish(passing, "q")
    expect save_of(2) == cut and set_aside(2, 1) is none

    changing = start("--seed 2")
    expect not shows_rules(changing) and status(changing) == damage_message
    finish(changing, "1q")
    expect set_aside(2, 1) == cut

    again = start("--seed 2")
    expect is_won_with(again, "speckled") and not shows(again, "damaged")
  })
}

test "the message about a damaged save stays until a move, an edit or a turn" with scenarios {
  on_machine(() => {
    overwrite_save(1, "")
    game = start_damaged()
    _ = press(game, "\rx??")
    wait(2s)
    expect status(game) == damage_message
    expect not press(game, each(right, "3", "np", "h")).contains("damaged")
  })
}

test "a run with no terminal leaves a damaged save where it is" with scenarios {
  on_machine(() => {
    overwrite_save(1, "")
    expect run_command("").exit_code == 1
    _ = start_damaged()
  })
}

test "a damaged save is set aside only once, so the same bytes are then another file"
    with scenarios {
  on_machine(() => {
    finish(start(), "\r q")
    overwrite_save(1, "garbled")
    game = start()
    expect status(game) == damage_message
    _ = press(game, " ")
    expect set_aside(1, 1) == copy "garbled".bytes

    overwrite_save(1, "garbled")
    expect press(game, "n").contains("Page 2:") and line(game, 1) == "Seed 1   {replaced}"
    expect save_of(1) == copy "garbled".bytes and set_aside(1, 2) is none
  })
}

test "if a damaged save is deleted before the first change, there's nothing to set aside"
    with scenarios {
  on_machine(() => {
    finish(start(), "\r q")
    overwrite_save(1, "garbled")
    game = start()
    expect status(game) == damage_message
    delete_save(1)
    expect not press(game, " ").contains("Not saved")
    finish(game, "q")
    expect set_aside(1, 1) is none

    again = start()
    expect shows(again, "Page 1:") and is_won_with(again, "slept")
  })
}

test "a damaged save that can't be set aside is left alone, until a later try works"
    with scenarios {
  on_machine(() => {
    overwrite_save(1, "garbled")
    deny([damaged_file(1, 1)])
    game = start_damaged()
    expect press(game, " q").contains(quit_question)
    expect line(game, 1) == "Seed 1   Not saved: the damaged save can't be set aside"
    expect save_of(1) == copy "garbled".bytes

    deny([])
    finish(game, each("xq", "xnpq", "x>q"))
    expect set_aside(1, 1) == copy "garbled".bytes and is_won_with(start("--seed 1"), "slept")
  })
}

test "a backup that takes a damaged save's place is left alone" with scenarios {
  on_machine(() => {
    finish(start("--seed 2"), "\r1q")
    backup = copy_of_save(2)
    overwrite_save(2, "")
    game = start("--seed 2")
    expect status(game) == damage_message
    overwrite_save(2, backup)

    expect press(game, "n").contains("Page 2:") and line(game, 1) == "Seed 2   {replaced}"
    finish(game, "q")
    expect save_of(2) == backup and set_aside(2, 1) is none
    again = start("--seed 2")
    expect shows(again, "Page 1:") and is_won_with(again, "speckled")
  })
}

test "a backup that arrives as a damaged save is being set aside stays in place" with scenarios {
  on_machine(() => {
    finish(start(), "\r q")
    backup = copy_of_save(1)
    overwrite_save(1, "garbled")
    game = start_damaged()
    set_disk_fault(:slow(100ms))
    game.type_text("n")
    wait(50ms)
    overwrite_save(1, backup)
    wait(1s)
    expect save_of(1) == backup and line(game, 1) == "Seed 1   {replaced}"
    expect set_aside(1, 1) == copy "garbled".bytes
  })
}

test "whatever fails at the first change, a damaged save is kept" with scenarios {
  set_time_limit(120s)
  on_machine(() => {
    finish(start(), "\rnq")
    damaged = copy copy_of_save(1)[..10]
    main_host().run_function(() => io.save(save_file(1), damaged))
    game = start_damaged()

    is_saved = simulate(() => {
      shown = press(game, " ")
      game.signal(:kill)
      shown.contains("This page is won.") and not shown.contains("Not saved")
    })

    expect (save_of(1) == damaged) != (set_aside(1, 1) == damaged)
    if is_saved { expect is_won_with(start("--seed 1"), "slept") }
  })
}
