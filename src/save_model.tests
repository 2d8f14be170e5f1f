// A model of the rules for saving, which the real main has to follow whatever happens to its save.
import server/scenarios { HostProcess, set_disk_fault }
import ./app { App }
import ./machine {
  damage_message, delete_save, on_machine, overwrite_save, press, save_of, set_aside, start,
}
import ./save { Trouble }
import ./screen { line, shows, shows_rules, status }

// How many saves ago a copy was made.
type Age = Int where 0 <= it <= 3
type Way = quit | higher | lower

type Happening =
  | swap
  | undo
  | turn
  | leave(Way)
  | kill
  | copy_in(Age)
  | damage(is_empty: Bool)
  | delete
  | fill_disk
  | free_disk

type Happenings = List<Happening> where it.size <= 16

// A window on seed 1, and what the rules say of its book and its save.
type Watched {
  game: HostProcess,
  book: App,
  // The book as a save, unless it opened afresh and hasn't been changed.
  contents: List<u8>? = none,
  // Why it's "Not saved".
  trouble: Trouble? = none,
  // What the game last read or wrote, and then all that it has since tried to write.
  own: List<List<u8>> = [],
  // Each save that there has been, with the newest first.
  copies: List<List<u8>> = [],
  // The damaged save that the book opened with, until the first try at saving.
  damaged: List<u8>? = none,
  set_aside: List<List<u8>> = [],
  is_full: Bool = false,
}

fn Watched.is_another(self, file: List<u8>?) -> Bool {
  file is some(there) and not @own.has(there) and @damaged != there
}

// `before` is what the file held before the game tried to write `contents`.
fn Watched.expect_write(edit self, before: List<u8>?, contents: List<u8>) {
  if @is_another(before) {
    @trouble = :replaced
    expect save_of(1) == before
    return
  }

  // A rename takes no room, so it works on a full disk.
  var remaining = before
  if @damaged.take() is some(damaged) and before == damaged {
    @set_aside.push(damaged)
    remaining = none
  }

  if @is_full {
    @trouble = :disk_full
    @own.push(contents)
    expect save_of(1) == remaining
  } else {
    @trouble = none
    @own = [contents]
    @copies.insert(0, contents)
    expect save_of(1) == contents
  }
}

fn Watched.play(edit self, key: Str, change: fn(edit App)) {
  before = save_of(1)
  _ = press(@game, key)
  change(edit @book)

  var changed: List<u8>? = none
  @book.save(request => if request is :write(saved) { changed = save.encode(saved) })
  if changed is some(contents) {
    @contents = contents
    @expect_write(before, contents)
  } else {
    expect save_of(1) == before
  }
}

// She stays if she's asked, and otherwise comes straight back.
fn Watched.leave(edit self, way: Way) {
  (key, back) = match way {
    :quit => ("q", "")
    :higher => (">", "<")
    :lower => ("<", ">")
  }

  before = save_of(1)
  is_asked = press(@game, key).contains("lose your progress?")
  if @trouble is not none and @contents is some(contents) {
    @expect_write(before, contents)
  } else {
    expect save_of(1) == before
    @trouble = if @is_another(before) { :replaced } else { none }
  }

  has_progress = @contents is some(contents)
    and save.decode(contents) is some(saved)
    and saved.pages.any(page => page.has_star or not page.moves.is_empty())
  expect is_asked == (has_progress and @trouble is not none)
  if is_asked {
    _ = press(@game, "x")
    return
  }

  // Whatever the rules above say, nothing is lost unasked unless the save was deleted.
  expect not has_progress or save_of(1) == @contents or before is none

  set_disk_fault(:ok)
  if way is :quit { @game = start("--seed 1") } else { _ = press(@game, back) }
  @expect_opening()
}

// The book has just opened, and has to be what its file holds.
fn Watched.expect_opening(edit self) {
  self = Watched {
    game: @game,
    copies: @copies,
    set_aside: @set_aside,
    book: App.new(1, :untouched),
  }

  if save_of(1) is some(there) {
    if save.decode(there) is some(saved) {
      @book = App.resume(saved, 1) else panic("it's against the rules")
      (@contents, @own) = (there, [there])
    } else {
      @damaged = there
    }
  }

  if shows_rules(@game) { _ = press(@game, "\r") }
  expect (status(@game) == damage_message) == (@damaged is not none)
}

fn Watched.live_through(edit self, happening: Happening) {
  match happening {
    :swap => @play(" ", (edit book) => book.reword(:cycle))
    :undo => @play("u", (edit book) => book.undo())
    :turn => {
      (key, pages) = if @book.page == 0 { ("n", 1) } else { ("p", -1) }
      @play(key, (edit book) => book.turn(pages))
    }
    :leave(way) => @leave(way)
    :kill => {
      @game.signal(:kill)
      set_disk_fault(:ok)
      @game = start("--seed 1")
      @expect_opening()
    }
    :damage(is_empty) => overwrite_save(1, if is_empty { "" } else { "garbled" })
    :copy_in(age) => {
      older = @copies.get(age) else return

      // After a write has failed, the rules let the game either replace its own file or leave it.
      if @own.size == 1 or not @own.has(older) { overwrite_save(1, older) }
    }
    :delete => delete_save(1)
    :fill_disk | :free_disk => {
      @is_full = happening is :fill_disk
      set_disk_fault(if @is_full { :full } else { :ok }, optional: true)
    }
  }

  warning = if @trouble is some(trouble) { "   Not saved: {trouble.reason}" } else { "" }
  expect line(@game, 1) == "Seed 1{warning}" and shows(@game, "Page {@book.page + 1}:")
  expect line(@game, 0).count("*") == @book.solved.size
  for at in 0..=@set_aside.size { expect set_aside(1, at + 1) == @set_aside.get(at) }
}

test "whatever happens to a save, the game replaces only its own, and loses none without a word" (
  is_damaged: Bool,
  happenings: Happenings,
) with scenarios {
  set_time_limit(120s)
  on_machine(() => {
    var watched = Watched { game: start(), book: App.new(1, :untouched) }
    watched.expect_opening()
    damage: List<Happening> = if is_damaged { [:damage(true), :kill] } else { [] }
    for happening in [Happening.swap, :undo, :turn] + damage + happenings {
      watched.live_through(happening)
    }
  })
}
