// The state of the interface, and what the player can do to it. It knows nothing of the screen.
import ./book
import ./cursor { Direction }
import ./game { Game, Move, Refusal }
import ./level { Level }
import ./save { Request, Save, SavedPage, Trouble }
import ./typeset

pub type App {
  pub readonly seed: u64,
  pub readonly page: Size = 0,
  pub readonly game: Game,
  // The other pages that have been opened, as they were left.
  shelved: Map<Size, Game> = Map(),
  // The pages that have ever been won, even if they were restarted since.
  pub readonly solved: Set<Size> = Set(),
  // The slot that the next edit applies to.
  pub readonly selected: Size,
  // What to tell the player, until she does something else.
  pub readonly notice: Notice? = none,
  // A book that she asked for and another window has open, until her next key.
  pub busy_seed: u64? = none,
  pub shows_rules: Bool = true,
  // How the player chose to leave, while she's being asked if she really means it.
  pub readonly question: Exit? = none,
  pub readonly saving: Saving,
}
  // No star is ever taken away, and the set of puzzles never changes.
  claim every method { @solved.has_all(old @solved) and @seed == old @seed }

  // The open page is never on the shelf as well.
  claim not @shelved.has(@page)

  // A star is only ever given to the open page, while its paragraph wins.
  claim every method {
    every page in @solved {
      (old @solved).has(page) or (page == @page and @game.is_won())
    }
  }

  // A change to the open page, the stars or any page's moves makes a save due, unless saving is
  // off. Nothing else does, and only saving brings a book up to date.
  claim every method except [save, save_before_leaving, mark_changed] {
    if old @saving is :off(_)
        or (@page == old @page
          and @solved == old @solved
          and (every page: Size {
            history(page, @page, @game, @shelved)
              == history(page, old @page, old @game, old @shelved)
          })) {
      @saving == old @saving
    } else {
      @saving is :due
    }
  }

// Both hints are about the selected word. A nudge says that it's wrong, and an answer what's right.
pub type Notice = refused(Refusal) | nudge | answer | damaged_save

pub type Edit = place(Size) | cycle | restore

// The ways to end a game. A book is named by its seed.
pub type Exit = quit | book(u64)

// How a book stands with its save.
pub type Saving =
  | untouched         // It opened afresh and hasn't been changed, so there's nothing to write.
  | blocked(Trouble)  // It's untouched, but leaving found something else in the save's place.
  | up_to_date        // It's as it was last read or written.
  | due               // It has changed, and the write is still to be tried.
  | failed(Trouble)   // The write failed or the save has been replaced, so leaving writes it again.
  | off(Trouble)      // Nothing is written for as long as it's open.

// Returns why the game is "Not saved", or none if it isn't.
pub fn Saving.trouble(self) -> Trouble? {
  match self {
    :blocked(trouble) | :failed(trouble) | :off(trouble) => trouble
    :untouched | :up_to_date | :due => none
  }
}

pub fn App.new(seed: u64, saving: Saving = :off(:turned_off)) -> App {
  claim result.seed == seed and result.page == 0 and result.game.level == book.level(0, seed)
  claim result.shelved.is_empty() and result.solved.is_empty()

  App.starting_with(book.level(0, seed), seed, saving)
}

pub fn App.starting_with(take first: Level, seed: u64, saving: Saving = :off(:turned_off)) -> App {
  selected = first_open_slot(first)
  App { seed, game: Game.new(first), selected, saving }
}

// Opens a book afresh, since its save is damaged.
pub fn App.after_damage(seed: u64) -> App {
  App { ..App.new(seed, :untouched), notice: :damaged_save, shows_rules: false }
}

// Opens a book as it was saved. Returns none if the save is another seed's, or holds something that
// the rules forbid.
pub fn App.resume(saved: Save, seed: u64) -> App? {
  claim if result is some(app) { app.seed == seed and app.is_held_by(saved) }
  claim if result is some(app) { app.has_puzzles_of(seed) }

  if saved.seed != seed or saved.pages.size != book.recipes.size { return none }

  var games = Map<Size, Game>(), solved = Set<Size>()
  for page, kept in saved.pages {
    invariant every star in solved { star < page }
    invariant every opened, left in games {
      opened < page and left.level == book.level(opened, seed)
    }

    invariant every done in 0..page {
      solved.has(done) == saved.pages[done].has_star
        and saved.pages[done].moves == if games.get(done) is some(left) { left.moves } else { [] }
    }

    if kept.has_star { solved.add(page) }
    if kept.moves.is_empty() and page != saved.open_page { continue }
    replayed = try Game.replay(book.level(page, seed), kept.moves)
    if not replayed.respects_wins(kept.has_star) { return none }
    games[page] = replayed
  }

  game = try games.swap_remove(saved.open_page)
  selected = first_open_slot(game.level)
  App {
    seed,
    page: saved.open_page,
    game,
    shelved: games,
    solved,
    selected,
    shows_rules: false,
    saving: :up_to_date,
  }
}

// Asks the file to write the whole book, if there's a change that hasn't been saved.
pub fn App.save(edit self, ask_file: fn(Request) fails Trouble) {
  claim identical(self, App { ..old self, saving: @saving })
  claim if old @saving is :due | :failed(_) {
    @saving is :up_to_date | :failed(_)
  } else {
    @saving == old @saving
  }

  if @saving is not (:due | :failed(_)) { return }
  ask_file(:write(@to_save())) catch trouble {
    @saving = :failed(trouble)
    return
  }

  @saving = :up_to_date
}

// Tries a failed save again. If there's nothing to write, it checks that nothing else has taken the
// save's place.
pub fn App.save_before_leaving(edit self, ask_file: fn(Request) fails Trouble) {
  claim identical(self, App { ..old self, saving: @saving })
  claim match old @saving {
    :off(_) => @saving == old @saving
    :untouched | :blocked(_) => @saving is :untouched | :blocked(_)
    :up_to_date | :due | :failed(_) => @saving is :up_to_date | :failed(_)
  }

  match @saving {
    :off(_) => {}
    :due | :failed(_) => @save(ask_file)
    :up_to_date => ask_file(:check) catch trouble { @saving = :failed(trouble) }
    :untouched | :blocked(_) => {
      @saving = :untouched
      ask_file(:check) catch trouble { @saving = :blocked(trouble) }
    }
  }
}

fn App.mark_changed(edit self) {
  if @saving is not :off(_) { @saving = :due }
}

fn App.to_save(self) -> Save {
  claim @is_held_by(result)

  var pages = List<SavedPage>()
  for page in 0..book.recipes.size {
    pages.push(SavedPage { has_star: @solved.has(page), moves: @moves_on(page) })
  }

  Save { seed: @seed, open_page: @page, pages }
}

fn App.moves_on(self, page: Size) -> List<Move> {
  claim result == history(page, @page, @game, @shelved)

  if page == @page { return @game.moves }
  if @shelved.get(page) is some(left) { left.moves } else { [] }
}

fn first_open_slot(level: Level) -> Size {
  level.puzzle.open_slots().first() else panic("a level has a word to change")
}

pub fn App.is_finished(self) -> Bool { @solved.size == book.recipes.size }

// Returns a page's game, or none if it has never been opened.
spec fn App.game_on(self, page: Size) -> Game? {
  if page == @page { @game } else { @shelved.get(page) }
}

// Whether each page that has been opened is this seed's.
pub spec fn App.has_puzzles_of(self, seed: u64) -> Bool {
  every page: Size {
    if @game_on(page) is some(opened) { opened.level == book.level(page, seed) }
  }
}

// Whether the two differ in nothing but the message about a busy book.
pub spec fn App.is_same_game(self, other: App) -> Bool {
  identical(self, App { ..other, busy_seed: @busy_seed })
}

// Returns a page's moves. It takes an App's fields, so that the App's own claims can use it.
spec fn history(page: Size, open_page: Size, game: Game, shelved: Map<Size, Game>) -> [Move] {
  if page == open_page { return game.moves }
  if shelved.get(page) is some(left) { left.moves } else { [] }
}

// Whether the save has this book's seed, its open page, and each page's star and moves.
spec fn App.is_held_by(self, saved: Save) -> Bool {
  saved.seed == @seed
    and saved.open_page == @page
    and saved.pages.size == book.recipes.size
    and (every page, kept in saved.pages {
      kept.has_star == @solved.has(page) and kept.moves == history(page, @page, @game, @shelved)
    })
}

// Goes forward or back by some pages, round the ends of the book. A page is built when it's first
// opened, since the later ones take a moment.
pub fn App.turn(edit self, pages: Int) {
  claim @page < book.recipes.size and (old @page + pages - @page) % book.recipes.size == 0
  claim identical(@solved, old @solved)

  // A page is found as it was left, or else it's the seed's puzzle with no changes.
  claim match (old self).game_on(@page) {
    some(left) => @game == left
    none => @game == Game.new(book.level(@page, @seed))
  }

  claim every other: Size {
    other == @page or @game_on(other) == (old self).game_on(other)
  }

  from = @page
  @shelved[@page] = @game
  @page = (@page + pages).floor_mod(book.recipes.size)
  @game = @shelved.swap_remove(@page) else Game.new(book.level(@page, @seed))
  @selected = first_open_slot(@game.level)
  @notice = none
  if @page != from { @mark_changed() }
}

// After a win, goes on to the next page that hasn't been solved.
pub fn App.go_on(edit self) {
  spec count = book.recipes.size
  spec start = old @page
  claim if (old @game).is_won()
      and (any ahead in 1..count { not @solved.has((start + ahead) % count) }) {
    not @solved.has(@page)
      and @page != start
      and (every ahead in 1..(@page - start).floor_mod(count) {
        @solved.has((start + ahead) % count)
      })
  } else {
    identical(self, old self)
  }

  if not @game.is_won() { return }
  for pages in 1..book.recipes.size {
    if not @solved.has((@page + pages) % book.recipes.size) { return @turn(pages) }
  }
}

pub fn App.move(edit self, direction: Direction) {
  claim if (old @game).is_won() { @selected == old @selected }

  @notice = none
  if @game.is_won() { return }
  stops = @game.level.puzzle.open_slots()
  @selected = cursor.move(stops, typeset.spans(@game.lines()), @selected, direction)
}

// A paragraph that has won is left alone, so that one key too many can't spoil it.
pub fn App.reword(edit self, change: Edit) {
  claim if (old @game).is_won() { @game == old @game }

  // Any wording that wins earns the page's star, and not just the hidden one.
  claim @page == old @page
  claim if @game.is_won() and not (old @game).is_won() { @solved.has(@page) }

  @notice = none
  if @game.is_won() { return }
  steps = @game.moves.size
  match change {
    :place(choice) => @game.place(@selected, choice) catch refusal { @notice = :refused(refusal) }
    :cycle => @game.cycle(@selected) catch refusal { @notice = :refused(refusal) }
    :restore => @game.restore(@selected)
  }

  if @game.moves.size != steps { @mark_changed() }
  if @game.is_won() { @solved.add(@page) }
}

// The first hint selects a word to change, and a second one says what to put there.
pub fn App.hint(edit self) {
  claim @game == old @game  // Hints are free.
  claim if @game.is_won() { identical(self, old self) } else { @game.slot_to_mend() == @selected }

  if @game.is_won() { return }
  @selected = @game.slot_to_mend() else panic("the hidden paragraph wins")
  @notice = if @notice is some(:nudge | :answer) { :answer } else { :nudge }
}

pub fn App.undo(edit self) {
  @notice = none
  if @game.can_undo() { @mark_changed() }
  @game.undo()
}

pub fn App.restart(edit self) {
  @notice = none
  steps = @game.moves.size
  @game.restart()
  if @game.moves.size != steps { @mark_changed() }
}

// Returns true if the game can end at once. If there's something to lose, it asks instead.
pub fn App.try_to_leave(edit self, exit: Exit) -> Bool {
  claim result
    == (@saving is :untouched | :up_to_date
      or (@solved.is_empty()
        and (every page: Size {
          if @game_on(page) is some(opened) { not opened.can_undo() }
        })))

  claim identical(self, App { ..old self, question: if result { none } else { exit } })

  // No changed word is lost without a question.
  claim every page: Size {
    if result and @saving is not (:untouched | :up_to_date) and @game_on(page) is some(opened) {
      opened.wording.all(entry => entry is none)
    }
  }

  @question = if @has_something_to_lose() { exit } else { none }
  @question is none
}

fn App.has_something_to_lose(self) -> Bool {
  has_progress =
    not @solved.is_empty() or @game.can_undo() or @shelved.any((_, left) => left.can_undo())
  has_progress and @saving is not (:untouched | :up_to_date)
}

pub fn App.drop_question(edit self) {
  claim identical(self, App { ..old self, question: none })

  @question = none
}
