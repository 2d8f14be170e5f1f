import ./puzzle { Wording }
import ./samples { badger, cat, owl, plump, sample_level, shy, wording_of, wren }

type Page = Int where 0 <= it <= 11

// Returns an app that has the sample level on every page, so that no page has to be built.
pub fn sample_book(saving: Saving = :off(:turned_off)) -> App {
  var app = App.starting_with(sample_level(), 1, saving)
  for page in 1..12 { app.shelved[page] = Game.new(sample_level()) }
  app
}

fn App.reword_at(edit self, slot: Size, change: Edit) {
  @selected = slot
  @reword(change)
}

fn App.win_page(edit self, page: Page) {
  @turn(page - @page)
  @reword_at(shy, :place(plump))
}

// Wins these pages in order, and returns the page that Enter then goes to.
fn page_after(wins: [Page]) -> Size {
  var app = sample_book()
  for page in wins { app.win_page(page) }
  app.go_on()
  app.page
}

test page_after {
  [0]                                    => 1
  [1, 0]                                 => 2
  [5, 6, 8, 4]                           => 7
  [11]                                   => 0
  [0, 1, 11, 10]                         => 2
  [5, 6, 7, 8, 9, 10, 11, 0, 1, 2, 4]    => 3
  [5, 6, 7, 8, 9, 10, 11, 0, 1, 2, 3, 4] => 4
}

test "the seed reaches every page" {
  set_time_limit(120s)
  page = each(0..12)
  var app = App.new(7)
  app.turn(page)
  expect app.page == page and app.game.level.puzzle == book.level(page, 7).puzzle
}

test "the seed reaches the page that Enter goes to" {
  var app = App.starting_with(sample_level(), 7)
  app.win_page(0)
  app.go_on()
  expect app.game.level.puzzle == book.level(1, 7).puzzle
}

test "a page that's won takes swaps again once it's undone or restarted" {
  var app = sample_book()
  app.win_page(0)
  app.reword_at(each(shy, owl), each(Edit.place(wren), :cycle, :restore))
  expect app.game.wording == wording_of([(shy, plump)])

  if each(true, false) { app.undo() } else { app.restart() }
  app.reword_at(owl, :place(wren))
  expect app.game.wording == wording_of([(owl, wren)]) and app.solved.has(0)
}

test "a notice lasts only until the next action" {
  var app = sample_book()
  if each(true, false) { app.hint() } else { app.reword(:place(badger)) }
  expect app.notice is not none

  match each(0..5) {
    0 => app.move(:right)
    1 => app.reword(:restore)
    2 => app.undo()
    3 => app.restart()
    else => app.turn(1)
  }

  expect app.notice is none
}

test "a hint is free, and doesn't give the answer away until it's asked for twice" {
  var app = sample_book()
  app.reword_at(cat, :place(plump))  // This is refused, which isn't a first hint.
  for notice in [Notice.nudge, :answer, :answer] {
    app.hint()
    expect app.notice == notice and app.selected == shy and app.game.changes_left() == 2
  }
}

type Step = win | fumble | undo | restart | next | previous | enter

// A page of the model. Its last wording is the one that it shows.
data ModelPage { wordings: List<Wording>, has_star: Bool = false }

fn ModelPage.wording(self) -> Wording { @wordings[@wordings.size - 1] }

// With "wren" for "cat" as well, the paragraph takes a third line, which soaks up the rain.
fn ModelPage.is_won(self) -> Bool { @wording() == wording_of([(shy, plump)]) }

fn ModelPage.show(edit self, take wording: Wording) {
  if wording != @wording() { @wordings.push(wording) }
  if @is_won() { @has_star = true }
}

fn ModelPage.swap(edit self, slot: Size, choice: Size) {
  var wording = @wording()
  wording[slot] = choice
  if not @is_won() { @show(wording) }
}

test "the book agrees with a plain list of pages" (start: Page, steps: [Step]) {
  var app = sample_book(), at = Int(start)
  var pages = List.filled(12, ModelPage { wordings: [wording_of([])] })
  app.turn(start)
  for step in steps {
    match step {
      :win => {
        app.reword_at(shy, :place(plump))
        pages[at].swap(shy, plump)
      }
      :fumble => {
        app.reword_at(cat, :place(wren))
        pages[at].swap(cat, wren)
      }
      :undo => {
        app.undo()
        if pages[at].wordings.size > 1 { _ = pages[at].wordings.pop() }
      }
      :restart => {
        app.restart()
        pages[at].show(wording_of([]))
      }
      :next => {
        app.turn(1)
        at = if at == 11 { 0 } else { at + 1 }
      }
      :previous => {
        app.turn(-1)
        at = if at == 0 { 11 } else { at - 1 }
      }
      :enter => {
        app.go_on()
        onward = List.filled_by(11, ahead => (at + 1 + ahead) % 12)
        if pages[at].is_won() {
          at = onward.first_where(page => not pages[page].has_star) else at
        }
      }
    }

    expect app.page == at and app.game.wording == pages[at].wording()
    expect every page in 0..12 { app.solved.has(page) == pages[page].has_star }
    expect app.is_finished() == pages.all(page => page.has_star)
  }
}

test "a page that's turned to has its first changeable word selected" {
  var app = App.new(1)
  app.move(:left)
  app.turn(1)
  expect app.selected == app.game.level.puzzle.open_slots()[0]
}

// On page 1 of seed 1, "slept" for "wept" wins, and "thimble" for "kite" doesn't.
const wept: Size = 9
const kite: Size = 12
const slept = Move.place(wept, 1)
const thimble = Move.place(kite, 0)

fn first_page_saved(has_star: Bool, moves: [Move], open_page: Size = 0) -> Save {
  var pages = List.filled(12, SavedPage {})
  pages[0] = SavedPage { has_star, moves }
  Save { seed: 1, open_page, pages }
}

fn can_resume(has_star: Bool, moves: [Move]) -> Bool {
  App.resume(first_page_saved(has_star, moves, open_page: each(0, 1)), 1) is not none
}

test can_resume {
  false, []                        => true
  true, []                         => true
  false, [thimble, :restore(kite)] => true
  true, [slept]                    => true
  true, [slept, :restart, thimble] => true
  false, [slept]                   => false
  false, [slept, :restart]         => false
  true, [slept, :restore(wept)]    => false
  true, [thimble, slept, :restart] => false
  true, [:place(wept, 3)]          => false
}

test "a save of another seed, or of pages that the book hasn't got, is refused" {
  var saved = first_page_saved(true, [slept])
  match each(0..4) {
    0 => saved.seed = 7
    1 => saved.open_page = 12
    2 => saved.pages.push(SavedPage { has_star: true })
    else => saved.pages.truncate(11)
  }

  expect App.resume(saved, 1) is none
}

type Choice = Int where 0 <= it <= 4
type EarlyPage = Int where 0 <= it <= 2
type Action = select(Direction) | place(Choice) | cycle | restore | undo | restart | open(EarlyPage)

fn App.act(edit self, action: Action) {
  match action {
    :select(direction) => @move(direction)
    :place(choice) => @reword(:place(choice))
    :cycle => @reword(:cycle)
    :restore => @reword(:restore)
    :undo => @undo()
    :restart => @restart()
    :open(page) => @turn(page - @page)
  }
}

test "whatever was played, the book resumes with every star, word and undo" (actions: [Action]) {
  set_time_limit(120s)
  var app = App.new(1)
  for action in actions { app.act(action) }

  var resumed = App.resume(app.to_save(), 1) else panic("its own save was refused")
  expect resumed.page == app.page and resumed.solved == app.solved and resumed.game == app.game
  expect resumed.selected == app.game.level.puzzle.open_slots()[0] and not resumed.shows_rules
  for page, left in app.shelved {
    resumed.turn(page - resumed.page)
    expect resumed.game == left
  }
}
