// These tests take keys through the whole view, and so cover keyboard.stet too.
import extra/tui { Key }
import ./app { Saving, sample_book }
import ./cells
import ./level { Level }
import ./samples { sample_level }
import ./screen { down, left, quit_question, right, selected, status, up }

// ## Playing

const ctrl_c: u8 = 3

// A game in a window that needs no terminal or disk.
type Window {
  app: App,
  session: ui.Session,
  is_disk_full: Bool = false,
  // What the view asked for while it was last rendered.
  requests: List<Request> = [],
  next_books: List<u64> = [],
}

fn start(take app: App, size: (Int, Int) = (78, 22), on_rules: Bool = false) -> Window {
  var window = Window { app, session: ui.Session.new(size) }
  window.app.shows_rules = on_rules
  window
}

// Returns a book that has this level on its first page, and isn't saved.
fn book_of(level: Level) -> App { App.starting_with(level, 1) }

// Runs the view on all that has been sent to the window.
fn Window.render(edit self) -> Frame {
  (@requests, @next_books) = ([], [])
  frame = @session.render((edit provider) => with ui.View = edit provider {
    next_book = show(
      edit @app,
      request => {
        @requests.push(request)
        if @is_disk_full and request is :write(_) { fail Trouble.disk_full }
      },
      _ => false,
    )

    if next_book is some(seed) { @next_books.push(seed) }
  })

  if @app.saving is :off(_) { expect @requests.is_empty() }
  frame
}

fn Window.press(edit self, keys: Str) -> Frame {
  @session.send_keys(keys)
  @render()
}

fn Window.send(edit self, event: tui.Event) -> Frame {
  @session.send_event(event)
  @render()
}

fn Window.resize(edit self, size: (Int, Int)) -> Frame {
  @session.resize(size)
  @render()
}

// Returns the seeds of the books that these keys ask for.
fn Window.books_asked_for(edit self, keys: Str) -> List<u64> {
  _ = @press(keys)
  @next_books
}

fn Window.has_quit(self) -> Bool { @session.has_quit() }

// Returns the sample level's screen after these keys are typed.
fn frame_after(keys: Str) -> Frame {
  var window = start(book_of(sample_level()), (80, 24))
  window.press(keys)
}

fn screen_after(keys: Str) -> Text { frame_after(keys).text() }

// Types the keys that the hints on the screen name, until the page is won.
fn follow_hints(edit window: Window) {
  for _ in 0..2 * window.app.game.level.puzzle.max_changes {
    if window.app.game.is_won() { return }
    screen = window.press("hh").text()
    answer = screen.cut_text("Press ").1 else panic("there's no hint in {screen}")
    _ = window.press(answer[..1])
  }

  expect window.app.game.is_won()
}

// ## Reading the screen

const usual_foot = """
  arrows choose a word   1-9 swap it   space try the next   0 put it back
  u undo   r restart   h hint   n/p turn the page   </> book   ? rules   q quit
  """

const won_foot = """
  This page is won. Press u or r to change its words again.
  u undo   r restart   n/p turn the page   </> book   ? rules   q quit
  """

// Reads the question across the lines that it's wrapped to.
fn asks(frame: Frame) -> Bool {
  frame.text().words().list().join(" ").contains(quit_question)
}

// Returns the bank's lines with single spaces, as far as the last that isn't blank. With
// `only_lit`, what's dim counts as blank.
fn bank_lines(frame: Frame, only_lit: Bool = false) -> List<Text> {
  lines = cells.of(frame)[6..18]
    .map(row => row[side_column..].filter(cell => not (only_lit and cell.style.dim)))
    .map(row => row.map(cell => cell.mark).join("").words().list().join(" "))
  last = lines.find_last_where(line => not line.is_empty()) else return []
  lines[..=last]
}

// In a window of 78 by 22, a page offers edits exactly while it isn't won.
fn check_offers(frame: Frame, game: Game) {
  expect frame.text().lines()[20..].join("\n") == if game.is_won() { won_foot } else { usual_foot }

  expect bank_lines(frame, only_lit: true).is_empty() == game.is_won()
  if not game.is_won() { return }

  (bank, lines) = (game.level.puzzle.bank, bank_lines(frame))
  expect lines.size == bank.size
  for choice, entry in bank {
    note = if game.wording.has(choice) { " used" } else { "" }
    expect lines[choice] == "{choice + 1} {entry.word} {entry.kind.name}{note}"
  }
}

// ## Generated inputs

type Keypress =
  | left
  | right
  | up
  | down
  | space
  | digit(Digit)
  | undo
  | restart
  | hint
  | next
  | previous
  | rules
  | quit

type Digit = Int where 0 <= it <= 9

// These keys stay in the game, and the second kind stay on one page too.
type GameKey = Keypress where it is not :quit
type PageKey = Keypress where it is not (:next | :previous | :rules | :quit)

table bytes_of(keypress: Keypress) -> Text {
  :left         => left
  :right        => right
  :up           => up
  :down         => down
  :space        => " "
  :digit(digit) => "{digit}"
  :undo         => "u"
  :restart      => "r"
  :hint         => "h"
  :next         => "n"
  :previous     => "p"
  :rules        => "?"
  :quit         => "q"
}

// These are on both sides of the smallest window that the game fits in.
type Width = Int where 76 <= it <= 79
type Height = Int where 20 <= it <= 23

// ## A page

test "the whole screen, with a changed word selected" {
  expect screen_after("{right}2").lines() == [
    "",
    " Page 1: First Drops                                · · · · · · · · · · · ·",
    " Seed 1   Not saved: saving is turned off",
    "                   ▄█▄ ▄█▄                          Changes",
    "                    ╎   •                           ● ○  1 of 2 used",
    "                    ╎   ╎",
    "               ░░The•shy│wren░░░░░░                 Word bank",
    "               ░░sang\u{2572}to│the cat.░░                 1 plump      quality",
    "                     ╎  ╎                           2 wren       creature used",
    "                     ╎  ╎                           3 badger     creature +2",
    "                    (@)*.*",
    "                    \u{2572}│\u{2571}▗▄▖                          0 owl        put back -1",
    "                    ▜█▛INK",
    "               ▀▀▀▀▀▀▀▀▀▀▀▀▀▀▀▀▀▀▀▀",
    "",
    "",
    "",
    "",
    "",
    " Flowers watered: 1 of 1. Rain is getting in the ink!",
    "",
    " arrows choose a word   1-9 swap it   space try the next   0 put it back",
    " u undo   r restart   h hint   n/p turn the page   </> book   ? rules   q quit",
  ]
}

const readme: Str = embed "../README.md"

test "the README's first page is won as it says, and looks like its picture" {
  var window = start(App.new(1, :untouched), on_rules: true)
  expect selected(window.press("\r")) == ["wept"]
  picture = window.press(" ").text().lines()[..14].join("\n")
  expect readme.contains("```\n{picture}\n```")
}

test "only the bank words that fit the selected word are lit" {
  (keys, unlit) = each(("", "2 wren 3 badger"), (right, "1 plump"))
  faint = cells.styled(frame_after(keys), style => style.dim).filter(line => line[0].is_digit())
  expect faint.map(line => "{line[..13].trim()}").join(" ") == unlit
}

test "the bank shows what each word that fits would add" {
  screen = screen_after(right)
  expect screen.contains("2 wren       creature +1") and screen.contains("3 badger     creature +3")
  expect not screen.contains("quality  +") and screen.contains("0 of 2 used")
}

test "the status says why a paragraph hasn't won" {
  expect screen_after("").contains("Flowers watered: 0 of 1. Rain is getting in the ink!")
  expect screen_after("{right}2").contains("Flowers watered: 1 of 1. Rain is getting in the ink!")
}

test "the rain keeps falling with no keys pressed" {
  var window = start(sample_book(), (80, 24))
  before = window.render().text()
  expect window.session.next_timeout() == beat_time
  window.session.advance(beat_time)
  expect window.render().text() != before
}

test "a page keeps its star after a restart" {
  expect screen_after("1r").lines()[1].contains("* · ·")
}

test "the heading stars the pages that were won, and highlights the one that's open" {
  var window = start(book_of(sample_level()))
  _ = window.press("nn")
  follow_hints(edit window)
  marks = cells.of(window.press("n"))[0][side_column..]
  expect marks.map(cell => cell.mark).join("").trim() == "· · * · · · · · · · · ·"
  expect marks.find_where(cell => cell.style.reverse) == 6
}

test "the line under the title has the seed" {
  seed = each(u64(0), u64(7), u64.max_value())
  var window = start(App.starting_with(sample_level(), seed, :untouched), on_rules: true)
  expect window.press("\r").text().lines()[1] == "Seed {seed}" and window.requests.is_empty()
}

test "the reason that a game isn't saved follows its seed, and fits after the longest" {
  trouble = each(Trouble.all)
  saving = each(Saving.off(trouble), :failed(trouble), :blocked(trouble))
  var window = start(App.starting_with(sample_level(), u64.max_value(), saving), on_rules: true)
  expect window.press("\r").text().lines()[1]
    == "Seed 18446744073709551615   Not saved: {trouble.reason}"
}

// The status line counts what the picture shows, and nothing is cut off or drawn over.
fn check_screen(screen: Text, app: App) {
  puzzle = app.game.level.puzzle
  picture = scene.draw(app.game, app.selected, 0).text()
  expect picture.lines().all(line => screen.contains(line))
  for choice, entry in puzzle.bank { expect screen.contains("{choice + 1} {entry.word} ") }
  expect screen.contains("put back")
    == (app.game.wording[app.selected] is not none and not app.game.is_won())

  used = app.game.wording.count(choice => choice is not none)
  expect screen.contains("{used} of {puzzle.max_changes} used")
  expect screen.contains("Every flower is watered") == app.game.is_won()
  if not app.game.is_won() {
    ink = if picture.contains("*.*") { "Rain is getting in the ink!" } else { "The ink is dry." }
    watered = picture.count("(@)")
    expect screen.contains("Flowers watered: {watered} of {picture.count("▜█▛")}. {ink}")
  }
}

test "the bank and the status agree with the picture, on every page" {
  set_time_limit(120s)
  var window = start(book_of(book.level(each(0..12), 1)))
  for _ in 0..12 {
    screen = window.press("{right} ").text()
    if window.app.notice is none {
      check_screen(screen, window.app)
    } else {
      window.session.send_keys("r")
    }
  }

  follow_hints(edit window)
  won = window.render()
  check_screen(won.text(), window.app)
  check_offers(won, window.app.game)
}

// ## A page's keys

// Returns the word that's highlighted after these keys. The heading's mark comes before it.
fn selected_after(keys: Str) -> Text {
  [_, word] = cells.styled(frame_after(keys), style => style.reverse) else panic("it has one word")
  word
}

// The shy owl sang
// to the cat.
test selected_after {
  ""             => "shy"
  right          => "owl"
  left           => "cat"
  down           => "cat"
  up             => "shy"
  "{down}{up}"   => "owl"
  "{down}{down}" => "cat"
  "{right}h"     => "shy"
}

test "the arrows follow the lines as they're wrapped now" {
  // The shy badger
  // sang to the
  // wren.
  expect selected_after("{right}3{down}2{up}") == "shy"
}

test "u takes back one change, r all of them, and 0 just the selected word's" {
  both = "{right}3{right}2"
  expect screen_after("{both}u") == screen_after("{right}3{right}")
  expect screen_after("{both}r") == screen_after("{right}{right}")
  expect screen_after("{both}{left}0") == screen_after("{left}2{left}")
}

test "a digit or the space bar swaps a word, which can be taken back in four ways" {
  swap = each("2", " ")
  screen = screen_after("{right}{swap}")
  expect screen.contains("wren       creature used") and screen.contains("1 of 2 used")
  expect screen.contains("0 owl        put back -1")
  expect screen_after("{right}{swap}{each("0", "\x7f", "u", "r")}") == screen_after(right)
}

test "Backspace puts a word back on a terminal that sends it as Ctrl-H" {
  expect screen_after("{right}2\x08") == screen_after(right)
}

// Each row has the keys that lead up to one, and then what different terminals send for it.
test "a key does the same, however the terminal sends it" {
  (before, usual, other) = each(
    ("", left, "\x1bOD"),
    ("", right, "\x1bOC"),
    (down, up, "\x1bOA"),
    ("", down, "\x1bOB"),
    ("1", "\r", "\x1bOM"),
    ("?", "\r", "\x1bOM"),
    ("{right}2", "\x7f", "\x08"),
  )

  expected = frame_after("{before}{usual}").runs()
  expect expected != frame_after(before).runs()
  expect frame_after("{before}{other}").runs() == expected
}

test "a refusal is explained until the next key" {
  expect screen_after(each("2", "9")).contains("no such word")
  expect not screen_after("2{right}").contains("no such word")
  expect screen_after("{right}2{down}3{right}1").contains("No changes are left")
}

test "the space bar says why it can't try a word" {
  expect screen_after("{right}3{right}2{right} ").contains("No changes are left")

  // With "wren" gone from the bank, "badger" is the only creature.
  var puzzle = samples.sample_puzzle()
  _ = puzzle.bank.remove(samples.wren)
  level = Level.checked(puzzle, sample_level().solution) else panic("plump still wins")
  var window = start(book_of(level), (80, 24))
  expect window.press("{right} {right} ").text().contains("Every word of this kind is in use")
}

test "typing letters or spaces of one's own changes nothing" {
  expect screen_after("abc\t\x1b[200~big  dog\x1b[201~") == screen_after("")
}

test "Enter goes on only after a win, and a page is found as it was left" {
  expect screen_after("\r") == screen_after("")
  expect screen_after("1\r").contains("Page 2: The Fork")
  expect screen_after("{right}2np{right}") == screen_after("{right}2")
  expect screen_after("p").contains("Page 12: Clearing") and screen_after("pn") == screen_after("")
}

test "a hint selects a word, and a second says what to put there" {
  expect screen_after("{right}h").contains("doesn't have \"shy\" here")
  expect screen_after("{right}hh").contains("Press 1 for \"plump\".")
  expect screen_after("{right}2hh").contains("Press 0 for \"owl\".")
  expect screen_after("1h") == screen_after("1")
}

test "the whole book can be won from the keyboard" {
  set_time_limit(120s)
  var window = start(book_of(book.level(0, 1)))
  for page in 0..12 {
    expect window.app.page == page and not window.app.game.is_won()
    follow_hints(edit window)
    expect window.press("\r").text().contains("The End.") == (page == 11)
  }
}

type SmallSeed = Int where 0 <= it <= 3

test "whatever was typed, the words are the level's own, and hints still lead to a win" (
  seed: SmallSeed,
  keypresses: [PageKey],
) {
  set_time_limit(120s)
  level = book.level(2, u64(seed))
  var window = start(book_of(level))
  _ = window.press(keypresses.map(keypress => bytes_of(keypress)).join(""))

  var changed = 0
  for at, token in window.app.game.lines().join(" ").split(' ').list() {
    slot = level.puzzle.slots[at]
    word = token.trim_suffix(slot.punctuation)
    if word == slot.word { continue }
    changed += 1
    expect level.puzzle.bank.any(entry => entry.word == word)
  }

  expect changed <= level.puzzle.max_changes
  follow_hints(edit window)
}

// ## A page that's won

fn check_locked(edit window: Window) {
  screen = window.render().runs()
  before = copy window.app
  for keys in [left, right, up, down, "1", "2", "3", "9", " ", "0", "\x7f", "\x08", "h"] {
    expect window.press(keys).runs() == screen and window.app == before
  }
}

fn check_first_page_is_locked(edit window: Window) {
  frame = window.render()
  expect bank_lines(frame) == ["1 thimble thing", "2 slept deed used", "3 daydreamed deed"]
  expect bank_lines(frame, only_lit: true).is_empty() and frame.text().ends_with(won_foot)
  expect status(frame) == "Every flower is watered, and the ink is dry! Press Enter to go on."
  check_locked(edit window)
}

test "a win is announced, and further swaps can't spoil it" {
  expect screen_after("1").contains("Every flower is watered")
  expect screen_after("1 0") == screen_after("1")
  expect screen_after("1r").lines()[2..] == screen_after("").lines()[2..]  // Below the heading.
}

test "a won page doesn't light words that can't be swapped in" {
  var window = start(App.new(1), on_rules: true)
  won = window.press("\r ")
  expect not won.text().contains("+5") and not won.text().contains("put back")
  expect window.press(right).runs() == won.runs()
}

test "undo opens a won page as it was, with its star" {
  var window = start(App.new(1), on_rules: true)
  _ = window.press("\r ")
  check_first_page_is_locked(edit window)

  undone = window.press("u")
  expect selected(undone) == ["wept"]
  expect bank_lines(undone, only_lit: true) == ["", "2 slept deed +1", "3 daydreamed deed +6"]
  expect undone.text().ends_with(usual_foot) and undone.text().contains("* · ·")
}

test "a page is locked whenever it wins, after turning back to it or undoing a restart" {
  var window = start(App.new(1), on_rules: true)
  second = window.press("\r n")
  expect not bank_lines(second, only_lit: true).is_empty() and second.text().ends_with(usual_foot)

  _ = window.press("p")
  check_first_page_is_locked(edit window)
  restarted = window.press("r")
  expect selected(restarted) == ["wept"] and restarted.text().ends_with(usual_foot)
  _ = window.press("u")
  check_first_page_is_locked(edit window)
}

test "however a page came to be won, it's locked and looks it, until it stops winning" (
  keypresses: [GameKey],
) {
  set_time_limit(120s)
  var window = start(sample_book())
  _ = window.press(each("", "1", "1r", "1n"))
  for keypress in keypresses {
    frame = window.press(bytes_of(keypress))
    if window.app.shows_rules { continue }
    check_offers(frame, window.app.game)
    if window.app.game.is_won() { check_locked(edit window) }
  }
}

// ## The rules, and a window that's too small

test "the rules take no edits, and closing them does nothing else" {
  expect screen_after("?").contains("left at a fork")
  expect screen_after("?1n{each("\r", " ", "?", "\x1b")}") == screen_after("")
}

test "a screen of any size can be drawn" (width: u8, height: u8) {
  var window = start(sample_book(), (Int(width), Int(height)))
  screen = window.render().text()
  expect screen.contains("Word bank") == (width >= 78 and height >= 22)
}

test "a window that's too small doesn't play the game unseen" {
  var window = start(App.new(1), (80, 20), on_rules: true)
  expect window.press("\r ").text().contains("too small")
  expect window.app.solved.is_empty()
    and window.app.game.changes_left() == 1
    and window.app.shows_rules
}

test "q quits a window that's too small" {
  var window = start(sample_book(), (40, 10))
  _ = window.press("q")
  expect window.has_quit()
}

test "keys stop as the window shrinks, and work again as soon as it grows" {
  var window = start(sample_book(), (80, 24))
  _ = window.press(right)

  window.session.resize(each((77, 24), (80, 21)))
  _ = window.press("3n")

  window.session.resize((80, 24))
  expect window.press("2").text() == screen_after("{right}2")
  expect window.session.next_timeout() == beat_time
}

// The keys come from the view itself, so one that's added later is tried too.
test "a key acts only on what the player can see" (steps: [(Width, Height, u8)]) {
  set_time_limit(120s)
  var window = start(book_of(sample_level()), (80, 24))
  for (width, height, choice) in steps {
    screen = window.resize((width, height)).text()
    var before = copy window.app

    // A question shows in any window, and a key takes it away.
    if screen.contains("lose your progress?") { before.drop_question() }

    events = window.session.active_events().filter(event => event is not :key(:char('q'), _))
    _ = window.send(events[Int(choice) % events.size])

    if screen.contains("Printers") {
      expect window.app.game == before.game
        and window.app.selected == before.selected
        and window.app.page == before.page
    } else if not screen.contains("Word bank") {
      expect window.app == before
    }
  }
}

// ## Quitting and saving

test "q quits from the rules or a page, and q and then y from a win" {
  var window = start(sample_book(), (80, 24))
  (before, keys) = each(("?", "q"), ("", "q"), ("1q", "y"), ("1q", "Y"))
  _ = window.press(before)
  expect not window.has_quit()
  _ = window.press(keys)
  expect window.has_quit()
}

test "q quits at once if nothing was changed, or it was all undone" {
  var window = start(App.new(1), on_rules: true)
  _ = window.press(each("\r{right}hn", "\r{right}1u"))
  expect not window.has_quit()
  _ = window.press("q")
  expect window.has_quit()
}

test "a swap is worth a question, and 0 or q only takes that away" {
  var window = start(App.new(1), on_rules: true)
  asked = window.press("\r{right}1q")
  expect status(asked) == quit_question and selected(asked) == ["thimble"]

  for keys in ["0", "qq"] {
    stayed = window.press(keys)
    expect status(stayed) == "Flowers watered: 1 of 1. Rain is getting in the ink!"
    expect selected(stayed) == ["thimble"] and not window.has_quit()
  }

  _ = window.press("qy")
  expect window.has_quit()
}

test "an undo on another page is worth a question" {
  var window = start(App.new(1), on_rules: true)
  asked = window.press("\r{right}1rnq")
  expect asks(asked) and asked.text().starts_with("Page 2:")
  stayed = window.press("n")
  expect not asks(stayed) and stayed.text().starts_with("Page 2:")
}

test "a star alone is worth a question" {
  var window = start(App.new(1), on_rules: true)
  expect asks(window.press("\r uq")) and not window.app.game.can_undo()
}

// The keys are each one that the view listens for, and each that a terminal sends as one byte.
test "no single key but Ctrl-C ends a game that has something to lose" {
  var window = start(sample_book())
  _ = window.press(each("1", "1u", "{right}2", "{right}20", "{right}2n", "1u?"))
  _ = window.resize(each((78, 22), (40, 10)))

  for event in window.session.active_events() {
    var tried = copy window
    _ = tried.send(event)
    expect not tried.has_quit()
  }

  for byte in u8(0)..128 {
    var tried = copy window
    expect tried.books_asked_for("{Char(byte)}").is_empty()
    expect tried.has_quit() == (byte == ctrl_c)
  }
}

fn would_undo(take game: Game) -> Bool {
  before = copy game.wording
  game.undo()
  game.wording != before
}

test "q asks just when there's something to lose, y quits, and any other key changes nothing" (
  keypresses: [GameKey],
  width: Width,
  height: Height,
  key: Key,
) {
  set_time_limit(120s)
  var window = start(sample_book())
  var has_won = false, has_undo = [false; 12]
  for keypress in keypresses {
    _ = window.press(bytes_of(keypress))
    if window.app.game.is_won() { has_won = true }
    has_undo[window.app.page] = would_undo(window.app.game)
  }

  screen = window.resize((width, height)).runs()
  before = copy window.app
  asked = window.press("q")
  if not has_won and not has_undo.has(true) {
    expect window.has_quit()
    return
  }

  expect asks(asked) and not window.has_quit()
  answered = window.send(:key(key, :plain))
  expect window.has_quit() == (key is :char('y' | 'Y'))
  if not window.has_quit() { expect answered.runs() == screen and window.app == before }
}

test "a key that stays does nothing else, whatever it usually does" {
  var window = start(sample_book())
  screen = window.press(each("{right}2h", "{right}21", "1", "1?")).runs()
  before = copy window.app
  for event in window.session.active_events() {
    expect asks(window.press("q"))
    expect window.send(event).runs() == screen and window.app == before
  }

  // These are Escape, Ctrl-L, Ctrl-Y, Alt-Y, Shift-Tab, F1 and a letter that isn't ASCII.
  for keys in ["\x1b", "\x0c", "\x19", "\x1by", "\x1b[Z", "\x1bOP", "é"] {
    expect window.press("q{keys}").runs() == screen and window.app == before
  }

  expect not window.has_quit()
}

test "neither a paste nor Ctrl-Z is an answer" {
  keys = each("\x1b[200~y\x1b[201~", "\x1a")
  expect screen_after("1q{keys}") == screen_after("1q")
}

test "Enter takes the question away, and leaves the rules up" {
  var window = start(App.new(1), on_rules: true)
  expect asks(window.press("\r ?q"))
  stayed = window.press("\r")
  expect not asks(stayed) and stayed.text().contains("Printers")
  expect stayed.text().ends_with("Press Enter to play, or q to quit.")
}

test "the question replaces only the status line, or the last line of the rules" {
  (keys, row) = each(("{right}2", 19), ("{right}2hh", 19), ("1", 19), ("1?", 22))
  var lines = screen_after(keys).lines().map(line => "{line}")
  lines[row] = " {quit_question}"
  expect screen_after("{keys}q").lines().join("\n") == lines.join("\n")
}

test "the question outlasts any resize, and is whole wherever there's room" (
  width: u8,
  height: u8,
) {
  var window = start(sample_book(), (80, 24))
  asked = window.press("1q").text()
  resized = window.resize((Int(width), Int(height)))
  if (width >= 9 and height >= 11) or (width >= 40 and height >= 2) { expect asks(resized) }

  expect window.resize((80, 24)).text() == asked and not window.has_quit()
}

test "a tiny window shows the start of the question" {
  var window = start(sample_book(), (80, 24))
  _ = window.press("1")
  window.session.resize((10, 3))
  expect window.press("q").text() == "Quit and\nlose your\nprogress?…"
}

test "a question that's asked in a small window is still up in a large one" {
  var window = start(App.new(1), on_rules: true)
  _ = window.press("\r ")
  window.session.resize((40, 10))
  expect asks(window.press("q"))
  expect status(window.resize((78, 22))) == quit_question
  stayed = window.press("u").text()
  expect stayed.contains("Every flower is watered") and stayed.contains("slept│under")
}

// What a save has to keep, as far as one key can change it.
fn kept(app: App) -> (Size, Set<Size>, Game) { (app.page, app.solved, app.game) }

test "each change is saved before it shows, or else the page says so and q tries again" (
  steps: [(Keypress, Bool)],
) {
  set_time_limit(120s)
  var window = start(sample_book(:untouched))
  var is_behind = false, has_undo = [false; 12]
  for (keypress, is_disk_full) in steps {
    window.is_disk_full = is_disk_full
    _ = window.render()
    expect window.requests.is_empty()  // Only a key makes it try the disk.

    before = kept(window.app)
    frame = window.press(bytes_of(keypress))
    offered =
      window.requests.filter_map(request => if request is :write(saved) { saved } else { none })
    if kept(window.app) != before or (keypress is :quit and is_behind) {
      [saved] = offered else panic("it saves once")
      expect saved.open_page == window.app.page
        and saved.pages[window.app.page].moves == window.app.game.moves
      expect every page in 0..12 { saved.pages[page].has_star == window.app.solved.has(page) }
      is_behind = is_disk_full
    } else {
      expect offered.is_empty()
    }

    has_undo[window.app.page] = would_undo(window.app.game)
    if not window.app.shows_rules { expect frame.text().contains("Not saved") == is_behind }
    if keypress is :quit {
      expect asks(frame) == (is_behind and (has_undo.has(true) or not window.app.solved.is_empty()))
      expect window.has_quit() == not asks(frame)
      if window.has_quit() { return }
      _ = window.press("x")
      expect window.requests.is_empty()
    }
  }
}

// ## Changing books

test "> and < ask for a book from a page, won or not, and do nothing on the rules" {
  var window = start(sample_book(:untouched), on_rules: true)
  (key, seed) = each((">", u64(2)), ("<", u64(0)))
  before = copy window.app
  expect window.books_asked_for(key).is_empty() and window.app == before
  expect window.books_asked_for("\r{each("", "1")}{key}") == [seed]
}

test "> and < do nothing in a window that's too small" {
  var window = start(sample_book(), each((77, 22), (78, 21)))
  before = copy window.app
  expect window.books_asked_for("><").is_empty() and window.app == before
}

test "with something to lose, > and < ask first, and only y goes on" {
  var window = start(sample_book())
  screen = window.press(each("1", "1u", "{right}2h", "{right}2n")).runs()
  before = copy window.app
  (key, seed) = each((">", u64(2)), ("<", u64(0)))
  for answer in [">", "<", "q", "n", "u", "\r", "\x1b"] {
    expect window.books_asked_for(key).is_empty()
    expect status(window.render()).starts_with("Change books and lose your progress?")
    expect window.books_asked_for(answer).is_empty()
    expect window.render().runs() == screen and window.app == before
  }

  expect window.books_asked_for("{key}{each("y", "Y")}") == [seed]
  expect not window.has_quit()
}

test "the question about changing books can be answered in a window that's too small" {
  var window = start(sample_book())
  _ = window.press("1>")
  expect window.resize((76, 20)).text().starts_with("Change books and lose your progress?")
  answer = each("y", "u")
  expect window.books_asked_for(answer).has(2) == (answer == "y")
  expect window.render().text().contains("too small") and window.app.game.is_won()
}

test "the message about a busy book replaces only the status line, and any key takes it away" {
  var window = start(sample_book())
  var lines = window.press(each("", "1", "{right}2h")).text().lines().map(line => "{line}")
  var told = copy window
  told.app.busy_seed = u64.max_value()
  lines[18] = "Seed 18446744073709551615 is already open in another window."
  expect told.press("\x1b[200~x\x1b[201~").text() == lines.join("\n")

  for event in window.session.active_events()
      + [:key(:char('x'), :plain), :key(:function(1), :plain)] {
    var usual = copy window, tried = copy told
    expect tried.send(event).runs() == usual.send(event).runs() and tried.app == usual.app
  }
}

test "the message about a busy book outlasts keys in a window that's too small" {
  var window = start(sample_book(), (40, 10))
  window.app.busy_seed = 2
  _ = window.press("><x")
  expect status(window.resize((78, 22))) == "Seed 2 is already open in another window."
}
