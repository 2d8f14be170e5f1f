// A Session runs the view with no terminal.
import extra/tui { Key }
import ./app { Saving, sample_book }
import ./cells
import ./level { Level }
import ./samples { sample_level }
import ./save { Save }

const left = "\x1b[D"
const right = "\x1b[C"
const up = "\x1b[A"
const down = "\x1b[B"
const ctrl_c: u8 = 3

// This is for a game whose saving is off, as it is unless a test turns it on.
fn render(edit session: ui.Session, edit app: App) -> Frame {
  session.render((edit provider) => with ui.View = edit provider {
    _ = show(edit app, _ => panic("it tried to save"), _ => false)
  })
}

// Returns an app that's past the rules.
fn playing(level: Level) -> App {
  var app = App.starting_with(level, 1)
  app.shows_rules = false
  app
}

// Returns the sample level's screen after these keys are typed.
fn frame_after(keys: Str) -> Frame {
  var app = playing(sample_level()), session = ui.Session.new((80, 24))
  session.send_keys(keys)
  render(edit session, edit app)
}

fn screen_after(keys: Str) -> Text { frame_after(keys).text() }

test "the whole screen, with a changed word selected" {
  expect screen_after("{right}2").lines() == [
    "",
    " Page 1: First Drops                                · · · · · · · · · · · ·",
    " Seed 1   Not saved: saving is turned off",
    "                   ▄█▄ ▄█▄                          Changes",
    "                    ╎   •                           ● ○  1 of 2 used",
    "                    ╎   ╎",
    "               ░░The•shy│wren░░░░░░                 Word bank",
    "               ░░sang\u{2572}to│the cat.░░                 1 plump      quality",
    "                     ╎  ╎                           2 wren       creature used",
    "                     ╎  ╎                           3 badger     creature +2",
    "                    (@)*.*",
    "                    \u{2572}│\u{2571}▗▄▖                          0 owl        put back -1",
    "                    ▜█▛INK",
    "               ▀▀▀▀▀▀▀▀▀▀▀▀▀▀▀▀▀▀▀▀",
    "",
    "",
    "",
    "",
    "",
    " Flowers watered: 1 of 1. Rain is getting in the ink!",
    "",
    " arrows choose a word   1-9 swap it   space try the next   0 put it back",
    " u undo   r restart   h hint   n/p turn the page   </> book   ? rules   q quit",
  ]
}

// Returns the word that's highlighted after these keys. The heading's mark comes before it.
fn selected_after(keys: Str) -> Text {
  [_, word] = cells.styled(frame_after(keys), style => style.reverse) else panic("it has one word")
  word
}

// The shy owl sang
// to the cat.
test selected_after {
  ""             => "shy"
  right          => "owl"
  left           => "cat"
  down           => "cat"
  up             => "shy"
  "{down}{up}"   => "owl"
  "{down}{down}" => "cat"
  "{right}h"     => "shy"
}

test "the arrows follow the lines as they're wrapped now" {
  // The shy badger
  // sang to the
  // wren.
  expect selected_after("{right}3{down}2{up}") == "shy"
}

test "only the bank words that fit the selected word are lit" {
  (keys, unlit) = each(("", "2 wren 3 badger"), (right, "1 plump"))
  faint = cells.styled(frame_after(keys), style => style.dim).filter(line => line[0].is_digit())
  expect faint.map(line => "{line[..13].trim()}").join(" ") == unlit
}

test "u takes back one change, r all of them, and 0 just the selected word's" {
  both = "{right}3{right}2"
  expect screen_after("{both}u") == screen_after("{right}3{right}")
  expect screen_after("{both}r") == screen_after("{right}{right}")
  expect screen_after("{both}{left}0") == screen_after("{left}2{left}")
}

test "the bank shows what each word that fits would add" {
  screen = screen_after(right)
  expect screen.contains("2 wren       creature +1") and screen.contains("3 badger     creature +3")
  expect not screen.contains("quality  +") and screen.contains("0 of 2 used")
}

test "a digit or the space bar swaps a word, which can be taken back in four ways" {
  swap = each("2", " ")
  screen = screen_after("{right}{swap}")
  expect screen.contains("wren       creature used") and screen.contains("1 of 2 used")
  expect screen.contains("0 owl        put back -1")
  expect screen_after("{right}{swap}{each("0", "\x7f", "u", "r")}") == screen_after(right)
}

test "Backspace puts a word back on a terminal that sends it as Ctrl-H" {
  expect screen_after("{right}2\x08") == screen_after(right)
}

// Each row has the keys that lead up to one, and then what different terminals send for it.
test "a key does the same, however the terminal sends it" {
  (before, usual, other) = each(
    ("", left, "\x1bOD"),
    ("", right, "\x1bOC"),
    (down, up, "\x1bOA"),
    ("", down, "\x1bOB"),
    ("1", "\r", "\x1bOM"),
    ("?", "\r", "\x1bOM"),
    ("{right}2", "\x7f", "\x08"),
  )

  expected = frame_after("{before}{usual}").runs()
  expect expected != frame_after(before).runs()
  expect frame_after("{before}{other}").runs() == expected
}

test "a refusal is explained until the next key" {
  expect screen_after(each("2", "9")).contains("no such word")
  expect not screen_after("2{right}").contains("no such word")
  expect screen_after("{right}2{down}3{right}1").contains("No changes are left")
}

test "the space bar says why it can't try a word" {
  expect screen_after("{right}3{right}2{right} ").contains("No changes are left")

  // With "wren" gone from the bank, "badger" is the only creature.
  var puzzle = samples.sample_puzzle()
  _ = puzzle.bank.remove(samples.wren)
  level = Level.checked(puzzle, sample_level().solution) else panic("plump still wins")
  var app = playing(level), session = ui.Session.new((80, 24))
  session.send_keys("{right} {right} ")
  expect render(edit session, edit app).text().contains("Every word of this kind is in use")
}

test "typing letters or spaces of one's own changes nothing" {
  expect screen_after("abc\t\x1b[200~big  dog\x1b[201~") == screen_after("")
}

test "a win is announced, and further swaps can't spoil it" {
  expect screen_after("1").contains("Every flower is watered")
  expect screen_after("1 0") == screen_after("1")
  expect screen_after("1r").lines()[2..] == screen_after("").lines()[2..]  // Below the heading.
}

test "a screen of any size can be drawn" (width: u8, height: u8) {
  var app = playing(sample_level())
  var session = ui.Session.new((Int(width), Int(height)))
  screen = render(edit session, edit app).text()
  expect screen.contains("Word bank") == (width >= 78 and height >= 22)
}

test "a window that's too small doesn't play the game unseen" {
  var app = App.new(1), session = ui.Session.new((80, 20))
  session.send_keys("\r ")
  expect render(edit session, edit app).text().contains("too small")
  expect app.solved.is_empty() and app.game.changes_left() == 1 and app.shows_rules
}

test "q quits a window that's too small" {
  var app = playing(sample_level()), session = ui.Session.new((40, 10))
  session.send_keys("q")
  _ = render(edit session, edit app)
  expect session.has_quit()
}

test "keys stop as the window shrinks, and work again as soon as it grows" {
  var app = playing(sample_level()), session = ui.Session.new((80, 24))
  session.send_keys(right)
  _ = render(edit session, edit app)

  session.resize(each((77, 24), (80, 21)))
  session.send_keys("3n")
  _ = render(edit session, edit app)

  session.resize((80, 24))
  session.send_keys("2")
  expect render(edit session, edit app).text() == screen_after("{right}2")
  expect session.next_timeout() == beat_time
}

test "the status says why a paragraph hasn't won" {
  expect screen_after("").contains("Flowers watered: 0 of 1. Rain is getting in the ink!")
  expect screen_after("{right}2").contains("Flowers watered: 1 of 1. Rain is getting in the ink!")
}

test "the rain keeps falling with no keys pressed" {
  var app = playing(sample_level()), session = ui.Session.new((80, 24))
  before = render(edit session, edit app).text()
  expect session.next_timeout() == beat_time
  session.advance(beat_time)
  expect render(edit session, edit app).text() != before
}

test "Enter goes on only after a win, and a page is found as it was left" {
  expect screen_after("\r") == screen_after("")
  expect screen_after("1\r").contains("Page 2: The Fork")
  expect screen_after("{right}2np{right}") == screen_after("{right}2")
  expect screen_after("p").contains("Page 12: Clearing") and screen_after("pn") == screen_after("")
}

test "a page keeps its star after a restart" {
  expect screen_after("1r").lines()[1].contains("* · ·")
}

test "the heading stars the pages that were won, and highlights the one that's open" {
  var app = playing(sample_level()), session = ui.Session.new((78, 22))
  session.send_keys("nn")
  follow_hints(edit session, edit app)
  session.send_keys("n")
  marks = cells.of(render(edit session, edit app))[0][side_column..]
  expect marks.map(cell => cell.mark).join("").trim() == "· · * · · · · · · · · ·"
  expect marks.find_where(cell => cell.style.reverse) == 6
}

test "the line under the title has the seed" {
  seed = each(u64(0), u64(7), u64.max_value())
  var app = App.starting_with(sample_level(), seed, :untouched), session = ui.Session.new((78, 22))
  expect press(edit session, edit app, "\r").text().lines()[1] == "Seed {seed}"
}

test "the reason that a game isn't saved follows its seed, and fits after the longest" {
  trouble = each(Trouble.all)
  saving = each(Saving.off(trouble), :failed(trouble), :blocked(trouble))
  var app = App.starting_with(sample_level(), u64.max_value(), saving)
  var session = ui.Session.new((78, 22))
  expect press(edit session, edit app, "\r").text().lines()[1]
    == "Seed 18446744073709551615   Not saved: {trouble.reason}"
}

test "a hint selects a word, and a second says what to put there" {
  expect screen_after("{right}h").contains("doesn't have \"shy\" here")
  expect screen_after("{right}hh").contains("Press 1 for \"plump\".")
  expect screen_after("{right}2hh").contains("Press 0 for \"owl\".")
  expect screen_after("1h") == screen_after("1")
}

// Types the keys that the hints on the screen name, until the page is won.
fn follow_hints(edit session: ui.Session, edit app: App) {
  for _ in 0..2 * app.game.level.puzzle.max_changes {
    if app.game.is_won() { return }
    session.send_keys("hh")
    screen = render(edit session, edit app).text()
    answer = screen.cut_text("Press ").1 else panic("there's no hint in {screen}")
    session.send_keys(answer[..1])
    _ = render(edit session, edit app)
  }

  expect app.game.is_won()
}

// The status line counts what the picture shows, and nothing is cut off or drawn over.
fn check_screen(screen: Text, app: App) {
  puzzle = app.game.level.puzzle
  picture = scene.draw(app.game, app.selected, 0).text()
  expect picture.lines().all(line => screen.contains(line))
  for choice, entry in puzzle.bank { expect screen.contains("{choice + 1} {entry.word} ") }
  expect screen.contains("put back")
    == (app.game.wording[app.selected] is not none and not app.game.is_won())

  used = app.game.wording.count(choice => choice is not none)
  expect screen.contains("{used} of {puzzle.max_changes} used")
  expect screen.contains("Every flower is watered") == app.game.is_won()
  if not app.game.is_won() {
    ink = if picture.contains("*.*") { "Rain is getting in the ink!" } else { "The ink is dry." }
    watered = picture.count("(@)")
    expect screen.contains("Flowers watered: {watered} of {picture.count("▜█▛")}. {ink}")
  }
}

test "the bank and the status agree with the picture, on every page" {
  set_time_limit(120s)
  var app = playing(book.level(each(0..12), 1)), session = ui.Session.new((78, 22))
  for _ in 0..12 {
    session.send_keys("{right} ")
    screen = render(edit session, edit app).text()
    if app.notice is none { check_screen(screen, app) } else { session.send_keys("r") }
  }

  follow_hints(edit session, edit app)
  won = render(edit session, edit app)
  check_screen(won.text(), app)
  check_offers(won, app.game)
}

test "the whole book can be won from the keyboard" {
  set_time_limit(120s)
  var app = playing(book.level(0, 1)), session = ui.Session.new((78, 22))
  for page in 0..12 {
    expect app.page == page and not app.game.is_won()
    follow_hints(edit session, edit app)
    session.send_keys("\r")
    expect render(edit session, edit app).text().contains("The End.") == (page == 11)
  }
}

type Keypress = left | right | up | down | space | undo | restart | digit(Digit)
type Digit = Int where 0 <= it <= 9
type SmallSeed = Int where 0 <= it <= 3

table bytes_of(keypress: Keypress) -> Text {
  :left         => left
  :right        => right
  :up           => up
  :down         => down
  :space        => " "
  :undo         => "u"
  :restart      => "r"
  :digit(digit) => "{digit}"
}

test "whatever was typed, the words are the level's own, and hints still lead to a win" (
  seed: SmallSeed,
  keypresses: [Keypress],
) {
  set_time_limit(120s)
  level = book.level(2, u64(seed))
  var app = playing(level), session = ui.Session.new((78, 22))
  for keypress in keypresses { session.send_keys(bytes_of(keypress)) }
  _ = render(edit session, edit app)

  var changed = 0
  for at, token in app.game.lines().join(" ").split(' ').list() {
    slot = level.puzzle.slots[at]
    word = token.trim_suffix(slot.punctuation)
    if word == slot.word { continue }
    changed += 1
    expect level.puzzle.bank.any(entry => entry.word == word)
  }

  expect changed <= level.puzzle.max_changes
  follow_hints(edit session, edit app)
}

// These are on both sides of the smallest window that the game fits in.
type Width = Int where 76 <= it <= 79
type Height = Int where 20 <= it <= 23

// The keys come from the view itself, so one that's added later is tried too.
test "a key acts only on what the player can see" (steps: [(Width, Height, u8)]) {
  set_time_limit(120s)
  var app = playing(sample_level()), session = ui.Session.new((80, 24))
  for (width, height, choice) in steps {
    session.resize((width, height))
    screen = render(edit session, edit app).text()
    var before = copy app

    // A question shows in any window, and a key takes it away.
    if screen.contains("lose your progress?") { before.drop_question() }

    events = session.active_events().filter(event => event is not :key(:char('q'), _))
    session.send_event(events[Int(choice) % events.size])
    _ = render(edit session, edit app)

    if screen.contains("Printers") {
      expect app.game == before.game and app.selected == before.selected and app.page == before.page
    } else if not screen.contains("Word bank") {
      expect app == before
    }
  }
}

test "the rules take no edits, and closing them does nothing else" {
  expect screen_after("?").contains("left at a fork")
  expect screen_after("?1n{each("\r", " ", "?", "\x1b")}") == screen_after("")
}

test "q quits from the rules or a page, and q and then y from a win" {
  var app = playing(sample_level()), session = ui.Session.new((80, 24))
  (before, keys) = each(("?", "q"), ("", "q"), ("1q", "y"), ("1q", "Y"))
  session.send_keys(before)
  _ = render(edit session, edit app)
  expect not session.has_quit()
  session.send_keys(keys)
  _ = render(edit session, edit app)
  expect session.has_quit()
}

const question = "Quit and lose your progress? Press y to quit, or any other key to stay."

// Returns an app that's past the rules, and has no page to build.
fn playing_sample_book() -> App {
  var app = sample_book()
  app.shows_rules = false
  app
}

fn press(edit session: ui.Session, edit app: App, keys: Str) -> Frame {
  session.send_keys(keys)
  render(edit session, edit app)
}

// Reads the question across the lines that it's wrapped to.
fn asks(frame: Frame) -> Bool { frame.text().words().list().join(" ").contains(question) }

// The keys are each one that the view listens for, and each that a terminal sends as one byte.
test "no single key but Ctrl-C ends a game that has something to lose" {
  var app = playing_sample_book(), session = ui.Session.new((78, 22))
  _ = press(edit session, edit app, each("1", "1u", "{right}2", "{right}20", "{right}2n", "1u?"))
  session.resize(each((78, 22), (40, 10)))
  _ = render(edit session, edit app)

  for event in session.active_events() {
    var tried_app = copy app, tried_session = copy session
    tried_session.send_event(event)
    _ = render(edit tried_session, edit tried_app)
    expect not tried_session.has_quit()
  }

  for byte in u8(0)..128 {
    var tried_app = copy app, tried_session = copy session
    expect books_asked_for(edit tried_session, edit tried_app, "{Char(byte)}").is_empty()
    expect tried_session.has_quit() == (byte == ctrl_c)
  }
}

type Move = press(Keypress) | hint | next | previous | rules

table keys_of(move: Move) -> Text {
  :press(keypress) => bytes_of(keypress)
  :hint            => "h"
  :next            => "n"
  :previous        => "p"
  :rules           => "?"
}

fn would_undo(take game: Game) -> Bool {
  before = copy game.wording
  game.undo()
  game.wording != before
}

test "q asks just when there's something to lose, y quits, and any other key changes nothing" (
  moves: [Move],
  width: Width,
  height: Height,
  key: Key,
) {
  set_time_limit(120s)
  var app = playing_sample_book(), session = ui.Session.new((78, 22))
  var has_won = false, has_undo = [false; 12]
  for move in moves {
    _ = press(edit session, edit app, keys_of(move))
    if app.game.is_won() { has_won = true }
    has_undo[app.page] = would_undo(app.game)
  }

  session.resize((width, height))
  screen = render(edit session, edit app).runs()
  before = copy app
  asked = press(edit session, edit app, "q")
  if not has_won and not has_undo.has(true) {
    expect session.has_quit()
    return
  }

  expect asks(asked) and not session.has_quit()
  session.send_event(:key(key, :plain))
  answered = render(edit session, edit app)
  expect session.has_quit() == (key is :char('y' | 'Y'))
  if not session.has_quit() { expect answered.runs() == screen and app == before }
}

test "a key that stays does nothing else, whatever it usually does" {
  var app = playing_sample_book(), session = ui.Session.new((78, 22))
  screen = press(edit session, edit app, each("{right}2h", "{right}21", "1", "1?")).runs()
  before = copy app
  for event in session.active_events() {
    expect asks(press(edit session, edit app, "q"))
    session.send_event(event)
    expect render(edit session, edit app).runs() == screen and app == before
  }

  // These are Escape, Ctrl-L, Ctrl-Y, Alt-Y, Shift-Tab, F1 and a letter that isn't ASCII.
  for keys in ["\x1b", "\x0c", "\x19", "\x1by", "\x1b[Z", "\x1bOP", "é"] {
    expect press(edit session, edit app, "q{keys}").runs() == screen and app == before
  }

  expect not session.has_quit()
}

test "neither a paste nor Ctrl-Z is an answer" {
  keys = each("\x1b[200~y\x1b[201~", "\x1a")
  expect screen_after("1q{keys}") == screen_after("1q")
}

test "the question replaces only the status line, or the last line of the rules" {
  (keys, row) = each(("{right}2", 19), ("{right}2hh", 19), ("1", 19), ("1?", 22))
  var lines = screen_after(keys).lines().map(line => "{line}")
  lines[row] = " {question}"
  expect screen_after("{keys}q").lines().join("\n") == lines.join("\n")
}

test "the question outlasts any resize, and is whole wherever there's room" (
  width: u8,
  height: u8,
) {
  var app = playing(sample_level()), session = ui.Session.new((80, 24))
  asked = press(edit session, edit app, "1q").text()
  session.resize((Int(width), Int(height)))
  resized = render(edit session, edit app)
  if (width >= 9 and height >= 11) or (width >= 40 and height >= 2) { expect asks(resized) }

  session.resize((80, 24))
  expect render(edit session, edit app).text() == asked and not session.has_quit()
}

test "a tiny window shows the start of the question" {
  var app = playing(sample_level()), session = ui.Session.new((80, 24))
  _ = press(edit session, edit app, "1")
  session.resize((10, 3))
  expect press(edit session, edit app, "q").text() == "Quit and\nlose your\nprogress?…"
}

test "a won page doesn't light words that can't be swapped in" {
  var app = App.new(1), session = ui.Session.new((78, 22))
  won = press(edit session, edit app, "\r ")
  expect not won.text().contains("+5") and not won.text().contains("put back")
  expect press(edit session, edit app, right).runs() == won.runs()
}

const usual_foot = """
  arrows choose a word   1-9 swap it   space try the next   0 put it back
  u undo   r restart   h hint   n/p turn the page   </> book   ? rules   q quit
  """

const won_foot = """
  This page is won. Press u or r to change its words again.
  u undo   r restart   n/p turn the page   </> book   ? rules   q quit
  """

// In a window of 78 by 22, a page offers edits exactly while it isn't won.
fn check_offers(frame: Frame, game: Game) {
  expect frame.text().lines()[20..].join("\n") == if game.is_won() { won_foot } else { usual_foot }

  bank = game.level.puzzle.bank
  lines = cells.of(frame)[6..18].map(row => row[side_column..].filter(cell => cell.mark != " "))
  expect lines.any(line => line.any(cell => not cell.style.dim)) == not game.is_won()
  if not game.is_won() { return }

  expect lines[bank.size..].all(line => line.is_empty())
  for choice, entry in bank {
    note = if game.wording.has(choice) { "used" } else { "" }
    expect lines[choice].map(cell => cell.mark).join("")
      == "{choice + 1}{entry.word}{entry.kind.name}{note}"
  }
}

fn check_locked(edit session: ui.Session, edit app: App) {
  screen = render(edit session, edit app).runs()
  before = copy app
  for keys in [left, right, up, down, "1", "2", "3", "9", " ", "0", "\x7f", "\x08", "h"] {
    expect press(edit session, edit app, keys).runs() == screen and app == before
  }
}

test "however a page came to be won, it's locked and looks it, until it stops winning" (
  moves: [Move],
) {
  set_time_limit(120s)
  var app = playing_sample_book(), session = ui.Session.new((78, 22))
  _ = press(edit session, edit app, each("", "1", "1r", "1n"))
  for move in moves {
    frame = press(edit session, edit app, keys_of(move))
    if app.shows_rules { continue }
    check_offers(frame, app.game)
    if app.game.is_won() { check_locked(edit session, edit app) }
  }
}

type Turn = play(Move) | quit | fill_disk | free_disk

// What the ticket says is kept, as far as one key can change it.
fn kept(app: App) -> (Size, Set<Size>, Game) { (app.page, app.solved, app.game) }

test "each change is saved before it shows, or else the page says so and q tries again" (
  turns: [Turn],
) {
  set_time_limit(120s)
  var app = sample_book(:untouched), session = ui.Session.new((78, 22))
  var is_full = false, is_behind = false, has_undo = [false; 12]
  app.shows_rules = false
  for turn in turns {
    match turn {
      :play(move) => session.send_keys(keys_of(move))
      :quit => session.send_keys("q")
      :fill_disk => is_full = true
      :free_disk => is_full = false
    }

    before = kept(app)
    var offered = List<Save>()
    frame = session.render((edit provider) => with ui.View = edit provider {
      _ = show(
        edit app,
        request => {
          :write(saved) = request else return
          offered.push(saved)
          if is_full { fail Trouble.disk_full }
        },
        _ => false,
      )
    })

    if kept(app) != before or (turn is :quit and is_behind) {
      [saved] = offered else panic("it saves once")
      expect saved.open_page == app.page and saved.pages[app.page].moves == app.game.moves
      expect every page in 0..12 { saved.pages[page].has_star == app.solved.has(page) }
      is_behind = is_full
    } else {
      expect offered.is_empty()
    }

    has_undo[app.page] = would_undo(app.game)
    if not app.shows_rules { expect frame.text().contains("Not saved") == is_behind }
    if turn is :quit {
      expect asks(frame) == (is_behind and (has_undo.has(true) or not app.solved.is_empty()))
      expect session.has_quit() == not asks(frame)
      if session.has_quit() { return }
      _ = press(edit session, edit app, "x")
    }
  }
}

// The rest of these tests play seed 1 from the rules, in the smallest window that fits.
fn new_game() -> (ui.Session, App) { (ui.Session.new((78, 22)), App.new(1)) }

fn status(frame: Frame) -> Text { frame.text().lines()[18] }

fn selected_word(frame: Frame) -> Text? {
  cells.styled(frame, style => style.reverse and style.underline).first()
}

// Returns the lines of the bank, or just its lit ones, with single spaces.
fn bank_lines(frame: Frame, only_lit: Bool = false) -> List<Text> {
  cells.of(frame)[6..18]
    .map(row => row[side_column..].filter(cell => not (only_lit and cell.style.dim)))
    .map(row => row.map(cell => cell.mark).join("").words().list().join(" "))
    .filter(line => not line.is_empty())
}

test "q quits at once if nothing was changed, or it was all undone" {
  var (session, app) = new_game()
  _ = press(edit session, edit app, each("\r{right}hn", "\r{right}1u"))
  expect not session.has_quit()
  _ = press(edit session, edit app, "q")
  expect session.has_quit()
}

test "a swap is worth a question, and 0 or q only takes that away" {
  var (session, app) = new_game()
  asked = press(edit session, edit app, "\r{right}1q")
  expect status(asked) == question and selected_word(asked) == "thimble"

  for keys in ["0", "qq"] {
    stayed = press(edit session, edit app, keys)
    expect status(stayed) == "Flowers watered: 1 of 1. Rain is getting in the ink!"
    expect selected_word(stayed) == "thimble" and not session.has_quit()
  }

  _ = press(edit session, edit app, "qy")
  expect session.has_quit()
}

test "an undo on another page is worth a question" {
  var (session, app) = new_game()
  asked = press(edit session, edit app, "\r{right}1rnq")
  expect asks(asked) and asked.text().starts_with("Page 2:")
  stayed = press(edit session, edit app, "n")
  expect not asks(stayed) and stayed.text().starts_with("Page 2:")
}

test "a star alone is worth a question" {
  var (session, app) = new_game()
  expect asks(press(edit session, edit app, "\r uq")) and not app.game.can_undo()
}

test "Enter takes the question away, and leaves the rules up" {
  var (session, app) = new_game()
  expect asks(press(edit session, edit app, "\r ?q"))
  stayed = press(edit session, edit app, "\r")
  expect not asks(stayed) and stayed.text().contains("Printers")
  expect stayed.text().ends_with("Press Enter to play, or q to quit.")
}

test "a question that's asked in a small window is still up in a large one" {
  var (session, app) = new_game()
  _ = press(edit session, edit app, "\r ")
  session.resize((40, 10))
  expect asks(press(edit session, edit app, "q"))
  session.resize((78, 22))
  expect status(render(edit session, edit app)) == question
  stayed = press(edit session, edit app, "u").text()
  expect stayed.contains("Every flower is watered") and stayed.contains("slept│under")
}

fn check_first_page_is_locked(edit session: ui.Session, edit app: App) {
  frame = render(edit session, edit app)
  expect bank_lines(frame) == ["1 thimble thing", "2 slept deed used", "3 daydreamed deed"]
  expect bank_lines(frame, only_lit: true).is_empty() and frame.text().ends_with(won_foot)
  expect status(frame) == "Every flower is watered, and the ink is dry! Press Enter to go on."
  check_locked(edit session, edit app)
}

test "undo opens a won page as it was, with its star" {
  var (session, app) = new_game()
  _ = press(edit session, edit app, "\r ")
  check_first_page_is_locked(edit session, edit app)

  undone = press(edit session, edit app, "u")
  expect selected_word(undone) == "wept"
  expect bank_lines(undone, only_lit: true) == ["2 slept deed +1", "3 daydreamed deed +6"]
  expect undone.text().ends_with(usual_foot) and undone.text().contains("* · ·")
}

test "a page is locked whenever it wins, after turning back to it or undoing a restart" {
  var (session, app) = new_game()
  second = press(edit session, edit app, "\r n")
  expect not bank_lines(second, only_lit: true).is_empty() and second.text().ends_with(usual_foot)

  _ = press(edit session, edit app, "p")
  check_first_page_is_locked(edit session, edit app)
  restarted = press(edit session, edit app, "r")
  expect selected_word(restarted) == "wept" and restarted.text().ends_with(usual_foot)
  _ = press(edit session, edit app, "u")
  check_first_page_is_locked(edit session, edit app)
}

// Returns the seeds of the books that these keys ask for.
fn books_asked_for(edit session: ui.Session, edit app: App, keys: Str) -> List<u64> {
  var seeds = List<u64>()
  session.send_keys(keys)
  _ = session.render((edit provider) => with ui.View = edit provider {
    if show(edit app, _ => {}, _ => false) is some(seed) { seeds.push(seed) }
  })

  seeds
}

test "> and < ask for a book from a page, won or not, and do nothing on the rules" {
  var app = sample_book(:untouched), session = ui.Session.new((78, 22))
  (key, seed) = each((">", u64(2)), ("<", u64(0)))
  before = copy app
  expect books_asked_for(edit session, edit app, key).is_empty() and app == before
  expect books_asked_for(edit session, edit app, "\r{each("", "1")}{key}") == [seed]
}

test "> and < do nothing in a window that's too small" {
  var app = playing_sample_book(), session = ui.Session.new(each((77, 22), (78, 21)))
  before = copy app
  expect books_asked_for(edit session, edit app, "><").is_empty() and app == before
}

test "with something to lose, > and < ask first, and only y goes on" {
  var app = playing_sample_book(), session = ui.Session.new((78, 22))
  screen = press(edit session, edit app, each("1", "1u", "{right}2h", "{right}2n")).runs()
  before = copy app
  (key, seed) = each((">", u64(2)), ("<", u64(0)))
  for answer in [">", "<", "q", "n", "u", "\r", "\x1b"] {
    expect books_asked_for(edit session, edit app, key).is_empty()
    expect status(render(edit session, edit app))
      .starts_with("Change books and lose your progress?")
    expect books_asked_for(edit session, edit app, answer).is_empty()
    expect render(edit session, edit app).runs() == screen and app == before
  }

  expect books_asked_for(edit session, edit app, "{key}{each("y", "Y")}") == [seed]
  expect not session.has_quit()
}

test "the message about a busy book replaces only the status line, and any key takes it away" {
  var app = playing_sample_book(), session = ui.Session.new((78, 22))
  var lines =
    press(edit session, edit app, each("", "1", "{right}2h")).text().lines().map(line => "{line}")
  var told = copy app, told_session = copy session
  told.busy_seed = u64.max_value()
  lines[18] = "Seed 18446744073709551615 is already open in another window."
  expect press(edit told_session, edit told, "\x1b[200~x\x1b[201~").text() == lines.join("\n")

  for event in session.active_events() + [:key(:char('x'), :plain), :key(:function(1), :plain)] {
    var usual = copy app, usual_session = copy session
    usual_session.send_event(event)
    var tried = copy told, tried_session = copy told_session
    tried_session.send_event(event)
    expect render(edit tried_session, edit tried).runs()
      == render(edit usual_session, edit usual).runs()
    expect tried == usual
  }
}

test "the message about a busy book outlasts keys in a window that's too small" {
  var app = playing_sample_book(), session = ui.Session.new((40, 10))
  app.busy_seed = 2
  _ = press(edit session, edit app, "><x")
  session.resize((78, 22))
  expect status(render(edit session, edit app)) == "Seed 2 is already open in another window."
}

test "the question about changing books can be answered in a window that's too small" {
  var app = playing_sample_book(), session = ui.Session.new((78, 22))
  _ = press(edit session, edit app, "1>")
  session.resize((76, 20))
  expect render(edit session, edit app).text().starts_with("Change books and lose your progress?")
  answer = each("y", "u")
  expect books_asked_for(edit session, edit app, answer).has(2) == (answer == "y")
  expect render(edit session, edit app).text().contains("too small") and app.game.is_won()
}
