// A Session runs the view with no terminal.
import ./level { Level }
import ./samples { sample_level }

const right = "\x1b[C"
const down = "\x1b[B"

fn render(edit session: ui.Session, edit app: App) -> Frame {
  session.render((edit provider) => with ui.View = edit provider { show(edit app) })
}

// Returns an app that's past its title page.
fn playing(level: Level) -> App {
  var app = App.starting_with(level, 1)
  app.shows_help = false
  app
}

// Returns the sample level's screen after these keys are typed.
fn screen_after(keys: Str) -> Text {
  var app = playing(sample_level()), session = ui.Session.new((80, 24))
  session.send_keys(keys)
  render(edit session, edit app).text()
}

test "the bank shows what each word that fits would add" {
  screen = screen_after(right)
  expect screen.contains("2 wren       creature +1") and screen.contains("3 badger     creature +3")
  expect not screen.contains("quality  +") and screen.contains("0 of 2 used")
}

test "a digit or the space bar swaps a word, which can be taken back in four ways" {
  swap = each("2", " ")
  screen = screen_after("{right}{swap}")
  expect screen.contains("wren       creature used") and screen.contains("1 of 2 used")
  expect screen.contains("0 owl        put back -1")
  expect screen_after("{right}{swap}{each("0", "\x7f", "u", "r")}") == screen_after(right)
}

test "a refusal is explained until the next key" {
  expect screen_after(each("2", "9")).contains("no such word")
  expect not screen_after("2{right}").contains("no such word")
  expect screen_after("{right}2{down}3{right}1").contains("No changes are left")
}

test "typing letters or spaces of one's own changes nothing" {
  expect screen_after("abc\t\x1b[200~big  dog\x1b[201~") == screen_after("")
}

test "a win is announced, and further swaps can't spoil it" {
  expect screen_after("1").contains("Every flower is watered")
  expect screen_after("1 0") == screen_after("1")
  expect screen_after("1r").lines()[2..] == screen_after("").lines()[2..]  // Below the heading.
}

test "a screen of any size can be drawn" (width: u8, height: u8) {
  var app = playing(sample_level())
  var session = ui.Session.new((Int(width), Int(height)))
  screen = render(edit session, edit app).text()
  expect screen.contains("Word bank") == (width >= 78 and height >= 22)
}

test "the status says why a paragraph hasn't won" {
  expect screen_after("").contains("Flowers watered: 0 of 1. Rain is getting in the ink!")
  expect screen_after("{right}2").contains("Flowers watered: 1 of 1. Rain is getting in the ink!")
}

test "the rain keeps falling with no keys pressed" {
  var app = playing(sample_level()), session = ui.Session.new((80, 24))
  before = render(edit session, edit app).text()
  expect session.next_timeout() == beat_time
  session.advance(beat_time)
  expect render(edit session, edit app).text() != before
}

test "Enter goes on only after a win, and a page is found as it was left" {
  expect screen_after("\r") == screen_after("")
  expect screen_after("1\r").contains("Page 2: The Fork")
  expect screen_after("{right}2np{right}") == screen_after("{right}2")
  expect screen_after("p").contains("Page 12: Clearing") and screen_after("pn") == screen_after("")
}

test "a page keeps its star after a restart" {
  expect screen_after("1r").lines()[1].contains("* · ·")
}

test "a hint selects a word, and a second says what to put there" {
  expect screen_after("{right}h").contains("doesn't have \"shy\" here")
  expect screen_after("{right}hh").contains("Press 1 for \"plump\".")
  expect screen_after("{right}2hh").contains("Press 0 for \"owl\".")
  expect screen_after("1h") == screen_after("1")
}

// Types the keys that the hints on the screen name, until the page is won.
fn follow_hints(edit session: ui.Session, edit app: App) {
  for _ in 0..2 * app.game.level.puzzle.max_changes {
    if app.game.is_won() { return }
    session.send_keys("hh")
    screen = render(edit session, edit app).text()
    answer = screen.cut_text("Press ").1 else panic("there's no hint in {screen}")
    session.send_keys(answer[..1])
    _ = render(edit session, edit app)
  }

  expect app.game.is_won()
}

test "the whole book can be won from the keyboard" {
  set_time_limit(120s)
  var app = playing(book.level(0, 1)), session = ui.Session.new((78, 22))
  for page in 0..12 {
    expect app.page == page and not app.game.is_won()
    follow_hints(edit session, edit app)
    session.send_keys("\r")
    expect render(edit session, edit app).text().contains("The End.") == (page == 11)
  }
}

type Keypress = left | right | up | down | space | undo | restart | digit(Digit)
type Digit = Int where 0 <= it <= 9
type SmallSeed = Int where 0 <= it <= 3

table bytes_of(keypress: Keypress) -> Text {
  :left         => "\x1b[D"
  :right        => right
  :up           => "\x1b[A"
  :down         => down
  :space        => " "
  :undo         => "u"
  :restart      => "r"
  :digit(digit) => "{digit}"
}

test "whatever was typed, the words are the level's own, and hints still lead to a win" (
  seed: SmallSeed,
  keypresses: [Keypress],
) {
  set_time_limit(120s)
  level = book.level(2, u64(seed))
  var app = playing(level), session = ui.Session.new((78, 22))
  for keypress in keypresses { session.send_keys(bytes_of(keypress)) }
  _ = render(edit session, edit app)

  var changed = 0
  for at, token in app.game.lines().join(" ").split(' ').list() {
    slot = level.puzzle.slots[at]
    word = token.trim_suffix(slot.punctuation)
    if word == slot.word { continue }
    changed += 1
    expect level.puzzle.bank.any(entry => entry.word == word)
  }

  expect changed <= level.puzzle.max_changes
  follow_hints(edit session, edit app)
}

test "the rules take no edits, and closing them does nothing else" {
  expect screen_after("?").contains("left at a fork")
  expect screen_after("?1n{each("\r", " ", "?")}") == screen_after("")
}
