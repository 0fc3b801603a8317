// A Session runs the view with no terminal.
import ./atlas { SiteNumber, puzzle_at }

const left = "\x1b[D"
const right = "\x1b[C"
const home = "\x1b[H"
const end = "\x1b[F"
const backspace = "\x7f"

fn render_frame(edit session: ui.Session, edit app: App) -> Frame {
  session.render((edit provider) => with ui.View = edit provider { show(edit app, :ansi256) })
}

fn render(edit session: ui.Session, edit app: App) -> Text {
  render_frame(edit session, edit app).text()
}

// Returns the screen once all is still.
fn settle(edit session: ui.Session, edit app: App) -> Frame {
  loop {
    frame = render_frame(edit session, edit app)
    session.advance(session.next_timeout() else return frame)
  }
}

// Returns each screen that's shown after these keys are typed, until all is still.
fn film(keys: Str, size: (Int, Int) = (80, 24)) -> List<Text> {
  var app = App.new(), session = ui.Session.new(size)
  session.send_keys(keys)
  var screens: List<Text> = [render(edit session, edit app)]
  while session.next_timeout() is some(wait) {
    session.advance(wait)
    screens.push(render(edit session, edit app))
  }

  screens
}

fn screen_after(keys: Str, size: (Int, Int) = (80, 24)) -> Text {
  film(keys, size).last() else panic("a film has at least one screen")
}

// The rows of the player's cliff (side 0) or of the real one (side 1).
fn cliff_on(screen: Str, side: Int) -> List<List<Char>> {
  first = 1 + side * (cliff_width + cliff_gap)
  screen.lines()[2..2 + cliff_height]
    .map(line => copy line.pad_end(80).char_list()[first..first + cliff_width])
}

fn keys_for(order: [Size]) -> Text { order.map(choice => "{choice + 1}").join("") }

// The words on the screen, however they're wrapped.
fn prose(screen: Str) -> Text { screen.words().list().join(" ") }

test "a small window asks for more room" {
  expect screen_after("3", each((79, 24), (80, 23))).contains("at least 80 by 24")
}

// Resizes the window, types these keys at once, and returns the screen when all is still.
fn type_at(edit session: ui.Session, edit app: App, size: (Int, Int), keys: Str = "") -> Frame {
  session.resize(size)
  session.send_keys(keys)
  settle(edit session, edit app)
}

test "r doesn't clear a history while the window is too small to show it" {
  var app = App.new(), session = ui.Session.new((80, 24))
  _ = type_at(edit session, edit app, (80, 24), "321")
  _ = type_at(edit session, edit app, (70, 20), "r")
  screen = type_at(edit session, edit app, (80, 24)).text()
  expect screen.contains("granite › mud › sand ›[thrust]") and screen.contains("Solved!")
  expect type_at(edit session, edit app, (80, 24), "r").text() == screen_after("321r")
}

test "keys do nothing in a window that starts too small, and aren't kept for later" {
  small = each((79, 24), (80, 23))
  var app = App.new(), session = ui.Session.new(small)
  _ = type_at(edit session, edit app, small, "321n")
  expect type_at(edit session, edit app, (80, 24)).text() == screen_after("")
}

test "the screen comes back as it was, whichever key was pressed behind the notice" {
  key = each("x", ">", home, end, " ", "\x1b", "f", "m", "c", "b", "p", "?")
  var app = App.new(), session = ui.Session.new((80, 24))
  before = type_at(edit session, edit app, (80, 24), "32{left}c")
  _ = type_at(edit session, edit app, (70, 20), key)
  expect type_at(edit session, edit app, (80, 24)).runs() == before.runs()
}

test "the help stays open behind the notice, and q quits from there" {
  var app = App.new(), session = ui.Session.new((80, 24))
  _ = type_at(edit session, edit app, (80, 24), "?")
  _ = type_at(edit session, edit app, (70, 20), "x")
  expect type_at(edit session, edit app, (80, 24)).text().contains("How to play")
  _ = type_at(edit session, edit app, (70, 20), "q")
  expect session.has_quit()
}

test "a large window shows all that a small one does" {
  expect prose(screen_after("321", (120, 40))) == prose(screen_after("321"))
}

test "any keys leave a whole screen, with nothing cut off" (choices: List<u8>) {
  var app = App.new(), session = ui.Session.new((80, 24))
  _ = render(edit session, edit app)
  for choice in choices.first_items(30) {
    events = session.active_events().filter(event => event != :key(:char('q'), :plain))
    session.send_event(events[choice % events.size])
    session.advance(frame_time)
    screen = render(edit session, edit app)
    last_words = if app.shows_help { "Press any key to go back." } else { "q quit" }
    expect not screen.contains("…") and screen.contains(last_words)
  }
}

// The screen after these keys, in a game that starts at this site.
fn screen_at(number: SiteNumber, keys: Str = "") -> Text {
  var app = App.new(number), session = ui.Session.new((80, 24))
  type_at(edit session, edit app, (80, 24), keys).text()
}

// What has been typed after g, or none if the question isn't on the screen.
fn entry_on(screen: Str) -> Text? {
  (_, rest) = screen.cut_text("Go to (1-8, or 1000-3999):")
  (try rest).cut_text("│").0.trim()
}

test "pasted text is ignored, in the question too" {
  before = each("", "b", "?", "g", "g24")
  pasted = each("b", "17", "321", "2417\r")
  expect screen_after("{before}\x1b[200~{pasted}\x1b[201~") == screen_after(before)
}

test "the question keeps its digits behind the notice" {
  var app = App.new(), session = ui.Session.new((80, 24))
  _ = type_at(edit session, edit app, (80, 24), "g24")
  _ = type_at(edit session, edit app, (70, 20), "99\r")
  expect entry_on(type_at(edit session, edit app, (80, 24)).text()) == "24"
  expect type_at(edit session, edit app, (80, 24), "17\r").text() == screen_at(2417)
}

test "q quits from the question, in a window of any size" {
  var app = App.new(), session = ui.Session.new((80, 24))
  _ = type_at(edit session, edit app, (80, 24), "g24")
  _ = type_at(edit session, edit app, each((80, 24), (70, 20)), "q")
  expect session.has_quit()
}

// Sizes on both sides of the smallest that shows the board, which is 80 by 24.
const widths = [80, 79, 81, 120, 200, 70, 1, 0]
const heights = [24, 23, 25, 30, 60, 20, 1, 0]

// The window takes a new size, some keys are pressed, and a frame's time goes by. Unless the window
// `is_redrawn` first, the keys arrive along with the resize.
data Turn { width: u8, height: u8, is_redrawn: Bool, keys: [u8; 3] }
type Turns = List<Turn> where it.size <= 12

test "a game is as if the keys behind the notice were never pressed" (turns: Turns) {
  set_time_limit(120s)

  // The twin's window is never too small, and it doesn't get the keys behind the notice.
  var app = App.new(), session = ui.Session.new((80, 24))
  var twin = App.new(), twin_session = ui.Session.new((80, 24))
  _ = render(edit twin_session, edit twin)
  var keys = twin_session.active_events().filter(event => event != :key(:char('q'), :plain))
  keys.push(:key(:enter, :plain))
  for turn in turns {
    size = (widths[turn.width % widths.size], heights[turn.height % heights.size])
    is_in_sight = size.0 >= 80 and size.1 >= 24
    session.resize(size)
    if is_in_sight { twin_session.resize(size) }
    if turn.is_redrawn { _ = render(edit session, edit app) }
    for choice in turn.keys {
      session.send_event(keys[choice % keys.size])
      if is_in_sight { twin_session.send_event(keys[choice % keys.size]) }
    }

    for wait in [0ms, frame_time] {
      session.advance(wait)
      twin_session.advance(wait)
      screen = render_frame(edit session, edit app)
      twin_screen = render_frame(edit twin_session, edit twin)
      expect app == twin and (screen.runs() == twin_screen.runs()) == is_in_sight
    }
  }
}

test "q quits behind the notice, however small the window is" {
  size = (each(widths), each(heights))
  if size.0 >= 80 and size.1 >= 24 { return }
  var app = App.new(), session = ui.Session.new(size)
  if each(false, true) { _ = type_at(edit session, edit app, (80, 24), "?") }
  _ = type_at(edit session, edit app, size, "q")
  expect session.has_quit()
}
