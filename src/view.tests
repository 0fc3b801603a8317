// A Session runs the view with no terminal.
import ./atlas { SiteNumber, puzzle_at }
import ./puzzle { Puzzle }
import /test/cells { face_after, glyph }

const left = "\x1b[D"
const right = "\x1b[C"
const home = "\x1b[H"
const end = "\x1b[F"
const backspace = "\x7f"

fn render_frame(edit session: ui.Session, edit app: App) -> Frame {
  session.render((edit provider) => with ui.View = edit provider { show(edit app, :ansi256) })
}

fn render(edit session: ui.Session, edit app: App) -> Text {
  render_frame(edit session, edit app).text()
}

// Returns the screen once all is still.
fn settle(edit session: ui.Session, edit app: App) -> Frame {
  loop {
    frame = render_frame(edit session, edit app)
    session.advance(session.next_timeout() else return frame)
  }
}

// Returns each screen that's shown after these keys are typed, until all is still.
fn film(keys: Str, size: (Int, Int) = (80, 24)) -> List<Text> {
  var app = App.new(), session = ui.Session.new(size)
  session.send_keys(keys)
  var screens: List<Text> = [render(edit session, edit app)]
  while session.next_timeout() is some(wait) {
    session.advance(wait)
    screens.push(render(edit session, edit app))
  }

  screens
}

fn screen_after(keys: Str, size: (Int, Int) = (80, 24)) -> Text {
  film(keys, size).last() else panic("a film has at least one screen")
}

// The rows of the player's cliff (side 0) or of the real one (side 1).
fn cliff_on(screen: Str, side: Int) -> List<List<Char>> {
  first = 1 + side * (cliff_width + cliff_gap)
  screen.lines()[2..2 + cliff_height]
    .map(line => copy line.pad_end(80).char_list()[first..first + cliff_width])
}

fn present_on(screen: Str) -> Text {
  (_, some(rest)) = screen.cut('[') else panic("the timeline has no present")
  rest.cut(']').0
}

fn keys_for(order: [Size]) -> Text { order.map(choice => "{choice + 1}").join("") }

// The words on the screen, however they're wrapped.
fn prose(screen: Str) -> Text { screen.words().list().join(" ") }

test "a small window asks for more room" {
  expect screen_after("3", each((79, 24), (80, 23))).contains("at least 80 by 24")
}

// Resizes the window, types these keys at once, and returns the screen when all is still.
fn type_at(edit session: ui.Session, edit app: App, size: (Int, Int), keys: Str = "") -> Frame {
  session.resize(size)
  session.send_keys(keys)
  settle(edit session, edit app)
}

test "r doesn't clear a history while the window is too small to show it" {
  var app = App.new(), session = ui.Session.new((80, 24))
  _ = type_at(edit session, edit app, (80, 24), "321")
  _ = type_at(edit session, edit app, (70, 20), "r")
  screen = type_at(edit session, edit app, (80, 24)).text()
  expect screen.contains("granite › mud › sand ›[thrust]") and screen.contains("Solved!")
  expect type_at(edit session, edit app, (80, 24), "r").text() == screen_after("321r")
}

test "keys do nothing in a window that starts too small, and aren't kept for later" {
  small = each((79, 24), (80, 23))
  var app = App.new(), session = ui.Session.new(small)
  _ = type_at(edit session, edit app, small, "321n")
  expect type_at(edit session, edit app, (80, 24)).text() == screen_after("")
}

test "the screen comes back as it was, whichever key was pressed behind the notice" {
  key = each("x", ">", home, end, " ", "\x1b", "f", "m", "c", "b", "p", "?")
  var app = App.new(), session = ui.Session.new((80, 24))
  before = type_at(edit session, edit app, (80, 24), "32{left}c")
  _ = type_at(edit session, edit app, (70, 20), key)
  expect type_at(edit session, edit app, (80, 24)).runs() == before.runs()
}

test "the help stays open behind the notice, and q quits from there" {
  var app = App.new(), session = ui.Session.new((80, 24))
  _ = type_at(edit session, edit app, (80, 24), "?")
  _ = type_at(edit session, edit app, (70, 20), "x")
  expect type_at(edit session, edit app, (80, 24)).text().contains("How to play")
  _ = type_at(edit session, edit app, (70, 20), "q")
  expect session.has_quit()
}

test "a large window shows all that a small one does" {
  expect prose(screen_after("321", (120, 40))) == prose(screen_after("321"))
}

test "any keys leave a whole screen, with nothing cut off" (choices: List<u8>) {
  var app = App.new(), session = ui.Session.new((80, 24))
  _ = render(edit session, edit app)
  for choice in choices.first_items(30) {
    events = session.active_events().filter(event => event != :key(:char('q'), :plain))
    session.send_event(events[choice % events.size])
    session.advance(frame_time)
    screen = render(edit session, edit app)
    last_words = if app.shows_help { "Press any key to go back." } else { "q quit" }
    expect not screen.contains("…") and screen.contains(last_words)
  }
}

// The screen after these keys, in a game that starts at this site.
fn screen_at(number: SiteNumber, keys: Str = "") -> Text {
  var app = App.new(number), session = ui.Session.new((80, 24))
  type_at(edit session, edit app, (80, 24), keys).text()
}

fn heading_on(screen: Str) -> Text {
  prose(screen.lines()[0]).replace("How the Fossil Got There ", "")
}

// What has been typed after g, or none if the question isn't on the screen.
fn entry_on(screen: Str) -> Text? {
  (_, rest) = screen.cut_text("Go to (1-8, or 1000-3999):")
  (try rest).cut_text("│").0.trim()
}

test "pasted text is ignored, in the question too" {
  before = each("", "b", "?", "g", "g24")
  pasted = each("b", "17", "321", "2417\r")
  expect screen_after("{before}\x1b[200~{pasted}\x1b[201~") == screen_after(before)
}

test "the question keeps its digits behind the notice" {
  var app = App.new(), session = ui.Session.new((80, 24))
  _ = type_at(edit session, edit app, (80, 24), "g24")
  _ = type_at(edit session, edit app, (70, 20), "99\r")
  expect entry_on(type_at(edit session, edit app, (80, 24)).text()) == "24"
  expect type_at(edit session, edit app, (80, 24), "17\r").text() == screen_at(2417)
}

test "q quits from the question, in a window of any size" {
  var app = App.new(), session = ui.Session.new((80, 24))
  _ = type_at(edit session, edit app, (80, 24), "g24")
  _ = type_at(edit session, edit app, each((80, 24), (70, 20)), "q")
  expect session.has_quit()
}

type Choice = Size where it < 9

// Where `go` goes. They're few, so that the player often comes back to one.
const places: List<SiteNumber> = [1, 2, 3, 4, 5, 6, 7, 8, 1000, 1999, 2000, 2417, 3998, 3999]

// `solve` is the keys that win, since random ones seldom would.
type Press =
  | choose(Choice)
  | remove
  | earlier
  | later
  | clear
  | back
  | forward
  | first
  | last
  | next
  | previous
  | go(u8)
  | cancel_going(u16)
  | peek
  | escape
  | solve

type Presses = List<Press> where it.size <= 20

// A plain version of one cliff's state, which shares no code with Dig or App.
data Model { past: List<Size> = [], future: List<Size> = [] }

fn Model.press(edit self, press: Press, puzzle: Puzzle) {
  match press {
    :choose(choice) => if choice < puzzle.offered.size {
      @past.retain(other => other != choice)
      @future.retain(other => other != choice)
      @past.push(choice)
    }
    :remove => _ = @past.pop()
    :earlier => if @past.size > 1 { @future.insert(0, @past.remove(@past.size - 2)) }
    :later => if @past.size > 0 and @future.size > 0 {
      @past.insert(@past.size - 1, @future.remove(0))
    }
    :back => if @past.pop() is some(latest) { @future.insert(0, latest) }
    :forward => if @future.size > 0 { @past.push(@future.remove(0)) }
    :first => self = Model { ..self, past: [], future: @past + @future }
    :last => self = Model { ..self, past: @past + @future, future: [] }
    :clear => self = Model { ..self, past: [], future: [] }
    :solve => self = Model { ..self, past: puzzle.true_order, future: [] }
    :next | :previous | :go(_) | :cancel_going(_) | :peek | :escape => {}
  }
}

fn Press.keys(self, puzzle: Puzzle) -> Text {
  match self {
    :choose(choice) => "{choice + 1}"
    :remove => "x"
    :earlier => "<"
    :later => ">"
    :clear => "r"
    :back => left
    :forward => right
    :first => home
    :last => end
    :next => "n"
    :previous => "p"
    :go(place) => "g{places[place % places.size]}\r"
    :cancel_going(digits) => "g{digits}\x1b"
    :peek => "b"
    :escape => "\x1b"
    :solve => "r" + keys_for(puzzle.true_order)
  }
}

fn check_board(screen: Str, puzzle: Puzzle, model: Model, is_peeking: Bool) {
  var truth = copy puzzle.true_order
  if is_peeking { _ = truth.pop() }
  yours = face_after(puzzle, model.past)
  real = face_after(puzzle, truth)
  expect cliff_on(screen, 0).join([]) == yours.map(cell => glyph(cell))
  expect cliff_on(screen, 1).join([]) == real.map(cell => glyph(cell))

  var wrong = 0
  for at, cell in yours { wrong += Int(cell != real[at]) }
  score: Text = if wrong == 0 { "every cell matches" } else { " {wrong} cell" }
  expect screen.lines()[1].contains(score)
  expect screen.lines()[1]
    .ends_with(if is_peeking { "one event ago (b)" } else { "@ is the fossil" })

  titles = (model.past + model.future).map(choice => puzzle.offered[choice].short_title())
  var times: List<Text> = ["granite"] + titles
  times[model.past.size] = "[{times[model.past.size]}]"
  expect screen.lines()[2 + cliff_height].replace(" ", "") == times.join("›")
  for choice in 0..9 {
    expect screen.contains("{choice + 1}✓") == (model.past + model.future).has(choice)
  }
}

// The site that this press leads to.
fn Press.site_after(self, number: SiteNumber) -> SiteNumber {
  if self is :go(place) { return places[place % places.size] }
  (first, count) = if number <= 8 { (1, 8) } else { (1000, 3000) }
  first + (number - first + Int(self is :next) - Int(self is :previous)).floor_mod(count)
}

fn expected_heading(number: SiteNumber, name: Str, ticked: Set<Int>) -> Text {
  if number <= 8 {
    marks = List.filled_by(8, at => if ticked.has(at + 1) { "✓" } else { "{at + 1}" })
    return "{number}. {name} {marks.join(" ")}"
  }

  "{name}{if ticked.has(number) { " ✓" } else { "" }} {ticked.count(other => other > 8)} solved"
}

test "after any keys, the screen agrees with a plain model" (start: u8, presses: Presses) {
  set_time_limit(120s)
  var number = places[start % places.size]
  var app = App.new(number), session = ui.Session.new((80, 24))
  var models = Map<Int, Model>(), ticked = Set<Int>(), is_peeking = false
  for press in presses {
    session.send_keys(press.keys(puzzle_at(number)))
    screen = settle(edit session, edit app).text()

    models.get_or_insert(number, Model {}).press(press, puzzle_at(number))
    number = press.site_after(number)
    if press is :peek { is_peeking = not is_peeking }
    if press is :escape | :next | :previous | :go(_) { is_peeking = false }
    puzzle = puzzle_at(number)
    model = models.get_or_insert(number, Model {})
    is_won = face_after(puzzle, model.past + model.future) == face_after(puzzle, puzzle.true_order)
    if is_won { ticked.add(number) }

    check_board(screen, puzzle, model, is_peeking)
    expect screen.contains("Solved!") == is_won
    expect heading_on(screen) == expected_heading(number, puzzle.name, ticked)
  }
}

// Sizes on both sides of the smallest that shows the board, which is 80 by 24.
const widths = [80, 79, 81, 120, 200, 70, 1, 0]
const heights = [24, 23, 25, 30, 60, 20, 1, 0]

// The window takes a new size, some keys are pressed, and a frame's time goes by. Unless the window
// `is_redrawn` first, the keys arrive along with the resize.
data Turn { width: u8, height: u8, is_redrawn: Bool, keys: [u8; 3] }
type Turns = List<Turn> where it.size <= 12

test "a game is as if the keys behind the notice were never pressed" (turns: Turns) {
  set_time_limit(120s)

  // The twin's window is never too small, and it doesn't get the keys behind the notice.
  var app = App.new(), session = ui.Session.new((80, 24))
  var twin = App.new(), twin_session = ui.Session.new((80, 24))
  _ = render(edit twin_session, edit twin)
  var keys = twin_session.active_events().filter(event => event != :key(:char('q'), :plain))
  keys.push(:key(:enter, :plain))
  for turn in turns {
    size = (widths[turn.width % widths.size], heights[turn.height % heights.size])
    is_in_sight = size.0 >= 80 and size.1 >= 24
    session.resize(size)
    if is_in_sight { twin_session.resize(size) }
    if turn.is_redrawn { _ = render(edit session, edit app) }
    for choice in turn.keys {
      session.send_event(keys[choice % keys.size])
      if is_in_sight { twin_session.send_event(keys[choice % keys.size]) }
    }

    for wait in [0ms, frame_time] {
      session.advance(wait)
      twin_session.advance(wait)
      screen = render_frame(edit session, edit app)
      twin_screen = render_frame(edit twin_session, edit twin)
      expect app == twin and (screen.runs() == twin_screen.runs()) == is_in_sight
    }
  }
}

test "q quits behind the notice, however small the window is" {
  size = (each(widths), each(heights))
  if size.0 >= 80 and size.1 >= 24 { return }
  var app = App.new(), session = ui.Session.new(size)
  if each(false, true) { _ = type_at(edit session, edit app, (80, 24), "?") }
  _ = type_at(edit session, edit app, size, "q")
  expect session.has_quit()
}
