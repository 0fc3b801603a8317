// A Session runs the view with no terminal.
import ./atlas { SiteNumber, puzzle_at }
import ./cliffs { puzzles }
import ./field { FieldNumber }
import ./puzzle { Puzzle }
import ./clues { clues_after, only_real, only_yours }
import /test/cells { face_after, glyph }

const left = "\x1b[D"
const right = "\x1b[C"
const home = "\x1b[H"
const end = "\x1b[F"
const backspace = "\x7f"

fn render_frame(edit session: ui.Session, edit app: App) -> Frame {
  session.render((edit provider) => with ui.View = edit provider { show(edit app, :ansi256) })
}

fn render(edit session: ui.Session, edit app: App) -> Text {
  render_frame(edit session, edit app).text()
}

// Returns the screen once all is still.
fn settle(edit session: ui.Session, edit app: App) -> Frame {
  loop {
    frame = render_frame(edit session, edit app)
    session.advance(session.next_timeout() else return frame)
  }
}

// Returns each screen that's shown after these keys are typed, until all is still.
fn film(keys: Str, size: (Int, Int) = (80, 24)) -> List<Text> {
  var app = App.new(), session = ui.Session.new(size)
  session.send_keys(keys)
  var screens: List<Text> = [render(edit session, edit app)]
  while session.next_timeout() is some(wait) {
    session.advance(wait)
    screens.push(render(edit session, edit app))
  }

  screens
}

fn screen_after(keys: Str, size: (Int, Int) = (80, 24)) -> Text {
  film(keys, size).last() else panic("a film has at least one screen")
}

// The rows of the player's cliff (side 0) or of the real one (side 1).
fn cliff_on(screen: Str, side: Int) -> List<List<Char>> {
  first = 1 + side * (cliff_width + cliff_gap)
  screen.lines()[2..2 + cliff_height]
    .map(line => copy line.pad_end(80).char_list()[first..first + cliff_width])
}

fn present_on(screen: Str) -> Text {
  (_, some(rest)) = screen.cut('[') else panic("the timeline has no present")
  rest.cut(']').0
}

fn keys_for(order: [Size]) -> Text { order.map(choice => "{choice + 1}").join("") }

// The words on the screen, however they're wrapped.
fn prose(screen: Str) -> Text { screen.words().list().join(" ") }

test "each cliff fits the smallest screen, and is won by typing its history" {
  which = each(0..puzzles.size)
  puzzle = puzzles[which]
  before = screen_after("n".repeat(which))
  expect prose(before).contains(puzzle.riddle) and not before.contains("Solved")
  expect puzzle.offered.all(event => before.contains(event.title()))

  after = screen_after("n".repeat(which) + keys_for(puzzle.true_order))
  expect prose(after).contains("Solved! {puzzle.label} (n: next cliff)")
  expect cliff_on(after, 0) == cliff_on(before, 1) and after.contains("every cell matches")

  everything = screen_after("n".repeat(which) + "123456789")
  expect [before, after, everything].all(
    screen => not screen.contains("…") and screen.contains("q quit")
  )
}

test "each cliff keeps its history, and stays solved" {
  expect screen_after("32np") == screen_after("32")
  expect screen_after("p").contains("8. The Curator's Despair")
  expect screen_after("321r").contains(" ✓  2  3 ")
}

test "once the museum is solved, each whole label points to the field sites" {
  keys = puzzles.map(puzzle => keys_for(puzzle.true_order)).join("n")
  which = each(0..puzzles.size)
  screen = screen_after(keys + "n".repeat(which + 1))
  expect prose(screen).contains("Solved! {puzzles[which].label} (g: field sites)")
}

test "the museum and the field sites don't count toward each other" {
  seven = puzzles[..7].map(puzzle => keys_for(puzzle.true_order)).join("n")
  eight = "{seven}n{answer_to(8)}"
  field_site = "g1000\r{answer_to(1000)}"
  expect screen_after("{eight}g1000\r") == screen_at(1000)
  expect screen_after(eight + field_site) == screen_after(field_site)
  expect screen_after("{field_site}g1\r{seven}") == screen_after(seven)
}

test "a small window asks for more room" {
  expect screen_after("3", each((79, 24), (80, 23))).contains("at least 80 by 24")
}

// Resizes the window, types these keys at once, and returns the screen when all is still.
fn type_at(edit session: ui.Session, edit app: App, size: (Int, Int), keys: Str = "") -> Frame {
  session.resize(size)
  session.send_keys(keys)
  settle(edit session, edit app)
}

test "r doesn't clear a history while the window is too small to show it" {
  var app = App.new(), session = ui.Session.new((80, 24))
  _ = type_at(edit session, edit app, (80, 24), "321")
  _ = type_at(edit session, edit app, (70, 20), "r")
  screen = type_at(edit session, edit app, (80, 24)).text()
  expect screen.contains("granite › mud › sand ›[thrust]") and screen.contains("Solved!")
  expect type_at(edit session, edit app, (80, 24), "r").text() == screen_after("321r")
}

test "keys do nothing in a window that starts too small, and aren't kept for later" {
  small = each((79, 24), (80, 23))
  var app = App.new(), session = ui.Session.new(small)
  _ = type_at(edit session, edit app, small, "321n")
  expect type_at(edit session, edit app, (80, 24)).text() == screen_after("")
}

test "the screen comes back as it was, whichever key was pressed behind the notice" {
  key = each("x", ">", home, end, " ", "\x1b", "f", "m", "c", "b", "p", "?")
  var app = App.new(), session = ui.Session.new((80, 24))
  before = type_at(edit session, edit app, (80, 24), "32{left}c")
  _ = type_at(edit session, edit app, (70, 20), key)
  expect type_at(edit session, edit app, (80, 24)).runs() == before.runs()
}

test "the help stays open behind the notice, and q quits from there" {
  var app = App.new(), session = ui.Session.new((80, 24))
  _ = type_at(edit session, edit app, (80, 24), "?")
  _ = type_at(edit session, edit app, (70, 20), "x")
  expect type_at(edit session, edit app, (80, 24)).text().contains("How to play")
  _ = type_at(edit session, edit app, (70, 20), "q")
  expect session.has_quit()
}

test "a large window shows all that a small one does" {
  expect prose(screen_after("321", (120, 40))) == prose(screen_after("321"))
}

// One cliff, in rows from the top, with `_` for each cell that's faded.
fn lit_on(frame: Frame, side: Int) -> List<List<Char>> {
  lines = frame.runs().map(runs => {
    runs
      .map(run => if run.style.dim { "_".repeat(run.text.char_count()) } else { run.text })
      .join("")
  })

  cliff_on(lines.join("\n"), side)
}

fn lit_after(keys: Str, side: Int) -> List<List<Char>> {
  var app = App.new(), session = ui.Session.new((80, 24))
  session.send_keys(keys)
  lit_on(settle(edit session, edit app), side)
}

test "any keys leave a whole screen, with nothing cut off" (choices: List<u8>) {
  var app = App.new(), session = ui.Session.new((80, 24))
  _ = render(edit session, edit app)
  for choice in choices.first_items(30) {
    events = session.active_events().filter(event => event != :key(:char('q'), :plain))
    session.send_event(events[choice % events.size])
    session.advance(frame_time)
    screen = render(edit session, edit app)
    last_words = if app.shows_help { "Press any key to go back." } else { "q quit" }
    expect not screen.contains("…") and screen.contains(last_words)
  }
}

test "? opens the help, and the next key only closes it" {
  screen = screen_after("?")
  expect screen.contains("How to play")
    and screen.contains("Press any key")
    and not screen.contains("…")
  expect screen_after(each("?3", "??", "?q", "?\x1b")) == screen_after("")
}

// The screen after these keys, in a game that starts at this site.
fn screen_at(number: SiteNumber, keys: Str = "") -> Text {
  var app = App.new(number), session = ui.Session.new((80, 24))
  type_at(edit session, edit app, (80, 24), keys).text()
}

fn answer_to(number: SiteNumber) -> Text { keys_for(puzzle_at(number).true_order) }

fn heading_on(screen: Str) -> Text {
  prose(screen.lines()[0]).replace("How the Fossil Got There ", "")
}

test "a field site's heading has its grade and tick, and counts each solved site once" {
  keys = answer_to(2417)
  expect heading_on(screen_at(2417)) == "Field site 2417 (medium) 0 solved"
  expect heading_on(screen_at(2417, each(keys, "{keys}r", "{keys}r{keys}")))
    == "Field site 2417 (medium) ✓ 1 solved"
  expect heading_on(screen_at(2417, "{keys}n")) == "Field site 2418 (medium) 1 solved"
  expect heading_on(screen_at(2417, "{keys}n{answer_to(2418)}")).ends_with("✓ 2 solved")
}

test "n and p go round the field sites" {
  expect screen_at(2416, "n") == screen_at(2417)
  expect screen_at(2000, "p") == screen_at(1999)
  expect screen_at(3999, "n").contains("Field site 1000 (easy)")
  expect screen_at(3999, "12{left}np") == screen_at(3999, "12{left}")
}

test "site 3999 needs all eight of its events, and offers nine" {
  keys = answer_to(3999)
  expect keys.size == 8 and screen_at(3999, "9").contains("9✓")
  at = each(0..8)
  screen = screen_at(3999, keys[..at] + keys[at + 1..])
  expect not screen.contains("Solved!") and heading_on(screen).ends_with("(hard) 0 solved")
}

test "a field site fits the smallest screen, and is won by typing its history" (
  number: FieldNumber,
) {
  puzzle = puzzle_at(number)
  var app = App.new(number), session = ui.Session.new((80, 24))
  before = render(edit session, edit app)
  expect prose(before).contains(puzzle.riddle) and not before.contains("Solved")
  expect puzzle.offered.all(event => before.contains(event.title()))

  after = type_at(edit session, edit app, (80, 24), keys_for(puzzle.true_order) + end).text()
  expect prose(after).contains("Solved! {puzzle.label} (n: next cliff)")
  expect cliff_on(after, 0) == cliff_on(before, 1)

  everything = type_at(edit session, edit app, (80, 24), "123456789{end}").text()
  expect [before, after, everything].all(
    screen => not screen.contains("…") and screen.contains("q quit")
  )
}

// What has been typed after g, or none if the question isn't on the screen.
fn entry_on(screen: Str) -> Text? {
  (_, rest) = screen.cut_text("Go to (1-8, or 1000-3999):")
  (try rest).cut_text("│").0.trim()
}

test "g asks for a number, and says which are which grade" {
  screen = screen_after("g")
  expect entry_on(screen) == "" and not screen.contains("…")
  expect prose(screen).contains(each("1000-1999 easy", "2000-2999 medium", "3000-3999 hard"))
  expect entry_on(screen_after("g241{backspace}")) == "24"
}

test "the help and the line of keys show g" {
  expect screen_after("").contains("c clue  g go  ? help  q quit")
  expect prose(screen_after("?")).contains("g Go to a museum cliff or a field site")
}

test "a site looks the same, however the player came to it" {
  expect screen_after(each("g2417\r", "g2416\rn", "3cg3000\r1g2418\rp")) == screen_at(2417)
  expect screen_after("g8\r") == screen_after("p")
  expect screen_after("g8\rn") == screen_after("")
}

test "each site keeps its history and its present time" {
  keys = "32{left}g1000\r21{left}g1\r"
  expect screen_after(keys).contains("granite ›[mud]› sand")
  expect screen_after(keys) == screen_after("32{left}")
  expect screen_after("{keys}g1000\r") == screen_at(1000, "21{left}")
}

test "other keys do nothing in the question, and Esc leaves the screen as it was" {
  before = each("32", "32{left}c")
  expect screen_after("{before}g1{backspace}{backspace}rxn\x1b") == screen_after(before)
  key = each("g", "?", " ", "p", "m", "<", "Q", "\u{0663}", "\t", "\x1b[3~", left, home)
  expect screen_after("{before}g1{key}") == screen_after("{before}g1")
}

test "an entry that's no site's number is cleared, and the question stays" {
  keys = "g{each("9", "", "0", "01", "0001", "999", "4000")}\r"
  expect screen_after(keys).contains("There's no such site.") and entry_on(screen_after(keys)) == ""
  expect screen_after("{keys}1") == screen_after("g1")
  expect screen_after("{keys}10005\r") == screen_at(1000)
}

test "pasted text is ignored, in the question too" {
  before = each("", "b", "?", "g", "g24")
  pasted = each("b", "17", "321", "2417\r")
  expect screen_after("{before}\x1b[200~{pasted}\x1b[201~") == screen_after(before)
}

test "the question keeps its digits behind the notice" {
  var app = App.new(), session = ui.Session.new((80, 24))
  _ = type_at(edit session, edit app, (80, 24), "g24")
  _ = type_at(edit session, edit app, (70, 20), "99\r")
  expect entry_on(type_at(edit session, edit app, (80, 24)).text()) == "24"
  expect type_at(edit session, edit app, (80, 24), "17\r").text() == screen_at(2417)
}

test "q quits from the question, in a window of any size" {
  var app = App.new(), session = ui.Session.new((80, 24))
  _ = type_at(edit session, edit app, (80, 24), "g24")
  _ = type_at(edit session, edit app, each((80, 24), (70, 20)), "q")
  expect session.has_quit()
}

// Miller's Quarry before its thrust, in rows from the top.
fn quarry_peek() -> List<List<Char>> {
  var rows = "      ...---++".char_list().map(char => List.filled(cliff_width, char))
  rows[cliff_height - 3][5] = '@'
  rows
}

test "b shows the real cliff one event ago, and b again brings the finished one back" {
  expect screen_after("").contains("316 cells differ")
  screen = screen_after("b")
  expect cliff_on(screen, 1) == quarry_peek() and film("b") == [screen]
  expect prose(screen.lines()[1]) == "Your cliff 228 cells differ The real cliff one event ago (b)"
  expect screen.lines()[2 + cliff_height..] == screen_after("").lines()[2 + cliff_height..]
  expect screen_after("bb") == screen_after("") and screen_after("bbb") == screen
}

test "the peek stays on while the history is edited and stepped through" {
  (keys, count) = each(("b3", 114), ("b31", 154), ("b31{left}", 114), ("b31r", 228))
  screen = screen_after(keys)
  expect screen.contains("{count} cells differ") and cliff_on(screen, 1) == quarry_peek()
}

test "a peek at a field site undoes just its last event" {
  expect screen_at(2417, "26").contains("216 cells differ")
  screen = screen_at(2417, "26b")
  cells = cliff_on(screen, 1).join([])
  expect screen.contains("182 cells differ") and not cells.has('\u{2571}')
  expect cells.has('\u{2572}') and cells.has('#') and cells.has('o')
}

test "b stops neither an animation nor a replay" {
  keys = each("31", "31 ")
  screens = film("{keys}b")
  expect screens.map(screen => cliff_on(screen, 0)) == film(keys).map(screen => cliff_on(screen, 0))
  expect screens.all(screen => cliff_on(screen, 1) == quarry_peek())
  last = screen_after("{keys}b")
  expect present_on(last) == "thrust" and last.contains("154 cells differ")
}

test "a peek costs nothing" {
  screen = screen_after(each("bb321", "b321b"))
  expect screen == screen_after("321") and screen.contains("Solved!") and screen.contains(" ✓  2 ")
}

test "a win is announced during a peek, under any lens" {
  screen = screen_after("b{each("", "f", "m", "c")}321")
  expect screen.contains("Solved!") and screen.contains(" ✓  2 ")
  expect cliff_on(screen, 1) == quarry_peek()

  // No clue is told, so none is lit.
  expect lit_after("b321c", 0) == lit_after("b321", 0)
}

test "matching the peek is neither a win nor a spoiled one" {
  lens = each("", "f", "m", "c")
  screen = screen_after("b32{lens}")
  expect screen.contains("every cell matches") and not screen.lines()[0].contains("✓")
  expect not screen.contains("Solved") and not screen.contains("spoil")
  expect screen.contains("It matches the peek. Press b") == (lens is "m" | "c")
}

test "a spoiled match with the finished cliff is pointed out during a peek" {
  expect prose(screen_after("nnn4761253{left}b"))
    .contains("It matches the finished cliff now, but your later events spoil it.")
}

test "m leaves a winning cliff alone during a peek, and stays on" {
  screen = screen_after("b321m")
  expect screen.contains("154 cells differ") and screen.contains("Solved!")
  side = each(0, 1)
  expect lit_after("b321m", side) == lit_after("b321", side)

  earlier = screen_after("b321m{left}{left}")
  expect cliff_on(earlier, 0).join([]).count(char => char == '×') == 114
  expect earlier.contains("× is a wrong cell.")
}

test "m leaves a spoiled match alone during a peek" {
  keys = "nnnb4761253{left}"
  screen = prose(screen_after("{keys}m"))
  expect screen.contains("32 cells differ")
  expect screen.contains("It matches the finished cliff now, but your later events spoil it.")
  side = each(0, 1)
  expect lit_after("{keys}m", side) == cliff_on(screen_after(keys), side)
}

test "during a peek, m and c compare the two pictures" {
  yours = face_after(puzzles[0], [2])
  peek = face_after(puzzles[0], [2, 1])
  for at, char in lit_after("b3m", each(0, 1)).join([]) {
    expect (char == '_') == (yours[at] == peek[at])
  }

  expect clues_after(1, "b3") == [only_real("sand laid right on the mud", "sand")]
  expect Set.of(lit_after("b3c", 1).join([])) == Set.of("_-.".char_list())
  expect clues_after(1, "b31").has(only_yours("the \u{2571} fault cutting across the mud"))
}

test "Esc turns the peek off, along with any lens" {
  screen = screen_after("b31{left}{each("", "f", "m", "c")}\x1b")
  expect screen == screen_after("31{left}") and screen.contains("granite ›[mud]› thrust")
  expect screen.contains("226 cells differ") and screen.contains("@ is the fossil")
}

test "going to a site turns the peek off, even if it's the same site" {
  gorge = screen_after("n")
  expect gorge.contains("Heron Gorge") and gorge.contains("331 cells differ")
  expect screen_after(each("bn", "bnbg2\r")) == gorge
  expect screen_after(each("bnbg2\rp", "nbp")) == screen_after("")

  // The valley is filled.
  screen = screen_after("bnb")
  expect screen.contains("362 cells differ")
  expect cliff_on(screen, 1).join([])
    == face_after(puzzles[1], [4, 2, 0, 3]).map(cell => glyph(cell))
}

test "the help and the question leave the peek as it was, and b doesn't reach it from them" {
  before = each("", "b")
  keys = each("?b", "?\x1b", "gb\x1b", "?bgb\x1b", "g9\r\x1b")
  expect screen_after(before + keys) == screen_after(before)
  expect screen_after("{before}g1b") == screen_after("{before}g1")
}

test "the help lists b and is whole, and the line of keys stays as it is" {
  screen = screen_after("b?")
  expect prose(screen).contains("b Peek at the real cliff one event ago. b or Esc ends it")
  expect screen.contains("How to play") and screen.contains("Press any key to go back.")
  expect not screen.contains("…")
  expect screen_after(each("", "b")).trim().lines().last()?.trim()
    == "1-9 add  x remove  ←→ time  f fossil  m mismatch  c clue  g go  ? help  q quit"
}

test "each museum cliff has a peek, which fits the smallest screen" {
  number = each(1..=8)
  keys = answer_to(number)
  screen = screen_at(number, "b")
  expect cliff_on(screen, 1) == cliff_on(screen_at(number, keys[..keys.size - 1]), 0)
  expect cliff_on(screen, 1) != cliff_on(screen_at(number), 1) and not screen.contains("…")
}

type Choice = Size where it < 9

// Where `go` goes. They're few, so that the player often comes back to one.
const places: List<SiteNumber> = [1, 2, 3, 4, 5, 6, 7, 8, 1000, 1999, 2000, 2417, 3998, 3999]

// `solve` is the keys that win, since random ones seldom would.
type Press =
  | choose(Choice)
  | remove
  | earlier
  | later
  | clear
  | back
  | forward
  | first
  | last
  | next
  | previous
  | go(u8)
  | cancel_going(u16)
  | peek
  | escape
  | solve

type Presses = List<Press> where it.size <= 20

// A plain version of one cliff's state, which shares no code with Dig or App.
data Model { past: List<Size> = [], future: List<Size> = [] }

fn Model.press(edit self, press: Press, puzzle: Puzzle) {
  match press {
    :choose(choice) => if choice < puzzle.offered.size {
      @past.retain(other => other != choice)
      @future.retain(other => other != choice)
      @past.push(choice)
    }
    :remove => _ = @past.pop()
    :earlier => if @past.size > 1 { @future.insert(0, @past.remove(@past.size - 2)) }
    :later => if @past.size > 0 and @future.size > 0 {
      @past.insert(@past.size - 1, @future.remove(0))
    }
    :back => if @past.pop() is some(latest) { @future.insert(0, latest) }
    :forward => if @future.size > 0 { @past.push(@future.remove(0)) }
    :first => self = Model { ..self, past: [], future: @past + @future }
    :last => self = Model { ..self, past: @past + @future, future: [] }
    :clear => self = Model { ..self, past: [], future: [] }
    :solve => self = Model { ..self, past: puzzle.true_order, future: [] }
    :next | :previous | :go(_) | :cancel_going(_) | :peek | :escape => {}
  }
}

fn Press.keys(self, puzzle: Puzzle) -> Text {
  match self {
    :choose(choice) => "{choice + 1}"
    :remove => "x"
    :earlier => "<"
    :later => ">"
    :clear => "r"
    :back => left
    :forward => right
    :first => home
    :last => end
    :next => "n"
    :previous => "p"
    :go(place) => "g{places[place % places.size]}\r"
    :cancel_going(digits) => "g{digits}\x1b"
    :peek => "b"
    :escape => "\x1b"
    :solve => "r" + keys_for(puzzle.true_order)
  }
}

fn check_board(screen: Str, puzzle: Puzzle, model: Model, is_peeking: Bool) {
  var truth = copy puzzle.true_order
  if is_peeking { _ = truth.pop() }
  yours = face_after(puzzle, model.past)
  real = face_after(puzzle, truth)
  expect cliff_on(screen, 0).join([]) == yours.map(cell => glyph(cell))
  expect cliff_on(screen, 1).join([]) == real.map(cell => glyph(cell))

  var wrong = 0
  for at, cell in yours { wrong += Int(cell != real[at]) }
  score: Text = if wrong == 0 { "every cell matches" } else { " {wrong} cell" }
  expect screen.lines()[1].contains(score)
  expect screen.lines()[1]
    .ends_with(if is_peeking { "one event ago (b)" } else { "@ is the fossil" })

  titles = (model.past + model.future).map(choice => puzzle.offered[choice].short_title())
  var times: List<Text> = ["granite"] + titles
  times[model.past.size] = "[{times[model.past.size]}]"
  expect screen.lines()[2 + cliff_height].replace(" ", "") == times.join("›")
  for choice in 0..9 {
    expect screen.contains("{choice + 1}✓") == (model.past + model.future).has(choice)
  }
}

// The site that this press leads to.
fn Press.site_after(self, number: SiteNumber) -> SiteNumber {
  if self is :go(place) { return places[place % places.size] }
  (first, count) = if number <= 8 { (1, 8) } else { (1000, 3000) }
  first + (number - first + Int(self is :next) - Int(self is :previous)).floor_mod(count)
}

fn expected_heading(number: SiteNumber, name: Str, ticked: Set<Int>) -> Text {
  if number <= 8 {
    marks = List.filled_by(8, at => if ticked.has(at + 1) { "✓" } else { "{at + 1}" })
    return "{number}. {name} {marks.join(" ")}"
  }

  "{name}{if ticked.has(number) { " ✓" } else { "" }} {ticked.count(other => other > 8)} solved"
}

test "after any keys, the screen agrees with a plain model" (start: u8, presses: Presses) {
  set_time_limit(120s)
  var number = places[start % places.size]
  var app = App.new(number), session = ui.Session.new((80, 24))
  var models = Map<Int, Model>(), ticked = Set<Int>(), is_peeking = false
  for press in presses {
    session.send_keys(press.keys(puzzle_at(number)))
    screen = settle(edit session, edit app).text()

    models.get_or_insert(number, Model {}).press(press, puzzle_at(number))
    number = press.site_after(number)
    if press is :peek { is_peeking = not is_peeking }
    if press is :escape | :next | :previous | :go(_) { is_peeking = false }
    puzzle = puzzle_at(number)
    model = models.get_or_insert(number, Model {})
    is_won = face_after(puzzle, model.past + model.future) == face_after(puzzle, puzzle.true_order)
    if is_won { ticked.add(number) }

    check_board(screen, puzzle, model, is_peeking)
    expect screen.contains("Solved!") == is_won
    expect heading_on(screen) == expected_heading(number, puzzle.name, ticked)
  }
}

// Sizes on both sides of the smallest that shows the board, which is 80 by 24.
const widths = [80, 79, 81, 120, 200, 70, 1, 0]
const heights = [24, 23, 25, 30, 60, 20, 1, 0]

// The window takes a new size, some keys are pressed, and a frame's time goes by. Unless the window
// `is_redrawn` first, the keys arrive along with the resize.
data Turn { width: u8, height: u8, is_redrawn: Bool, keys: [u8; 3] }
type Turns = List<Turn> where it.size <= 12

test "a game is as if the keys behind the notice were never pressed" (turns: Turns) {
  set_time_limit(120s)

  // The twin's window is never too small, and it doesn't get the keys behind the notice.
  var app = App.new(), session = ui.Session.new((80, 24))
  var twin = App.new(), twin_session = ui.Session.new((80, 24))
  _ = render(edit twin_session, edit twin)
  var keys = twin_session.active_events().filter(event => event != :key(:char('q'), :plain))
  keys.push(:key(:enter, :plain))
  for turn in turns {
    size = (widths[turn.width % widths.size], heights[turn.height % heights.size])
    is_in_sight = size.0 >= 80 and size.1 >= 24
    session.resize(size)
    if is_in_sight { twin_session.resize(size) }
    if turn.is_redrawn { _ = render(edit session, edit app) }
    for choice in turn.keys {
      session.send_event(keys[choice % keys.size])
      if is_in_sight { twin_session.send_event(keys[choice % keys.size]) }
    }

    for wait in [0ms, frame_time] {
      session.advance(wait)
      twin_session.advance(wait)
      screen = render_frame(edit session, edit app)
      twin_screen = render_frame(edit twin_session, edit twin)
      expect app == twin and (screen.runs() == twin_screen.runs()) == is_in_sight
    }
  }
}

test "q quits behind the notice, however small the window is" {
  size = (each(widths), each(heights))
  if size.0 >= 80 and size.1 >= 24 { return }
  var app = App.new(), session = ui.Session.new(size)
  if each(false, true) { _ = type_at(edit session, edit app, (80, 24), "?") }
  _ = type_at(edit session, edit app, size, "q")
  expect session.has_quit()
}
