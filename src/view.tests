// The window: what fits in it, the notice when it's too small, and which input is ignored.
import extra/tui
import /test/game { Game, end, escape, home, left, play, prose }

const enough = (80, 24)
const too_small = (70, 20)

// Each key that the game is waiting for, but q.
fn playing_keys(game: Game) -> List<tui.Event> {
  game.session.active_events().filter(event => event != :key(:char('q'), :plain))
}

test "a large window shows all that a small one does" {
  expect prose(play(1, "321", (120, 40)).text) == prose(play(1, "321").text)
}

test "from 30 rows up, there's a blank line between the parts of the board" {
  (rows, title_line, key_line) = each((29, 2, 22), (30, 3, 28))
  screen = play(1, "", (80, rows))
  lines = screen.text.lines()
  expect lines[title_line - 1].contains("Your cliff") and lines[key_line - 1].contains("q quit")
}

test "any keys leave a whole screen, with nothing cut off" (choices: List<u8>) {
  var game = Game.new(1)
  _ = game.look()
  for choice in choices.first_items(30) {
    keys = playing_keys(game)
    game.session.send_event(keys[choice % keys.size])
    game.session.advance(frame_time)
    screen = game.look()
    last_words = if game.app.shows_help { "Press any key to go back." } else { "q quit" }
    expect not screen.has("…") and screen.has(last_words)
  }
}

test "pasted text is ignored, in the question too" {
  before = each("", "b", "?", "g", "g24")
  pasted = each("b", "17", "321", "2417\r")
  expect play(1, "{before}\x1b[200~{pasted}\x1b[201~") == play(1, before)
}

test "a small window asks for more room" {
  expect play(1, "3", each((79, 24), (80, 23))).has("at least 80 by 24")
}

test "r doesn't clear a history while the window is too small to show it" {
  var game = Game.new(1)
  _ = game.press("321")
  _ = game.resize(too_small, "r")
  screen = game.resize(enough)
  expect screen.timeline() == "granite › mud › sand ›[thrust]" and screen.has("Solved!")
  expect game.press("r") == play(1, "321r")
}

test "keys do nothing in a window that starts too small, and aren't kept for later" {
  var game = Game.new(1, each((79, 24), (80, 23)))
  _ = game.press("321n")
  expect game.resize(enough) == play(1)
}

test "the screen comes back as it was, whichever key was pressed behind the notice" {
  var game = Game.new(1)
  before = game.press("32{left}c")
  _ = game.resize(too_small, each("x", ">", home, end, " ", escape, "f", "m", "c", "b", "p", "?"))
  expect game.resize(enough) == before
}

test "the help stays open behind the notice, and q quits from there" {
  var game = Game.new(1)
  _ = game.press("?")
  _ = game.resize(too_small, "x")
  expect game.resize(enough).has("How to play")
  _ = game.resize(too_small, "q")
  expect game.session.has_quit()
}

test "the question keeps its digits behind the notice" {
  var game = Game.new(1)
  _ = game.press("g24")
  _ = game.resize(too_small, "99\r")
  expect game.resize(enough).entry() == "24"
  expect game.press("17\r") == play(2417)
}

test "q quits from the question, in a window of any size" {
  var game = Game.new(1)
  _ = game.press("g24")
  _ = game.resize(each(enough, too_small), "q")
  expect game.session.has_quit()
}

// Sizes on both sides of the smallest that shows the board, which is 80 by 24.
const widths = [80, 79, 81, 120, 200, 70, 1, 0]
const heights = [24, 23, 25, 30, 60, 20, 1, 0]

test "q quits behind the notice, however small the window is" {
  size = (each(widths), each(heights))
  if size.0 >= 80 and size.1 >= 24 { return }
  var game = Game.new(1, size)
  if each(false, true) { _ = game.resize(enough, "?") }
  _ = game.resize(size, "q")
  expect game.session.has_quit()
}

// The window takes a new size, some keys are pressed, and a frame's time goes by. Unless the window
// `is_redrawn` first, the keys arrive along with the resize.
data Turn { width: u8, height: u8, is_redrawn: Bool, keys: [u8; 3] }
type Turns = List<Turn> where it.size <= 12

test "a game is as if the keys behind the notice were never pressed" (turns: Turns) {
  set_time_limit(120s)

  // The twin's window is never too small, and it doesn't get the keys behind the notice.
  var game = Game.new(1), twin = Game.new(1)
  _ = twin.look()
  var keys = playing_keys(twin)
  keys.push(:key(:enter, :plain))
  for turn in turns {
    size = (widths[turn.width % widths.size], heights[turn.height % heights.size])
    is_in_sight = size.0 >= 80 and size.1 >= 24
    game.session.resize(size)
    if is_in_sight { twin.session.resize(size) }
    if turn.is_redrawn { _ = game.look() }
    for choice in turn.keys {
      game.session.send_event(keys[choice % keys.size])
      if is_in_sight { twin.session.send_event(keys[choice % keys.size]) }
    }

    for wait in [0ms, frame_time] {
      game.session.advance(wait)
      twin.session.advance(wait)
      screen = game.look()
      twin_screen = twin.look()
      expect game.app == twin.app and (screen == twin_screen) == is_in_sight
    }
  }
}
