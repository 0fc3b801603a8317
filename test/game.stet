// Plays the game with no terminal, and reads its screen. `play(4, "471625m")` is the screen after
// those keys at cliff 4. A test that has several steps keeps a Game.
import extra/term_ui as ui
import extra/tui { Frame, Run }
import /src/app { App }
import /src/atlas { SiteNumber, puzzle_at }
import /src/clues { Side }
import /src/slice { cliff_height, cliff_width }
import /src/view

pub const left = "\x1b[D"
pub const right = "\x1b[C"
pub const home = "\x1b[H"
pub const end = "\x1b[F"
pub const backspace = "\x7f"
pub const delete = "\x1b[3~"
pub const escape = "\x1b"

// An offered event, by its position. Their keys are 1 to 9.
pub type Choice = Size where it < 9

pub fn keys_for(order: [Size]) -> Text { order.map(choice => "{choice + 1}").join("") }

pub fn answer_to(site: SiteNumber) -> Text { keys_for(puzzle_at(site).true_order) }

pub data Game { app: App, session: ui.Session }

pub fn Game.new(site: SiteNumber, window: (Int, Int) = (80, 24)) -> Game {
  Game { app: App.new(site), session: ui.Session.new(window) }
}

fn Game.render(edit self) -> Frame {
  edit app = @app
  @session.render((edit provider) => with ui.View = edit provider { view.show(edit app, :ansi256) })
}

// The screen at this moment, even if an event is still happening.
pub fn Game.look(edit self) -> Screen { Screen.new(@render()) }

// Types these keys at once, and returns the screen when all is still.
pub fn Game.press(edit self, keys: Str) -> Screen {
  @session.send_keys(keys)
  loop {
    frame = @render()
    @session.advance(@session.next_timeout() else return Screen.new(frame))
  }
}

// Resizes the window, and then does as `press` does.
pub fn Game.resize(edit self, window: (Int, Int), keys: Str = "") -> Screen {
  @session.resize(window)
  @press(keys)
}

pub fn play(site: SiteNumber, keys: Str = "", window: (Int, Int) = (80, 24)) -> Screen {
  var game = Game.new(site, window)
  game.press(keys)
}

// Each screen that's shown on the way to the one that `play` returns, and then that one.
pub fn film(site: SiteNumber, keys: Str) -> List<Screen> {
  var game = Game.new(site)
  game.session.send_keys(keys)
  var screens: List<Screen> = [game.look()]
  while game.session.next_timeout() is some(wait) {
    game.session.advance(wait)
    screens.push(game.look())
  }

  screens
}

// Two screens are equal if they have the same text in the same styles.
pub type Screen { pub readonly text: Text, rows: List<List<Run>> }

fn Screen.new(frame: Frame) -> Screen { Screen { text: frame.text(), rows: frame.runs() } }

// Whether one line has this text, spaced just so.
pub fn Screen.has(self, text: Str) -> Bool { @text.contains(text) }

// Whether it has these words, however they're spaced or wrapped.
pub fn Screen.says(self, words: Str) -> Bool { prose(@text).contains(words) }

pub fn prose(text: Str) -> Text { text.words().list().join(" ") }

// Whether no text is cut short, and the line of keys is still in the window.
pub fn Screen.is_whole(self) -> Bool { not @has("…") and @has("q quit") }

// The rest of this file reads the parts of the board, where they are at 80 by 24.

pub fn Screen.heading(self) -> Text {
  prose(@text.lines()[0]).replace("How the Fossil Got There ", "")
}

// The line above the cliffs, which has their titles and the score.
pub fn Screen.titles(self) -> Text { prose(@text.lines()[1]) }

// One cliff, in rows from the top.
pub fn Screen.cliff(self, side: Side) -> List<List<Char>> { cliff_in(@text, side) }

// The same, with `_` for each cell that's faded.
pub fn Screen.lit(self, side: Side) -> List<List<Char>> {
  lines = @rows.map(runs => {
    runs
      .map(run => if run.style.dim { "_".repeat(run.text.char_count()) } else { run.text })
      .join("")
  })

  cliff_in(lines.join("\n"), side)
}

fn cliff_in(text: Str, side: Side) -> List<List<Char>> {
  first = if side is :yours { 1 } else { 3 + cliff_width }
  text.lines()[2..2 + cliff_height]
    .map(line => copy line.pad_end(80).char_list()[first..first + cliff_width])
}

pub fn Screen.timeline(self) -> Text { @text.lines()[2 + cliff_height].trim() }

// The event that's in brackets.
pub fn Screen.present(self) -> Text {
  timeline = @timeline()
  (_, some(rest)) = timeline.cut('[') else panic("the timeline has no present")
  rest.cut(']').0
}

pub fn Screen.fossil_report(self) -> Text {
  (_, some(rest)) = @text.cut_text("Your fossil: ") else panic("the fossil has no report")
  rest.lines()[0]
}

// All that's said between the fossil's report and the line of keys.
pub fn Screen.message(self) -> Text {
  (_, some(rest)) = @text.cut_text("Your fossil: ") else panic("the fossil has no report")
  prose(rest.lines()[1..3].join(" "))
}

// What has been typed after g, or none if the question isn't on the screen.
pub fn Screen.entry(self) -> Text? {
  (_, rest) = @text.cut_text("Go to (1-8, or 1000-3999):")
  (try rest).cut_text("│").0.trim()
}
