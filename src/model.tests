// Plays random keys in the game and in a plain model of it, and compares all that's on the board.
import ./atlas { SiteNumber, puzzle_at }
import ./puzzle { Puzzle }
import /test/cells { face_after, glyph }
import /test/game { Choice, Game, Screen, end, escape, home, keys_for, left, right }

// Where `go` goes. They're few, so that the player often comes back to one.
const places: List<SiteNumber> = [1, 2, 3, 4, 5, 6, 7, 8, 1000, 1999, 2000, 2417, 3998, 3999]

// `solve` is the keys that win, since random ones seldom would.
type Press =
  | choose(Choice)
  | remove
  | earlier
  | later
  | clear
  | back
  | forward
  | first
  | last
  | next
  | previous
  | go(u8)
  | cancel_going(u16)
  | peek
  | escape
  | solve

type Presses = List<Press> where it.size <= 20

// A plain version of one cliff's state, which shares no code with Dig or App.
data Model { past: List<Size> = [], future: List<Size> = [] }

fn Model.press(edit self, press: Press, puzzle: Puzzle) {
  match press {
    :choose(choice) => if choice < puzzle.offered.size {
      @past.retain(other => other != choice)
      @future.retain(other => other != choice)
      @past.push(choice)
    }
    :remove => _ = @past.pop()
    :earlier => if @past.size > 1 { @future.insert(0, @past.remove(@past.size - 2)) }
    :later => if @past.size > 0 and @future.size > 0 {
      @past.insert(@past.size - 1, @future.remove(0))
    }
    :back => if @past.pop() is some(latest) { @future.insert(0, latest) }
    :forward => if @future.size > 0 { @past.push(@future.remove(0)) }
    :first => self = Model { ..self, past: [], future: @past + @future }
    :last => self = Model { ..self, past: @past + @future, future: [] }
    :clear => self = Model { ..self, past: [], future: [] }
    :solve => self = Model { ..self, past: puzzle.true_order, future: [] }
    :next | :previous | :go(_) | :cancel_going(_) | :peek | :escape => {}
  }
}

fn Press.keys(self, puzzle: Puzzle) -> Text {
  match self {
    :choose(choice) => "{choice + 1}"
    :remove => "x"
    :earlier => "<"
    :later => ">"
    :clear => "r"
    :back => left
    :forward => right
    :first => home
    :last => end
    :next => "n"
    :previous => "p"
    :go(place) => "g{places[place % places.size]}\r"
    :cancel_going(digits) => "g{digits}{escape}"
    :peek => "b"
    :escape => escape
    :solve => "r" + keys_for(puzzle.true_order)
  }
}

// The site that this press leads to.
fn Press.site_after(self, number: SiteNumber) -> SiteNumber {
  if self is :go(place) { return places[place % places.size] }
  (first, count) = if number <= 8 { (1, 8) } else { (1000, 3000) }
  first + (number - first + Int(self is :next) - Int(self is :previous)).floor_mod(count)
}

fn check_board(screen: Screen, puzzle: Puzzle, model: Model, is_peeking: Bool) {
  var reference_order = copy puzzle.true_order
  if is_peeking { _ = reference_order.pop() }
  yours = face_after(puzzle, model.past)
  reference = face_after(puzzle, reference_order)
  expect screen.cliff(:yours).join([]) == yours.map(cell => glyph(cell))
  expect screen.cliff(:reference).join([]) == reference.map(cell => glyph(cell))

  var wrong = 0
  for at, cell in yours { wrong += Int(cell != reference[at]) }
  score: Text = if wrong == 0 { "every cell matches" } else { " {wrong} cell" }
  expect screen.titles().contains(score)
  expect screen.titles().ends_with(if is_peeking { "one event ago (b)" } else { "@ is the fossil" })

  titles = (model.past + model.future).map(choice => puzzle.offered[choice].short_title())
  var times: List<Text> = ["granite"] + titles
  times[model.past.size] = "[{times[model.past.size]}]"
  expect screen.timeline().replace(" ", "") == times.join("›")
  for choice in 0..9 {
    expect screen.has("{choice + 1}✓") == (model.past + model.future).has(choice)
  }
}

fn expected_heading(number: SiteNumber, name: Str, ticked: Set<Int>) -> Text {
  if number <= 8 {
    marks = List.filled_by(8, at => if ticked.has(at + 1) { "✓" } else { "{at + 1}" })
    return "{number}. {name} {marks.join(" ")}"
  }

  "{name}{if ticked.has(number) { " ✓" } else { "" }} {ticked.count(other => other > 8)} solved"
}

test "after any keys, the screen agrees with a plain model" (start: u8, presses: Presses) {
  set_time_limit(120s)
  var number = places[start % places.size]
  var game = Game.new(number)
  var models = Map<Int, Model>(), ticked = Set<Int>(), is_peeking = false
  for press in presses {
    screen = game.press(press.keys(puzzle_at(number)))

    models.get_or_insert(number, Model {}).press(press, puzzle_at(number))
    number = press.site_after(number)
    if press is :peek { is_peeking = not is_peeking }
    if press is :escape | :next | :previous | :go(_) { is_peeking = false }
    puzzle = puzzle_at(number)
    model = models.get_or_insert(number, Model {})
    is_won = face_after(puzzle, model.past + model.future) == face_after(puzzle, puzzle.true_order)
    if is_won { ticked.add(number) }

    check_board(screen, puzzle, model, is_peeking)
    expect screen.has("Solved!") == is_won
    expect screen.heading() == expected_heading(number, puzzle.name, ticked)
  }
}
