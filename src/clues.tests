import random
import ./atlas { SiteNumber }
import ./cliffs { puzzles }
import ./event { Event, replay }
import ./puzzle { Puzzle }
import ./slice { Fault, cliff_width }
import /test/ages { is_borne_out }
import /test/game { Game, escape, play }

const mud = Event.lay(:mud, 3)
const sand = Event.lay(:sand, 3)
const dike = Event.intrude(9, 28)
const thrust = Event.slip(Fault { foot: 4, lean: :right, run: 2, slip: 4 })

fn sentences(yours: [Event], real: [Event]) -> List<Text> {
  candidates(replay(yours), replay(real)).map(clue => clue.sentence())
}

test "cliffs that match give no clue" { expect sentences([mud, thrust], [mud, thrust]).is_empty() }

test "a dike that came too early is given away by the bed that it doesn't cut" {
  expect sentences([mud, dike, sand], [mud, sand, dike]) == [
    "The real cliff shows the dike cutting through the sand, so the dike came later. Yours doesn't show that.",
    "Your cliff shows sand laid right on the dike. The real one doesn't show that.",
  ]
}

test "a fault that came too late is given away by what it cuts" {
  expect sentences([mud, dike, thrust], [mud, thrust, dike])[0]
    == "Your cliff shows the \u{2571} fault cutting across the dike. The real one doesn't show that."
}

test "a clue points at the cells that show it" {
  [clue] = candidates(replay([mud]), replay([mud, sand])) else panic("there should be one clue")
  expect clue.side is :reference and clue.contact == :laid_on(:sand, :mud)
  expect clue.places.size == 2 * cliff_width and clue.places.all(place => place.y is 4 | 5)
}

fn check_clues(puzzle: Puzzle, order: [Size]) {
  for clue in candidates(puzzle.build(order), puzzle.real_cliff()) {
    history = if clue.side is :yours { order } else { puzzle.true_order[..] }
    expect is_borne_out(clue.contact, history.map(choice => puzzle.offered[choice]))
    expect clue.places.size > 0 and clue.places.all(place => place.is_in_view())
  }
}

test "what a clue says about ages is true of the history that made the cliff" (seed: u32) {
  var rng = random.new(seed)
  for puzzle in puzzles {
    var order = List.filled_by(puzzle.offered.size, choice => Size(choice))
    rng.shuffle(edit order)
    check_clues(puzzle, order[..rng.between(0, order.size)])
    check_clues(puzzle, order)
  }
}

test "sediment that settles around the tip of a dike isn't said to be cut by it" {
  check_clues(puzzles[6], [7, 2, 8, 4, 6, 0, 1])
  check_clues(puzzles[5], [1, 7, 6, 2, 4, 3])
}

// Each clue that c goes round, after these keys.
pub fn clues_after(site: SiteNumber, keys: Str) -> List<Text> {
  var game = Game.new(site), found = List<Text>()
  _ = game.press(keys)
  loop {
    message = game.press("c").message()
    if not message.starts_with("Clue {found.size + 1} of ") { return found }
    found.push(message.cut_text(": ").1 else panic("the clue has no sentence"))
  }
}

pub fn only_real(sight: Str, younger: Str) -> Text {
  "The real cliff shows {sight}, so the {younger} came later. Yours doesn't show that."
}

pub fn only_yours(sight: Str) -> Text {
  "Your cliff shows {sight}. The real one doesn't show that."
}

test "a cut that only one cliff shows has its clue" {
  expect clues_after(4, "471625") == [
    only_yours("the dike cutting through the clay"),
    only_real("clay laid right on the dike", "clay"),
  ]
}

test "no clue says that a dike cuts the gravel that settled around its tip" {
  expect clues_after(7, "8395712") == [
    only_real("the \u{2571} fault cutting across the dike", "fault"),
    only_real("the \u{2571} fault cutting across the sand", "fault"),
    only_real("the dike cutting through the sand", "dike"),
    only_yours("gravel laid right on the dike"),
    only_real("sand laid right on the mud", "sand"),
  ]
}

test "c goes round the clues, and Esc or another cliff puts them away" {
  expect play(1, "3c").says("Clue 1 of 4: The real cliff shows the \u{2571} fault")
  expect play(1, "3ccc").says("Clue 3 of 4: The real cliff shows sand laid right on the mud")
  expect play(1, "3cccc")
    .says("Clue 4 of 4: The real cliff shows the \u{2571} fault cutting across the granite")
  expect play(1, "3ccccc") == play(1, "3c")
  expect play(1, each("3c{escape}", "3cnp")) == play(1, "3")
}

test "c stays on when the history changes, and goes round the new clues" {
  var game = Game.new(1)
  expect game.press("3ccc").says("Clue 3 of 4:")
  expect game.press("2").message()
    == "Clue 3 of 3: {only_real("the \u{2571} fault cutting across the granite", "fault")}"
  expect game.press("c").says("Clue 1 of 3:")
}

test "a clue lights its cells in the cliff that it names, and leaves the other alone" {
  about_yours = play(1, "2ccc")
  expect about_yours.has("Your cliff shows sand laid right on the granite.")
  rows = "_".repeat(11 * cliff_width) + [".", "+", "_"].map(row => row.repeat(cliff_width)).join("")
  expect about_yours.lit(:yours).join([]) == rows.char_list()
  expect about_yours.lit(:reference) == play(1, "2").cliff(:reference)

  about_real = play(1, "2c")
  expect about_real.has("The real cliff shows the \u{2571} fault cutting across the mud")
  expect Set.of(about_real.lit(:reference).join([])) == Set.of("_-\u{2571}".char_list())
  expect about_real.lit(:yours) == play(1, "2").cliff(:yours)
}
