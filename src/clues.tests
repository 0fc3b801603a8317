import random
import ./cliffs { puzzles }
import ./event { Event, replay }
import ./puzzle { Puzzle }
import ./slice { Fault }
import /test/ages { is_borne_out }

const mud = Event.lay(:mud, 3)
const sand = Event.lay(:sand, 3)
const dike = Event.intrude(9, 28)
const thrust = Event.slip(Fault { foot: 4, lean: :right, run: 2, slip: 4 })

fn sentences(yours: [Event], real: [Event]) -> List<Text> {
  compare(replay(yours), replay(real)).map(clue => clue.sentence())
}

test "cliffs that match give no clue" { expect sentences([mud, thrust], [mud, thrust]).is_empty() }

test "a dike that came too early is given away by the bed that it doesn't cut" {
  expect sentences([mud, dike, sand], [mud, sand, dike]) == [
    "The real cliff shows the dike cutting through the sand, so the dike came later. Yours doesn't show that.",
    "Your cliff shows sand laid right on the dike. The real one doesn't show that.",
  ]
}

test "a fault that came too late is given away by what it cuts" {
  expect sentences([mud, dike, thrust], [mud, thrust, dike])[0]
    == "Your cliff shows the \u{2571} fault cutting across the dike. The real one doesn't show that."
}

test "a clue points at the cells that show it" {
  [clue] = compare(replay([mud]), replay([mud, sand])) else panic("there should be one clue")
  expect clue.side is :real and clue.contact == :laid_on(:sand, :mud)
  expect clue.places.size == 2 * cliff_width and clue.places.all(place => place.y is 4 | 5)
}

fn check_clues(puzzle: Puzzle, order: [Size]) {
  for clue in compare(puzzle.build(order), puzzle.real_cliff()) {
    history = if clue.side is :yours { order } else { puzzle.true_order[..] }
    expect is_borne_out(clue.contact, history.map(choice => puzzle.offered[choice]))
    expect clue.places.size > 0 and clue.places.all(place => place.is_in_view())
  }
}

test "what a clue says about ages is true of the history that made the cliff" (seed: u32) {
  var rng = random.new(seed)
  for puzzle in puzzles {
    var order = List.filled_by(puzzle.offered.size, choice => Size(choice))
    rng.shuffle(edit order)
    check_clues(puzzle, order[..rng.between(0, order.size)])
    check_clues(puzzle, order)
  }
}

test "sediment that settles around the tip of a dike isn't said to be cut by it" {
  check_clues(puzzles[6], [7, 2, 8, 4, 6, 0, 1])
  check_clues(puzzles[5], [1, 7, 6, 2, 4, 3])
}
