import ./cliffs { puzzles }
import ./event { replay }
import ./slice { Fault, Surface }

const burial = Event.bury(:mud, 3, 5)
const sand = Event.lay(:sand, 3)

fn thrust(slip: Int = 8) -> Event { :slip(Fault { foot: 0, lean: :right, run: 2, slip }) }
fn wear(height: Int) -> Event { :erode(Surface { height }) }

// A puzzle whose keys give this history backward.
fn puzzle_of(history: [Event]) -> Puzzle {
  Puzzle {
    name: "Sample",
    riddle: "",
    label: "",
    offered: history.reversed(),
    true_order: List.filled_by(history.size, time => Size(history.size - 1 - time)),
  }
}

test "a plain overthrust is fair" { expect is_fair(puzzle_of([burial, sand, thrust()])) }

test "the fossil has to be in view, under its own bed and over a younger one" {
  history: List<Event> = each(
    [:bury(:mud, 3, 30), sand, thrust()],        // The thrust leaves it behind.
    [sand, burial, thrust()],                    // The sand below it is older.
    [:bury(:mud, 1, 4), sand, thrust()],         // It's set in a thin bed.
    [burial, sand, thrust(), wear(7)],           // It's laid bare.
    [burial, sand, thrust(), :intrude(13, 28)],  // It's melted.
  )
  expect not is_fair(puzzle_of(history))
}

test "every column needs some rock, and sky above it" {
  expect is_fair(puzzle_of([burial, :lay(:sand, 4), thrust()]))
  expect not is_fair(puzzle_of([burial, :lay(:sand, 5), thrust()]))
  expect fits_the_picture(replay([wear(1)])) and not fits_the_picture(replay([:fold(19, -2)]))
}

test "a bed, a dike or a scar that's gone isn't seen" {
  event: Event = each(sand, :intrude(9, 28), thrust())
  expect shows_mark_of(replay([burial, event]), event)
  expect not shows_mark_of(replay([burial, event, wear(0)]), event)
}

test "the museum has no teeth, but for one narrow peak and one gap in a scar" {
  toothed = puzzles.filter(puzzle => has_saw_tooth(puzzle.real_cliff()))
  expect toothed.map(puzzle => puzzle.name) == ["Heron Gorge", "Cinder Arch"]
}

test "a slip of part of a row leaves saw teeth, and so does a valley that's tilted" {
  expect not is_fair(puzzle_of([burial, sand, thrust(7)]))
  expect has_saw_tooth(replay([
    :lay(:sand, 9),
    :erode(Surface { height: 5, river_at: 19 }),
    :tilt(5),
  ]))
}

test "an event that can be left out isn't fair" {
  expect is_fair(puzzle_of([burial, sand, thrust(), wear(11)]))
  expect not is_fair(puzzle_of([burial, sand, thrust(), wear(12)]))
}

test "the keys mustn't win in order, even if a later one spoils the win" {
  puzzle = Puzzle {
    ..puzzle_of([burial]),
    offered: [burial, sand, thrust(), :tilt(4)],
    true_order: [0, 1, 2],
  }

  expect not is_fair(puzzle)
}
