// Plain ways to look at a cliff and its events, which share no code with face, paint or fairness.
import /src/event { Event, replay }
import /src/puzzle { Puzzle }
import /src/rock { Cell, Rock }
import /src/slice { Slice, cliff_height, cliff_width }

// The cells in view, in the order that the screen has them: row by row, from the top.
pub fn face_of(ground: Slice) -> List<Cell?> {
  List.filled_by(
    cliff_width * cliff_height,
    at => ground.at(at % cliff_width, cliff_height - 1 - at / cliff_width),
  )
}

pub fn face_after(puzzle: Puzzle, order: [Size]) -> List<Cell?> {
  face_of(replay(order.map(choice => puzzle.offered[choice])))
}

// The cells of a face that are straight above or below this position, with the nearest first.
pub fn above(face: [Cell?], at: Size) -> List<Cell?> {
  List.filled_by(at / cliff_width, rows => face[at - (rows + 1) * cliff_width])
}

pub fn below(face: [Cell?], at: Size) -> List<Cell?> {
  List.filled_by(cliff_height - 1 - at / cliff_width, rows => face[at + (rows + 1) * cliff_width])
}

pub fn bed_of(event: Event) -> Rock? {
  if event is :lay(rock, _) | :bury(rock, _, _) { rock } else { none }
}

// What the screen should have for this cell.
pub fn glyph(cell: Cell?) -> Char {
  Cell { rock, scar } = cell else return ' '
  if scar is some(lean) {
    return if lean is :right { '\u{2571}' } else { '\u{2572}' }
  }

  match rock {
    :granite => '+'
    :mud => '-'
    :sand => '.'
    :lime => '='
    :clay => '~'
    :coal => '%'
    :ash => '"'
    :gravel => 'o'
    :basalt => '#'
    :fossil => '@'
  }
}
