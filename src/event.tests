import ./rock { Cell }
import ./slice { cliff_height, cliff_width }

// Every cell that's in view, a column at a time from the bottom up.
fn visible(ground: Slice) -> List<List<Cell?>> {
  List.filled_by(cliff_width, x => List.filled_by(cliff_height, y => ground.at(x, y)))
}

test "after any history, new sediment fills only cells that have no rock above them" (
  events: List<Event>,
  rock: Sediment,
  depth: Rows,
) {
  before = replay(events.first_items(9))
  var after = copy before
  Event.lay(rock, depth).happen_to(edit after)
  was = visible(before)
  for x, column in visible(after) {
    for y, cell in column {
      if cell != was[x][y] {
        expect cell == Cell { rock } and was[x][y..].all(above => above is none)
      }
    }
  }
}

test "a fault can't cut a bed that's laid after it" (fault: Fault, depth: Rows) {
  cells = visible(replay([:lay(:mud, 3), :slip(fault), :lay(:sand, depth)])).join([])
  expect not cells.any(cell => cell is some(Cell { rock: :sand, scar: some(_) }))
}

test "any event can be shown partway, and starts with no rock moved in view" (
  event: Event,
  frame: FrameNumber,
) {
  before = replay([:lay(:mud, 3)])
  _ = replay([:lay(:mud, 3), event.partway(frame)])
  first = replay([:lay(:mud, 3), event.partway(0)])
  expect visible(first).join([]).map(cell => cell?.rock)
    == visible(before).join([]).map(cell => cell?.rock)
}
