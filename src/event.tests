import ./rock { Cell }
import /test/cells { above, face_of }

test "after any history, new sediment fills only cells that have no rock above them" (
  events: List<Event>,
  rock: Sediment,
  depth: Rows,
) {
  before = replay(events.first_items(9))
  var after = copy before
  Event.lay(rock, depth).happen_to(edit after)
  was = face_of(before)
  for at, cell in face_of(after) {
    if cell != was[at] {
      expect cell == Cell { rock } and was[at] is none and above(was, at).all(over => over is none)
    }
  }
}

test "a fault can't cut a bed that's laid after it" (fault: Fault, depth: Rows) {
  cells = face_of(replay([:lay(:mud, 3), :slip(fault), :lay(:sand, depth)]))
  expect not cells.any(cell => cell is some(Cell { rock: :sand, scar: some(_) }))
}

test "any event can be shown partway, and starts with no rock moved in view" (
  event: Event,
  frame: FrameNumber,
) {
  before = replay([:lay(:mud, 3)])
  _ = replay([:lay(:mud, 3), event.partway(frame)])
  first = replay([:lay(:mud, 3), event.partway(0)])
  expect face_of(first).map(cell => cell?.rock) == face_of(before).map(cell => cell?.rock)
}
