// One cliff to explain, and the events that are offered to explain it with.
import ./event { Event, is_built_by, replay }
import ./face { look_alike, mismatches }
import ./slice { Slice, fossil_count }

// A history is a list of positions among the offered events, oldest first. It uses each event once
// at most.
pub fn is_history(order: [Size], offered_count: Size) -> Bool {
  order.all(choice => choice < offered_count and order.count(other => other == choice) == 1)
}

// Each offered event has a key from 1 to 9.
const max_offered = 9

// The real cliff isn't stored. It's whatever `true_order` builds, so it can always be built.
pub data Puzzle {
  name: Text,
  // What the curator says at the start, and what goes on the museum's label at the end.
  riddle: Text,
  label: Text,
  offered: List<Event>,
  true_order: List<Size>,
}
  where offered.size <= max_offered
    and true_order.size > 0
    and is_history(true_order, offered.size)
    and offered.count(event => event is :bury(..)) == 1

pub fn Puzzle.events(self, order: [Size]) -> List<Event> {
  claim result.size == order.size
  claim every time, choice in order { @offered.get(choice) == result[time] }
  claim if is_history(order, @offered.size) { result.count(event => event is :bury(..)) <= 1 }

  order.map(choice => @offered[choice])
}

pub fn Puzzle.true_events(self) -> List<Event> { @events(@true_order) }

// The true history as it stood one event ago.
pub fn Puzzle.peek_order(self) -> [Size] { @true_order[..@true_order.size - 1] }

pub fn Puzzle.build(self, order: [Size]) -> Slice {
  claim is_built_by(@events(order), result)
  claim if is_history(order, @offered.size) { fossil_count(result) <= 1 }

  replay(@events(order))
}

pub fn Puzzle.real_cliff(self) -> Slice {
  claim is_built_by(@events(@true_order), result)
  claim fossil_count(result) <= 1

  @build(@true_order)
}

pub fn Puzzle.is_won_by(self, order: [Size]) -> Bool {
  claim result == look_alike(@build(order), @real_cliff())
  claim if order == @true_order { result }

  mismatches(@build(order), @real_cliff()).is_empty()
}
