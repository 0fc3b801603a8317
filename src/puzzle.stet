// One cliff to explain, and the events that are offered to explain it with.
import ./event { Event, replay }
import ./face { look_alike, mismatches }
import ./slice { Slice }

// A history is a list of positions among the offered events, oldest first. It uses each event once
// at most.
pub fn is_history(order: [Size], offered_count: Size) -> Bool {
  order.all(choice => choice < offered_count and order.count(other => other == choice) == 1)
}

// Each offered event has a key from 1 to 9.
const max_offered = 9

// The real cliff isn't stored. It's whatever `true_order` builds, so it can always be built.
pub data Puzzle {
  name: Text,
  // What the curator says at the start, and what goes on the museum's label at the end.
  riddle: Text,
  label: Text,
  offered: List<Event>,
  true_order: List<Size>,
} where offered.size <= max_offered and is_history(true_order, offered.size)

pub fn Puzzle.build(self, order: [Size]) -> Slice { replay(order.map(choice => @offered[choice])) }

pub fn Puzzle.real_cliff(self) -> Slice { @build(@true_order) }

pub fn Puzzle.is_won_by(self, order: [Size]) -> Bool {
  claim result == look_alike(@build(order), @real_cliff())
  claim if order == @true_order { result }

  mismatches(@build(order), @real_cliff()).is_empty()
}
