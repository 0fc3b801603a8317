import ./fossil
import ./slice { margin }
import /test/cells { bed_of }

fn each_puzzle() -> Puzzle { puzzles[each(0..puzzles.size)] }

test "every cliff can be won, but not by taking the events as they're offered" {
  puzzle = each_puzzle()
  expect puzzle.is_won_by(puzzle.true_order)
  for count in 0..=puzzle.offered.size {
    expect not puzzle.is_won_by(List.filled_by(count, i => i))
  }
}

test "every event that really happened has left its mark" {
  puzzle = each_puzzle()
  for left_out in puzzle.true_order {
    expect not puzzle.is_won_by(puzzle.true_order.filter(choice => choice != left_out))
  }
}

test "in every cliff, the fossil is in view, above rock that's younger than it is" {
  puzzle = each_puzzle()
  events = puzzle.true_events()
  burial = events.find_where(event => event is :bury(..)) else panic("there's no burial")
  younger = events[burial + 1..].filter_map(event => bed_of(event))
  cliff = puzzle.real_cliff()
  place = fossil.find(cliff) else panic("there's no fossil")
  expect place.is_in_view()
  beneath = List.filled_by(place.y, y => cliff.at(place.x, y)?.rock)
  expect younger.any(rock => beneath.has(rock))
}

test "a cliff offers one burial, and no two beds or faults that look alike" {
  offered = each_puzzle().offered
  expect offered.count(event => event is :bury(..)) == 1
  expect offered.count(event => event is :intrude(..)) <= 1
  beds = offered.filter_map(event => bed_of(event))
  leans = offered.filter_map(event => if event is :slip(fault) { fault.lean } else { none })
  expect Set.of(beds).size == beds.size and Set.of(leans).size == leans.size
}

test "no history can carry the ends of the slice into view" {
  offered = each_puzzle().offered
  expect offered.sum(event => if event is :slip(fault) { fault.slip.abs() } else { 0 }) <= margin
}

test "no history has more than one fossil" (which: u8, picks: List<u8>) {
  puzzle = puzzles[which % puzzles.size]
  var order = List<Size>()
  for pick in picks { order.push_unique(pick % puzzle.offered.size) }
  columns = puzzle.build(order).columns
  expect columns.sum(column => column.cells.count(cell => cell.rock is :fossil)) <= 1
}
