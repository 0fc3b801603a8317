import /test/site_rules as rules

fn each_puzzle() -> Puzzle { puzzles[each(0..puzzles.size)] }

test "every cliff can be won, but not by taking the events as they're offered" {
  puzzle = each_puzzle()
  expect puzzle.is_won_by(puzzle.true_order) and not rules.wins_in_key_order(puzzle)
}

test "every event that really happened has left its mark" {
  expect rules.has_no_needless_event(each_puzzle())
}

test "in every cliff, the fossil is in view, above rock that's younger than it is" {
  expect rules.has_younger_bed_under_fossil(each_puzzle())
}

test "a cliff offers one burial, and no two beds or faults that look alike" {
  expect rules.has_distinct_offers(each_puzzle())
}

test "no history can carry the ends of the slice into view" {
  expect rules.keeps_ends_out_of_view(each_puzzle())
}

test "no history has more than one fossil" (which: u8, picks: List<u8>) {
  puzzle = puzzles[which % puzzles.size]
  var order = List<Size>()
  for pick in picks { order.push_unique(pick % puzzle.offered.size) }
  columns = puzzle.build(order).columns
  expect columns.sum(column => column.cells.count(cell => cell.rock is :fossil)) <= 1
}
