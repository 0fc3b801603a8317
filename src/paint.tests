test "cells that don't match never look the same" (a: Cell?, b: Cell?) {
  if a != b { expect plain(a) != plain(b) }
}

test "each rock has its own pattern, and the sky has none" {
  patterns = Rock.all.map(rock => plain(Cell { rock }).text) + [plain(none).text]
  expect Set.of(patterns).size == Rock.all.size + 1
}

test "every icon is three columns wide" (event: Event) {
  expect icon(event).sum(run => run.text.char_count()) == 3
}
