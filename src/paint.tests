test "with 256 colors, cells that don't match never look the same" (a: Cell?, b: Cell?) {
  if a != b { expect plain(a, :ansi256) != plain(b, :ansi256) }
}

test "without color, only a scar can make different cells look the same" (a: Cell?, b: Cell?) {
  share_a_scar = a?.scar is some(lean) and b?.scar == lean
  expect (plain(a, :no_color).text == plain(b, :no_color).text) == (a == b or share_a_scar)
}

test "each rock has its own pattern, and the sky has none" (palette: ColorSupport) {
  patterns = Rock.all.map(rock => plain(Cell { rock }, palette).text) + [plain(none, palette).text]
  expect Set.of(patterns).size == Rock.all.size + 1
}

test "every icon is three columns wide" (event: Event, palette: ColorSupport) {
  expect icon(event, palette).sum(run => run.text.char_count()) == 3
}
