// The peek at the real cliff as it stood one event ago.
import ./cliffs { puzzles }
import ./clues { Side, clues_after, only_real, only_yours }
import ./slice { cliff_height, cliff_width }
import /test/cells { face_after, glyph }
import /test/game { answer_to, escape, film, left, play }

// Miller's Quarry before its thrust, in rows from the top.
fn quarry_peek() -> List<List<Char>> {
  var rows = "      ...---++".char_list().map(char => List.filled(cliff_width, char))
  rows[cliff_height - 3][5] = '@'
  rows
}

test "b shows the real cliff one event ago, and b again brings the finished one back" {
  expect play(1).has("316 cells differ")
  screen = play(1, "b")
  expect screen.cliff(:reference) == quarry_peek() and film(1, "b") == [screen]
  expect screen.titles() == "Your cliff 228 cells differ The real cliff one event ago (b)"
  expect screen.text.lines()[2 + cliff_height..] == play(1).text.lines()[2 + cliff_height..]
  expect play(1, "bb") == play(1) and play(1, "bbb") == screen
}

test "each museum cliff has a peek, which fits the smallest screen" {
  site = each(1..=8)
  keys = answer_to(site)
  screen = play(site, "b")
  expect screen.cliff(:reference) == play(site, keys[..keys.size - 1]).cliff(:yours)
  expect screen.cliff(:reference) != play(site).cliff(:reference) and screen.is_whole()
}

test "a peek at a field site undoes just its last event" {
  expect play(2417, "26").has("216 cells differ")
  screen = play(2417, "26b")
  cells = screen.cliff(:reference).join([])
  expect screen.has("182 cells differ") and not cells.has('\u{2571}')
  expect cells.has('\u{2572}') and cells.has('#') and cells.has('o')
}

test "the peek stays on while the history is edited and stepped through" {
  (keys, count) = each(("b3", 114), ("b31", 154), ("b31{left}", 114), ("b31r", 228))
  screen = play(1, keys)
  expect screen.has("{count} cells differ") and screen.cliff(:reference) == quarry_peek()
}

test "b stops neither an animation nor a replay" {
  keys = each("31", "31 ")
  screens = film(1, "{keys}b")
  expect screens.map(screen => screen.cliff(:yours))
    == film(1, keys).map(screen => screen.cliff(:yours))
  expect screens.all(screen => screen.cliff(:reference) == quarry_peek())
  last = play(1, "{keys}b")
  expect last.present() == "thrust" and last.has("154 cells differ")
}

test "a peek costs nothing" {
  screen = play(1, each("bb321", "b321b"))
  expect screen == play(1, "321") and screen.has("Solved!") and screen.has(" ✓  2 ")
}

test "a win is announced during a peek, under any lens" {
  screen = play(1, "b{each("", "f", "m", "c")}321")
  expect screen.has("Solved!") and screen.has(" ✓  2 ")
  expect screen.cliff(:reference) == quarry_peek()

  // No clue is told, so none is lit.
  expect play(1, "b321c").lit(:yours) == play(1, "b321").lit(:yours)
}

test "matching the peek is neither a win nor a spoiled one" {
  lens = each("", "f", "m", "c")
  screen = play(1, "b32{lens}")
  expect screen.has("every cell matches") and not screen.heading().contains("✓")
  expect not screen.has("Solved") and not screen.has("spoil")
  expect screen.has("It matches the peek. Press b") == (lens is "m" | "c")
}

test "a spoiled match with the finished cliff is pointed out during a peek" {
  expect play(4, "4761253{left}b")
    .says("It matches the finished cliff now, but your later events spoil it.")
}

test "m leaves a winning cliff alone during a peek, and stays on" {
  screen = play(1, "b321m")
  expect screen.has("154 cells differ") and screen.has("Solved!")
  side = each(Side.all)
  expect screen.lit(side) == play(1, "b321").lit(side)

  earlier = play(1, "b321m{left}{left}")
  expect earlier.cliff(:yours).join([]).count(char => char == '×') == 114
  expect earlier.has("× is a wrong cell.")
}

test "m leaves a spoiled match alone during a peek" {
  keys = "b4761253{left}"
  screen = play(4, "{keys}m")
  expect screen.has("32 cells differ")
  expect screen.says("It matches the finished cliff now, but your later events spoil it.")
  side = each(Side.all)
  expect screen.lit(side) == play(4, keys).cliff(side)
}

test "during a peek, m and c compare the two pictures" {
  yours = face_after(puzzles[0], [2])
  peek = face_after(puzzles[0], [2, 1])
  for at, char in play(1, "b3m").lit(each(Side.all)).join([]) {
    expect (char == '_') == (yours[at] == peek[at])
  }

  expect clues_after(1, "b3") == [only_real("sand laid right on the mud", "sand")]
  expect Set.of(play(1, "b3c").lit(:reference).join([])) == Set.of("_-.".char_list())
  expect clues_after(1, "b31").has(only_yours("the \u{2571} fault cutting across the mud"))
}

test "Esc turns the peek off, along with any lens" {
  screen = play(1, "b31{left}{each("", "f", "m", "c")}{escape}")
  expect screen == play(1, "31{left}") and screen.timeline() == "granite ›[mud]› thrust"
  expect screen.has("226 cells differ") and screen.has("@ is the fossil")
}

test "going to a site turns the peek off, even if it's the same site" {
  gorge = play(2)
  expect gorge.has("Heron Gorge") and gorge.has("331 cells differ")
  expect play(1, each("bn", "bnbg2\r")) == gorge
  expect play(1, each("bnbg2\rp", "nbp")) == play(1)

  // The valley is filled.
  screen = play(1, "bnb")
  expect screen.has("362 cells differ")
  expect screen.cliff(:reference).join([])
    == face_after(puzzles[1], [4, 2, 0, 3]).map(cell => glyph(cell))
}

test "the help and the question leave the peek as it was, and b doesn't reach it from them" {
  before = each("", "b")
  keys = each("?b", "?{escape}", "gb{escape}", "?bgb{escape}", "g9\r{escape}")
  expect play(1, before + keys) == play(1, before)
  expect play(1, "{before}g1b") == play(1, "{before}g1")
}

test "matching the peek can be a dead end, since rock out of view may differ" {
  matched = play(2111, "b24573")
  expect matched.has("every cell matches") and not matched.has("Solved!")
  finished = play(2111, "b245736b")
  expect finished.says("Your cliff 2 cells differ") and finished.heading().ends_with(") 0 solved")
}
