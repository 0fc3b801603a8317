// When a win or a spoiled match is announced, and which cells m picks out.
import ./atlas { SiteNumber }
import ./cliffs { puzzles }
import /test/cells { face_after }
import /test/game { Choice, Game, answer_to, home, keys_for, left, play }

test "a win is announced at any time, unless a lens is on an earlier one" {
  lens = each("f", "m", "c")
  expect play(1, "321{lens}").has("Solved!")
  expect play(1, "321{left}").has("Solved!")
  expect not play(1, "321{left}{lens}").has("Solved!")
}

test "another history can win, even a shorter one, and gets the site's usual label" {
  expect answer_to(2560).size == 6
  expect play(2560, "17426").says("Solved! SEA LILY. Buried in ash, and dug up by you.")
  expect answer_to(7) != "836941572"
  expect play(7, "836941572").says("Solved! {puzzles[6].label}")
}

test "a match that later events spoil earns no tick" {
  screen = play(4, "3{home}476125")
  expect screen.has("every cell matches") and not screen.heading().contains("✓")
}

test "a match that later events spoil is pointed out" {
  screen = play(4, "4761253{left}")
  expect screen.has("later events spoil it") and not screen.has("Solved")
}

test "m crosses out just the cells that differ, and says what cuts what" {
  marked = play(4, "471625m")
  yours = play(4, "471625").cliff(:yours)
  real = play(4, "471625").cliff(:reference)
  for y, row in marked.cliff(:yours) {
    for x, char in row { expect (char == '×') == (yours[y][x] != real[y][x]) }
  }

  expect marked.says("Your cliff shows the dike cutting through the clay.")
  expect play(4, "476125m") == play(4, "476125")
}

test "m lights just the cells that differ, in both cliffs, and never crosses out the fossil" {
  yours = face_after(puzzles[0], [2])
  real = face_after(puzzles[0], puzzles[0].true_order)
  lit = play(1, "3m").lit(each(Side.all)).join([])
  for at, char in lit { expect (char == '_') == (yours[at] == real[at]) }
  expect lit.count(char => char == '@') == 1
}

test "cells are faded or crossed out just when the message says why" (
  number: SiteNumber,
  extra: Choice,
) {
  set_time_limit(120s)

  // She wins, adds an event that may spoil it and steps back, with the peek on and off each time.
  moves: List<Text> = [answer_to(number), keys_for([extra]), left, left]
  for lens in ["", "f", "m", "c"] {
    var game = Game.new(number)
    _ = game.press(lens)
    for keys in moves.flat_map(move => [move, "b"]) {
      screen = game.press(keys)
      cells = (screen.lit(:yours) + screen.lit(:reference)).join([])
      explains_crosses = screen.has("× is a wrong cell.")
      expect explains_crosses or not cells.has('×')
      expect cells.has('_') == (explains_crosses or screen.has("Clue 1 of"))
    }
  }
}
