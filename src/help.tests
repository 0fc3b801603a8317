// The page of help, and the line of keys.
import /test/game { escape, play }

test "? opens the help, and the next key only closes it" {
  expect play(1, "?").has("How to play")
  expect play(1, "?{each("3", "?", "q", escape)}") == play(1)
}

test "the help is whole, and lists g and b" {
  screen = play(1, each("?", "b?"))
  expect screen.has("How to play") and screen.has("Press any key to go back.")
  expect not screen.has("…")
  expect screen.says("g Go to a museum cliff or a field site")
  expect screen.says("b Peek at the real cliff one event ago. b or Esc ends it")
}

test "the line of keys is the same with the peek on or off" {
  expect play(1, each("", "b")).text.trim().lines().last()?.trim()
    == "1-9 add  x remove  ←→ time  f fossil  m mismatch  c clue  g go  ? help  q quit"
}
