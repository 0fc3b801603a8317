// Watching an event happen, and replaying a history.
import /test/game { Game, escape, film, home, play }

test "a thrust is seen to slide, a column at a time" {
  fossil_columns =
    film(1, "321").map(screen => screen.cliff(:yours).filter_map(row => row.find('@')))
  expect fossil_columns.join([]) == [5, 6, 7, 8, 9, 10, 11, 12, 13]
}

test "Space replays the history from the start, and stops it again" {
  var presents = film(1, "321 ").map(screen => screen.present())
  presents.dedup()
  expect presents == ["granite", "mud", "sand", "thrust"]
  expect play(1, "321 ") == play(1, "321")
  expect film(1, "321  ") == [play(1, "321{home}")]
  expect play(1, " ") == play(1)
}

test "a replay runs on behind the question, but going to a site stops it" {
  var game = Game.new(1)
  _ = game.press("321 g")
  expect game.press(escape).present() == "thrust"
  expect play(1, "321 g1\r").present() == "granite"
}

test "an event takes eight frames, and a replay rests for five before, between and after" {
  expect film(1, "321").size == 8 + 1
  expect film(1, "321 ").size == 5 + 3 * (8 + 5) + 1
}
