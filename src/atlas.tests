// The sites: their numbers, what each shows, and going from one to another.
import /test/game { Game, answer_to, backspace, delete, end, escape, home, left, play }

expect puzzles.size == museum_size

test "just the sites' numbers are read, and only as they're usually written" {
  for number in 0..=10_000 {
    is_site = 1 <= number <= 8 or 1000 <= number <= 3999
    expect parse_number("{number}") == if is_site { SiteNumber(number) } else { none }
    expect parse_number("0{number}") is none
  }
}

test "other text isn't a site's number" {
  expect parse_number(each("", "abc", "+1", "-1", " 1", "1 ", "1_000", "1e3", "9".repeat(30)))
    is none
}

fn expect_to_fit_and_be_won(site: SiteNumber) {
  puzzle = puzzle_at(site)
  var game = Game.new(site)
  before = game.look()
  expect before.says(puzzle.riddle) and not before.has("Solved")
  expect puzzle.offered.all(event => before.has(event.title()))

  after = game.press(answer_to(site) + end)  // End skips the animation, which saves time.
  expect after.says("Solved! {puzzle.label} (n: next cliff)")
  expect after.cliff(:yours) == before.cliff(:reference) and after.has("every cell matches")

  // The timeline is longest when it has every offer.
  expect [before, after, game.press("123456789{end}")].all(screen => screen.is_whole())
}

test "each museum cliff fits the smallest screen, and is won by typing its history" {
  site = each(1..=museum_size)
  expect_to_fit_and_be_won(site)
  expect play(site, answer_to(site)) == play(site, answer_to(site) + end)
  expect play(site, "123456789").is_whole()
}

test "a field site fits the smallest screen, and is won by typing its history" (site: FieldNumber) {
  set_time_limit(120s)
  expect_to_fit_and_be_won(site)
}

test "site 3999 needs all eight of its events, and offers nine" {
  keys = answer_to(3999)
  expect keys.size == 8 and play(3999, "9").has("9✓")
  at = each(0..8)
  screen = play(3999, keys[..at] + keys[at + 1..])
  expect not screen.has("Solved!") and screen.heading().ends_with("(hard) 0 solved")
}

test "a field site's heading has its grade and tick, and counts each solved site once" {
  keys = answer_to(2417)
  expect play(2417).heading() == "Field site 2417 (medium) 0 solved"
  expect play(2417, each(keys, "{keys}r", "{keys}r{keys}")).heading()
    == "Field site 2417 (medium) ✓ 1 solved"
  expect play(2417, "{keys}n").heading() == "Field site 2418 (medium) 1 solved"
  expect play(2417, "{keys}n{answer_to(2418)}").heading().ends_with("✓ 2 solved")
}

// The keys that solve this many of the museum's cliffs, starting at the first.
fn solve_museum(count: Size) -> Text { List.filled_by(count, at => answer_to(at + 1)).join("n") }

test "once the museum is solved, each whole label points to the field sites" {
  site = each(1..=museum_size)
  screen = play(1, solve_museum(8) + "n".repeat(site))
  expect screen.says("Solved! {puzzle_at(site).label} (g: field sites)")
}

test "the museum and the field sites don't count toward each other" {
  field_site = "g1000\r{answer_to(1000)}"
  expect play(1, "{solve_museum(8)}g1000\r") == play(1000)
  expect play(1, solve_museum(8) + field_site) == play(1, field_site)
  expect play(1, "{field_site}g1\r{solve_museum(7)}") == play(1, solve_museum(7))
}

test "n and p go round the museum" {
  site = each(1..=museum_size)
  expect play(1, each("n".repeat(site - 1), "p".repeat(9 - site))) == play(site)
  expect play(1, "p").has("8. The Curator's Despair")
}

test "n and p go round the field sites" {
  expect play(2416, "n") == play(2417)
  expect play(2000, "p") == play(1999)
  expect play(3999, "n").has("Field site 1000 (easy)")
  expect play(3999, "12{left}np") == play(3999, "12{left}")
}

test "a site looks the same, however the player came to it" {
  expect play(1, each("g2417\r", "g2416\rn", "3cg3000\r1g2418\rp")) == play(2417)
  expect play(1, "g8\r") == play(8)
  expect play(1, "g8\rn") == play(1)
}

test "each cliff keeps its history, and stays solved" {
  expect play(1, "32np") == play(1, "32")
  expect play(1, "321r").has(" ✓  2  3 ")
}

test "each site keeps its history and its present time" {
  keys = "32{left}g1000\r21{left}g1\r"
  expect play(1, keys).timeline() == "granite ›[mud]› sand"
  expect play(1, keys) == play(1, "32{left}")
  expect play(1, "{keys}g1000\r") == play(1000, "21{left}")
}

test "g asks for a number, and says which are which grade" {
  screen = play(1, "g")
  expect screen.entry() == "" and not screen.has("…")
  expect screen.says(each("1000-1999 easy", "2000-2999 medium", "3000-3999 hard"))
  expect play(1, "g241{backspace}").entry() == "24"
}

test "other keys do nothing in the question, and Esc leaves the screen as it was" {
  before = each("32", "32{left}c")
  expect play(1, "{before}g1{backspace}{backspace}rxn{escape}") == play(1, before)
  key = each("g", "?", " ", "p", "m", "<", "Q", "\u{0663}", "\t", delete, left, home)
  expect play(1, "{before}g1{key}") == play(1, "{before}g1")
}

test "an entry that's no site's number is cleared, and the question stays" {
  keys = "g{each("9", "", "0", "01", "0001", "999", "4000")}\r"
  expect play(1, keys).has("There's no such site.") and play(1, keys).entry() == ""
  expect play(1, "{keys}1") == play(1, "g1")
  expect play(1, "{keys}10005\r") == play(1000)
}
