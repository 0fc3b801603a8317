// These tests run the real main on a fake terminal. Time is simulated, so waiting takes no time.
import sim
import sockets { FakeSignals }
import system { FakeEnv, FakeLog, FakeStdin, FakeStdout }
import unix { FakeTerminal }
import extra/tui { Color, Run, Style }
import /test/game { answer_to }

with Env = FakeEnv.new(),
  Log = FakeLog.new(),
  Signals = FakeSignals.new(),
  Stdin = FakeStdin { input: [], stays_open: true },
  Stdout, Console = FakeStdout.new(),
  Terminal = FakeTerminal.new()

test "q quits, and the terminal is put back" {
  // If the q were lost, the program would rightly keep running.
  run_as_written()
  Stdin.after(1s, "3")
  Stdin.after(2s, "q")
  expect main() == 0 and Terminal.mode is :normal
  expect Stdout.out.contains("The real cliff")
}

test "Ctrl-C isn't a success" {
  run_as_written()
  Stdin.after(1s, each("\x03", "g24\x03"))
  expect main() == 130
}

test "q and Ctrl-C end the game in a window that's too small, even with the help open" {
  run_as_written()
  (key, status) = each(("q", 0), ("\x03", 130))
  Stdin.after(1s, "?")
  Terminal.after(2s, 70, 20)
  Signals.after(2s, :winch)
  Stdin.after(3s, key)
  expect main() == status and Terminal.mode is :normal
  expect Stdout.out.contains("Please")  // The notice is sent a word at a time.
}

test "the terminal is put back after SIGTERM" {
  run_as_written()  // If the signal were lost, the program would rightly keep running.
  Signals.after(1s, :term)
  _ = main()
  expect Terminal.mode is :normal and Signals.exit_signal == :term
}

test "it says so if there's no terminal" {
  Terminal.attached = false
  expect main() == 1 and Log.lines.any(line => line.contains("can't use the terminal"))
}

test "--answer prints a site's true history, with no terminal" {
  run_as_written()
  Terminal.attached = false
  Env.arguments = ["--answer", "1"]
  expect main() == 0 and Log.lines.is_empty()
  expect Stdout.out == "321\n3 Bury fossil in mud\n2 Lay down sand\n1 Thrust up a fault\n".bytes
}

test "the answer has a line of keys, and then one for each event" {
  run_as_written()
  (number, keys) = each(("4", "476125"), ("2417", "267531"))
  Env.arguments = ["--answer", number]
  expect main() == 0 and Stdout.out.starts_with("{keys}\n")
  expect Stdout.out.count(byte => byte == '\n') == 1 + keys.size
}

test "--answer prints a field site's history too" {
  run_as_written()
  Env.arguments = ["--answer", "2417"]
  expect main() == 0
  expect Stdout.out.utf8_lossy() == """
    267531
    2 Bury fossil in coal
    6 Lay down lime
    7 Inject a magma dike
    5 Thrust up a fault
    3 Lay down gravel
    1 Drop down a fault

    """
}

fn expect_refusal(take arguments: List<Text>) {
  run_as_written()
  Env.arguments = arguments
  expect main() == 2 and Stdout.out.is_empty() and Log.lines.size == 1
}

test "a number that's no site's is refused" {
  expect_refusal([each("--site", "--answer"), each("0", "9", "999", "4000", "01", "abc", "")])
}

test "an option is refused if it has no number, or is given twice" {
  option = each("--site", "--answer")
  expect_refusal(each([option], [option, "9", option, "1"]))
}

test "--site and --answer are refused together" {
  expect_refusal(["--site", "1000", "--answer", "1000"])
}

test "--site starts the game there" {
  run_as_written()
  (number, word) = each(("2417", "(medium)"), ("8", "Despair"))
  Env.arguments = ["--site", number]
  Stdin.after(1s, "q")
  expect main() == 0 and Stdout.out.contains(word)
}

// Plays these keys on this kind of terminal, and returns all that's drawn but the blanks.
fn drawn_on(term: Str, site: SiteNumber, keys: [Text] = []) -> List<Run> {
  run_as_written()
  Env.vars["TERM"] = term
  Env.arguments = ["--site", "{site}"]
  for at, key in keys { Stdin.after(1s * (at + 1), key) }
  Stdin.after(1s * (keys.size + 1), "q")
  expect main() == 0

  var style = Style {}, runs = List<Run>()
  for piece in Stdout.out.split(0x1b) {
    sequence = piece.strip_prefix("[") else continue
    last = sequence.find_where(byte => byte.is_letter()) else panic("a sequence has no end")
    if sequence[last] == 'm' { style = style.after_codes(sequence[..last]) }
    text = sequence[last + 1..].trim().utf8_lossy()
    if not text.is_empty() { runs.push(Run { text, style }) }
  }

  runs
}

const ordinary_colors: List<Color> = [:black, :red, :green, :yellow, :blue, :magenta, :cyan, :white]

// How this color shows where the bright ones look like the ordinary ones.
fn in_eight_colors(color: Color) -> Color {
  :numbered(number) = color else return color
  expect number < 16
  ordinary_colors[number % 8]
}

// The terminal's own colors are taken to be black and white, either way round.
fn is_visible(style: Style) -> Bool {
  match (in_eight_colors(style.color), in_eight_colors(style.background)) {
    (:usual, :black | :white) | (:black | :white, :usual) => false
    (:usual, :usual) => true
    (color, background) => color != background
  }
}

test "with few colors, no pattern is drawn in its background's color" {
  (site, patterns) = each((2, "+=~.@"), (7, "+=-.o#@"))
  runs = drawn_on(each("linux", "xterm"), site)
  expect runs.filter(run => not is_visible(run.style)) == []
  for pattern in patterns.chars { expect runs.any(run => run.text.contains("{pattern}")) }
}

test "with few colors, the trail is still yellow, as its note says" {
  runs = drawn_on("linux", 1, ["321f"])
  expect runs.any(run => run.text == "1" and in_eight_colors(run.style.background) is :yellow)
}

test "with 256 colors, the rock is in color" {
  gravel = Style { color: :numbered(22), background: :numbered(108) }
  expect drawn_on("xterm-256color", 7).has(Run { text: "ooo", style: gravel })
}

const board_keys = "123456789x<> fmcbnp"

test "with few colors, all that's drawn is visible, at any site and after any keys" (
  site: SiteNumber,
  choices: [u8; 8],
) {
  set_time_limit(120s)
  keys = board_keys.char_list()
  typed: List<Text> = choices.map(choice => "{keys[choice % keys.size]}")

  // These last keys draw the scars, the trail, the crosses and a clue, whatever came before.
  runs = drawn_on(
    sim.one_of(["linux", "screen", "xterm"]),
    site,
    typed + ["g{site}\rr{answer_to(site)}f", "xm", "c"],
  )
  expect runs.filter(run => not is_visible(run.style)) == []
}
