// fossil [--site N | --answer N]
//
// Runs the game on the terminal until the player quits, or prints a site's true history.
import cli
import io
import screen_io { ScreenIo }
import terminal
import extra/term_ui as ui
import ./app { App }
import ./atlas { SiteNumber, parse_number, puzzle_at }
import ./puzzle { Puzzle }
import ./view

// How the Fossil Got There: put geological events in order, until your cliff matches the real one.
data Options {
  site: Text?,    // start at site N: 1-8 are the museum's, and 1000-3999 are field sites
  answer: Text?,  // print the true history of site N, and exit
} where site is none or answer is none, "--site and --answer can't be given together"

Options is cli.Cli { site as "--site N", answer as "--answer N" }

// How long the program has to finish after a signal such as SIGTERM.
const time_to_stop = 5s

// Takes over the terminal, runs the view until it ends, and then puts the terminal back.
fn run_on_screen(edit app: App) -> ui.Ending {
  (ending, received) = terminal.full_screen(time_to_stop, screen => with ScreenIo = screen.io() {
    palette = ScreenIo.palette()
    ui.run(edit app, (edit draft, edit provider) => with ui.View = edit provider {
      view.show(edit draft, palette)
    })
  })

  // If a signal stopped the program, it exits by that signal once main has returned.
  if received is some(signal) { Signals.exit_with_signal(signal) }
  ending
}

fn play(start: SiteNumber) -> u8 {
  var app = App.new(start)
  ending = run_on_screen(edit app) catch e {
    return io.report(1, "fossil: can't use the terminal: {e}")
  }

  match ending {
    :quit => 0
    :interrupted => 130  // as a shell reports Ctrl-C
  }
}

fn print_answer(puzzle: Puzzle) {
  Console.print(puzzle.true_order.map(choice => "{choice + 1}").join(""))
  for choice in puzzle.true_order {
    Console.print("{choice + 1} {puzzle.offered[choice].title()}")
  }
}

fn main() -> u8 {
  options = cli.read<Options>("fossil", reject_repeats: true) catch e { return cli.report(e) }
  typed = options.site else options.answer else return play(1)
  number = parse_number(typed)
    else return io.report(2, "fossil: there's no such site. Give 1-8, or 1000-3999")
  if options.answer is none { return play(number) }
  print_answer(puzzle_at(number))
  0
}
