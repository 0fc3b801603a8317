// What the screen shows, and what each key does.
import extra/term_ui as ui
import extra/tui { Frame, Key, Run, Style }
import ./app { App, Command }
import ./dig { Dig }
import ./paint { bold, muted, success }
import ./scene { Scene }
import ./slice { cliff_height, cliff_width }

const min_columns = 80
const min_rows = 24

// With this many rows, there's room for a blank one between the parts of the screen.
const roomy_rows = 30

const frame_time = 55ms
const cliff_gap = 2
const board_width = 2 * cliff_width + cliff_gap
const offers_per_row = 3

const bindings: List<(Key, Command)> = [
  (:left, :dig(:step_back)),
  (:right, :dig(:step_forward)),
  (:home, :dig(:go_to_start)),
  (:end, :dig(:go_to_end)),
  (:backspace, :dig(:remove)),
  (:delete, :dig(:remove)),
  (:char('x'), :dig(:remove)),
  (:char('<'), :dig(:move_earlier)),
  (:char(','), :dig(:move_earlier)),
  (:char('>'), :dig(:move_later)),
  (:char('.'), :dig(:move_later)),
  (:char('r'), :dig(:clear)),
  (:char(' '), :toggle_replay),
  (:char('f'), :toggle_lens(:trail)),
  (:char('m'), :toggle_lens(:mismatches)),
  (:char('c'), :next_clue),
  (:escape, :toggle_lens(:plain)),
  (:char('n'), :next_cliff),
  (:char('p'), :previous_cliff),
]

// This runs again after every key or timer, so the state changes only inside handlers.
pub fn show(edit app: App) {
  handle_keys(edit app)
  if app.is_moving() and ui.every("frame", frame_time) { app.tick() }
  ui.with_size((columns, rows) => {
    if columns < min_columns or rows < min_rows {
      ui.text("Please make the window at least {min_columns} by {min_rows}, or press q to quit.")
    } else {
      ui.row(() => {
        ui.spacer()
        ui.column(
          width: :fixed(board_width),
          gap: if rows < roomy_rows { 0 } else { 1 },
          () => board(app),
        )
        ui.spacer()
      })
    }
  })
}

fn handle_keys(edit app: App) {
  for choice, digit in "123456789".char_list() {
    if ui.is_pressed(:char(digit)) { app.obey(:dig(:add(choice))) }
  }

  for (key, command) in bindings {
    if ui.is_pressed(key) { app.obey(command) }
  }

  if ui.is_pressed(:char('q')) { ui.quit() }
}

fn board(app: App) {
  shown = Scene.new(app)
  legend = Run { text: "@ is the fossil", style: muted }
  heading(app)
  ui.row(gap: cliff_gap, () => {
    cliff_panel("Your cliff", shown.score(), (edit frame) => shown.draw(edit frame, :yours))
    cliff_panel("The real cliff", legend, (edit frame) => shown.draw(edit frame, :real))
  })

  timeline(app.dig())
  offers(app.dig())
  ui.styled_text(shown.fossil_report(), wraps: false)
  ui.column(height: :fixed(2), () => ui.styled_text(shown.message(app)))
  key_line()
}

fn heading(app: App) {
  ui.row(gap: 2, () => {
    ui.label("How the Fossil Got There", style: muted)
    ui.label("{app.current + 1}. {app.dig().puzzle.name}", style: bold)
    ui.spacer()
    var marks = List<Run>()
    for at, site in app.sites {
      style = Style { ..(if site.is_solved { success } else { muted }), reverse: at == app.current }
      marks.push(Run { text: if site.is_solved { " ✓ " } else { " {at + 1} " }, style })
    }

    ui.styled_text(marks, wraps: false)
  })
}

fn cliff_panel(title: Str, note: Run, draw: fn(edit Frame)) {
  ui.column(width: :fixed(cliff_width), () => {
    ui.row(() => {
      ui.label(title, style: bold)
      ui.spacer()
      ui.label(note.text, style: note.style)
    })

    ui.canvas(height: :fixed(cliff_height), draw: draw)
  })
}

// The present is in brackets, and the events still to come are dim.
fn timeline(dig: Dig) {
  titles: List<Text> =
    ["granite"] + dig.order.map(choice => dig.puzzle.offered[choice].short_title())
  var runs = List<Run>()
  for time, title in titles {
    if time > 0 { runs.push(Run { text: "›", style: muted }) }
    runs.push(
      if time == dig.now {
        Run { text: "[{title}]", style: Style { bold: true, reverse: true } }
      } else {
        Run { text: " {title} ", style: Style { dim: time > dig.now } }
      }
    )
  }

  ui.styled_text(runs, wraps: false)
}

// An event that's in the history already is dim, and has a tick.
fn offers(dig: Dig) {
  offered = dig.puzzle.offered
  ui.column(
    () => for first in 0..offered.size by offers_per_row {
      ui.row(
        () => for choice in first..min(first + offers_per_row, offered.size) {
          is_used = dig.order.has(choice)
          key = Run { text: "{choice + 1}{if is_used { "✓" } else { " " }}", style: bold }
          title = Run { text: " {offered[choice].title()}", style: Style { dim: is_used } }
          ui.styled_text(
            [key] + paint.icon(offered[choice]) + [title],
            wraps: false,
            width: :fixed(board_width / offers_per_row),
          )
        }
      )
    }
  )
}

const key_hints: List<(Text, Text)> = [
  ("1-9", "add"),
  ("x", "remove"),
  ("←→", "time"),
  ("<>", "move"),
  ("f", "fossil"),
  ("m", "match"),
  ("c", "clue"),
  ("n", "next"),
  ("q", "quit"),
]

fn key_line() {
  runs = key_hints.flat_map(((key, action)) => [
    Run { text: key, style: bold },
    Run { text: " {action}  ", style: muted },
  ])
  ui.styled_text(runs, wraps: false)
}
