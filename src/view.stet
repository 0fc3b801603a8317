// What the screen shows, and what each key does.
import colors { ColorSupport }
import extra/term_ui as ui
import extra/tui { Frame, Key, Run, Style }
import ./app { App, Command, Question }
import ./atlas { is_in_field, museum_size }
import ./dig { Dig }
import ./help
import ./paint { bold, muted, success }
import ./scene { Scene }
import ./slice { cliff_height, cliff_width }

const min_columns = 80
const min_rows = 24

// With this many rows, there's room for a blank one between the parts of the screen.
const roomy_rows = 30

const frame_time = 55ms
const cliff_gap = 2
const board_width = 2 * cliff_width + cliff_gap
const help_width = 72
const question_width = 44
const offers_per_row = 3

const bindings: List<(Key, Command)> = [
  (:left, :dig(:step_back)),
  (:right, :dig(:step_forward)),
  (:home, :dig(:go_to_start)),
  (:end, :dig(:go_to_end)),
  (:backspace, :dig(:remove)),
  (:delete, :dig(:remove)),
  (:char('x'), :dig(:remove)),
  (:char('<'), :dig(:move_earlier)),
  (:char(','), :dig(:move_earlier)),
  (:char('>'), :dig(:move_later)),
  (:char('.'), :dig(:move_later)),
  (:char('r'), :dig(:clear)),
  (:char(' '), :toggle_replay),
  (:char('f'), :toggle_lens(:trail)),
  (:char('m'), :toggle_lens(:mismatches)),
  (:char('c'), :next_clue),
  (:char('b'), :toggle_peek),
  (:escape, :put_away),
  (:char('?'), :toggle_help),
  (:char('n'), :next_cliff),
  (:char('p'), :previous_cliff),
  (:char('g'), :ask_for_site),
]

fn board_fits(columns: Size, rows: Size) -> Bool { columns >= min_columns and rows >= min_rows }

// This runs again after every key or timer, so the state changes only inside handlers.
pub fn show(edit app: App, palette: ColorSupport) {
  // No command is obeyed unless the player can see the board.
  claim before App.obey(_, _) { last board_fits returned true }

  if ui.is_pressed(:char('q')) { ui.quit() }
  if app.is_moving() and ui.every("frame", frame_time) { app.advance_frame() }
  ui.with_size((columns, rows) => {
    if not board_fits(columns, rows) {
      ui.text("Please make the window at least {min_columns} by {min_rows}, or press q to quit.")
    } else {
      handle_keys(edit app)
      gap = if rows < roomy_rows { 0 } else { 1 }
      ui.row(() => {
        ui.spacer()
        ui.column(width: :fixed(board_width), gap: gap, () => board(app, palette))
        ui.spacer()
      })

      if app.shows_help { help_dialog(edit app) }
      if app.question is some(question) { question_dialog(edit app, question) }
    }
  })
}

fn help_dialog(edit app: App) {
  ui.dialog("help", "How to play", width: :fixed(help_width), gap: 1, () => help.page())
  ui.intercept_keys(event => {
    // Ctrl-C and Ctrl-Z still do what they usually do.
    is_plain_key = event is :key(_, :plain)
    if is_plain_key { app.obey(:toggle_help) }
    is_plain_key
  })
}

fn question_dialog(edit app: App, question: Question) {
  ui.dialog(
    "question",
    "Sites",
    width: :fixed(question_width),
    gap: 1,
    () => help.question_page(question),
  )
  ui.intercept_keys(event => {
    :key(key, :plain) = event else return false
    match key {
      :char('q') => ui.quit()
      :char(char) if char.is_digit() => app.obey(:reply(:digit(char)))
      :backspace => app.obey(:reply(:erase))
      :enter => app.obey(:reply(:go))
      :escape => app.obey(:reply(:cancel))
      else => {}
    }

    true
  })
}

fn handle_keys(edit app: App) {
  for choice, digit in "123456789".char_list() {
    if ui.is_pressed(:char(digit)) { app.obey(:dig(:add(choice))) }
  }

  for (key, command) in bindings {
    if ui.is_pressed(key) { app.obey(command) }
  }
}

fn board(app: App, palette: ColorSupport) {
  shown = Scene.new(app)
  legend = Run {
    text: if app.is_peeking { "one event ago (b)" } else { "@ is the fossil" },
    style: muted,
  }

  heading(app)
  ui.row(gap: cliff_gap, () => {
    cliff_panel(
      "Your cliff",
      shown.score(),
      (edit frame) => shown.draw(edit frame, :yours, palette),
    )
    cliff_panel(
      "The real cliff",
      legend,
      (edit frame) => shown.draw(edit frame, :reference, palette),
    )
  })

  timeline(app.dig())
  offers(app.dig(), palette)
  ui.styled_text(shown.fossil_report(), wraps: false)
  ui.column(height: :fixed(2), () => ui.styled_text(shown.message(app)))
  help.key_line()
}

fn heading(app: App) {
  ui.row(gap: 2, () => {
    ui.label("How the Fossil Got There", style: muted)
    if is_in_field(app.current) {
      ui.label(app.dig().puzzle.name, style: bold)
      if app.is_solved(app.current) { ui.label("✓", style: success) }
      ui.spacer()
      ui.label("{app.field_sites_solved()} solved", style: muted)
    } else {
      ui.label("{app.current}. {app.dig().puzzle.name}", style: bold)
      ui.spacer()
      ui.styled_text(museum_marks(app), wraps: false)
    }
  })
}

// Each cliff's number, or a tick once it's solved.
fn museum_marks(app: App) -> List<Run> {
  claim result.size == museum_size
  claim every at, mark in result {
    (mark.text == " ✓ ") == (app.sites.get(at + 1) is some(site) and site.is_solved)
  }

  var marks = List<Run>()
  for number in 1..museum_size + 1 {
    is_solved = app.is_solved(number)
    style = Style { ..(if is_solved { success } else { muted }), reverse: number == app.current }
    marks.push(Run { text: if is_solved { " ✓ " } else { " {number} " }, style })
  }

  marks
}

fn cliff_panel(title: Str, note: Run, draw: fn(edit Frame)) {
  ui.column(width: :fixed(cliff_width), () => {
    ui.row(() => {
      ui.label(title, style: bold)
      ui.spacer()
      ui.label(note.text, style: note.style)
    })

    ui.canvas(height: :fixed(cliff_height), draw: draw)
  })
}

// The present is in brackets, and the events still to come are dim.
fn timeline(dig: Dig) {
  titles: List<Text> =
    ["granite"] + dig.order.map(choice => dig.puzzle.offered[choice].short_title())
  var runs = List<Run>()
  for time, title in titles {
    if time > 0 { runs.push(Run { text: "›", style: muted }) }
    runs.push(
      if time == dig.now {
        Run { text: "[{title}]", style: Style { bold: true, reverse: true } }
      } else {
        Run { text: " {title} ", style: Style { dim: time > dig.now } }
      }
    )
  }

  ui.styled_text(runs, wraps: false)
}

fn offers(dig: Dig, palette: ColorSupport) {
  choices = List.filled_by(dig.puzzle.offered.size, choice => Size(choice))
  ui.column(() => {
    for row in choices.chunks(offers_per_row) {
      ui.row(() => for choice in row { offer(dig, choice, palette) })
    }
  })
}

// An event that's in the history already is dim, and has a tick.
fn offer(dig: Dig, choice: Size, palette: ColorSupport) {
  event = dig.puzzle.offered[choice]
  is_used = dig.order.has(choice)
  key = Run { text: "{choice + 1}{if is_used { "✓" } else { " " }}", style: bold }
  title = Run { text: " {event.title()}", style: Style { dim: is_used } }
  runs = [key] + paint.icon(event, palette) + [title]
  ui.styled_text(runs, wraps: false, width: :fixed(board_width / offers_per_row))
}
