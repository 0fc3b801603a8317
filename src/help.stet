// The line of keys at the bottom of the screen, the page of help, and the question that g asks.
import extra/term_ui as ui
import extra/tui { Run, Style }
import ./app { Question }
import ./paint { bold, muted }

const main_keys: List<(Text, Text)> = [
  ("1-9", "add"),
  ("x", "remove"),
  ("←→", "time"),
  ("f", "fossil"),
  ("m", "mismatch"),
  ("c", "clue"),
  ("g", "go"),
  ("?", "help"),
  ("q", "quit"),
]

const all_keys: List<(Text, Text)> = [
  ("1-9", "Make that event happen next, or move it to the present"),
  ("x", "Remove the [present] event. So do Backspace and Delete"),
  ("< >", "Move the [present] event earlier or later"),
  ("r", "Clear the whole history"),
  ("← →", "Step through time. Home and End go all the way"),
  ("Space", "Replay your history from the start"),
  ("f", "Mark the fossil's trail"),
  ("m", "Pick out the cells that don't match"),
  ("c", "Show the next clue to what cuts what. Esc puts it away"),
  ("b", "Peek at the real cliff one event ago. b or Esc ends it"),
  ("n p", "Go to the next or the previous cliff"),
  ("g", "Go to a museum cliff or a field site, by its number"),
]

const question_keys: List<(Text, Text)> = [("Enter", "go"), ("Esc", "cancel")]

const numbering = """
  1-8        the museum's cliffs
  1000-1999  easy field sites
  2000-2999  medium field sites
  3000-3999  hard field sites
  """

const key_width = 7

pub fn key_line() { line_of(main_keys) }

fn line_of(keys: [(Text, Text)]) {
  var runs = List<Run>()
  for (key, action) in keys {
    if runs.size > 0 { runs.push(Run { text: "  " }) }
    runs.push(Run { text: key, style: bold })
    runs.push(Run { text: " {action}", style: muted })
  }

  ui.styled_text(runs, wraps: false)
}

pub fn page() {
  ui.text(
    "Put events in order until your cliff matches the real one, cell for cell. Any history that does so wins."
  )
  ui.text(
    "Sediment fills the low ground first, and only ever lands on top. A fault or a dike cuts only the rock that's already there. A thrust pushes old rock up over young, and leaves a slanting scar."
  )
  ui.column(() => for (key, action) in all_keys { key_row(key, action) })
  ui.label("Press any key to go back.", style: muted)
}

fn key_row(key: Str, action: Str) {
  ui.row(() => {
    ui.label(key, style: bold, width: :fixed(key_width))
    ui.label(action)
  })
}

pub fn question_page(question: Question) {
  ui.column(() => {
    prompt = Run { text: "Go to (1-8, or 1000-3999): " }
    cursor = Run { text: " ", style: Style { reverse: true } }
    ui.styled_text([prompt, Run { text: question.digits, style: bold }, cursor], wraps: false)
    ui.label(if question.is_refused { "There's no such site." } else { "" }, style: bold)
    ui.text(numbering)
  })

  line_of(question_keys)
}
