// Types into the built program, PROGRAM, on a terminal of its own, and checks what it draws.
import exec
import net
import settings
import tasks
import extra/tui

// Plays the program's output on `screen`, which is a terminal emulator, until that shows `text`.
fn wait_for(terminal: net.Conn, edit screen: tui.Pane, text: Str) {
  while not screen.frame(0).text().contains(text) {
    output = tasks.limit_waits(10s, () => terminal.next()) catch _ { none }
    _ = screen.push(output else panic("it didn't show {text}, but {screen.frame(0).text()}"))
  }
}

fn resize(terminal: net.Conn, columns: Int, rows: Int) {
  if Exec.resize(terminal, rows, columns) is not :done { panic("the terminal can't be resized") }
}

fn main() {
  program = settings.program("PROGRAM") else panic("PROGRAM isn't set")
  options = exec.Start {
    input: :terminal,
    output: :terminal,
    rows: 24,
    columns: 80,
    input_permit: exec.any_input(),
  }

  :started(child) = exec.start(program, options) else panic("it didn't start")
  terminal = Exec.stream(child, :input) else panic("it has no terminal")
  var screen = tui.Pane.new(80, 24, 0)
  wait_for(terminal, edit screen, "The real cliff")
  terminal.add("321".bytes)
  wait_for(terminal, edit screen, "Solved!")

  // In a small window, r doesn't clear the history. Ctrl-L redraws, which shows that r was read.
  resize(terminal, 70, 20)
  wait_for(terminal, edit screen, "at least 80 by 24")
  screen = tui.Pane.new(80, 24, 0)
  terminal.add("r\x0c".bytes)
  wait_for(terminal, edit screen, "at least 80 by 24")
  resize(terminal, 80, 24)
  wait_for(terminal, edit screen, "Solved!")

  // The last cliff has the longest history.
  terminal.add("p759316284".bytes)
  wait_for(terminal, edit screen, "Solved! SEA SCORPION")
  terminal.add(" ".bytes)
  wait_for(terminal, edit screen, "[lime]")
  wait_for(terminal, edit screen, "[tilt]")

  terminal.add("g2417\r267531".bytes)
  wait_for(terminal, edit screen, "1 solved")
  terminal.add("q".bytes)

  // Read to the end, since it can't end while the terminal's buffer is full.
  while tasks.limit_waits(10s, () => terminal.next()) is not none {}
  if not exec.wait_for_end(child) is :exited(0) { panic("it didn't end cleanly") }
}
