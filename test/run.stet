// Types into the built program, PROGRAM, on a terminal of its own, and checks what it draws.
import exec
import net
import settings
import tasks
import extra/tui

// Plays the program's output on `screen`, which is a terminal emulator, until that shows `text`.
fn wait_for(terminal: net.Conn, edit screen: tui.Pane, text: Str) {
  while not screen.frame(0).text().contains(text) {
    output = tasks.limit_waits(10s, () => terminal.next()) catch _ { none }
    _ = screen.push(output else panic("it didn't show {text}, but {screen.frame(0).text()}"))
  }
}

fn resize(terminal: net.Conn, edit screen: tui.Pane, columns: tui.Dimension, rows: tui.Dimension) {
  screen.resize(columns, rows)
  if Exec.resize(terminal, rows, columns) is not :done { panic("it couldn't be resized") }
}

fn main() {
  program = settings.program("PROGRAM") else panic("PROGRAM isn't set")
  options = exec.Start {
    input: :terminal,
    output: :terminal,
    rows: 24,
    columns: 80,
    input_permit: exec.any_input(),
  }

  :started(child) = exec.start(program, options) else panic("it didn't start")
  terminal = Exec.stream(child, :input) else panic("it has no terminal")
  var screen = tui.Pane.new(80, 24, 0)
  wait_for(terminal, edit screen, "THE BAND ON THE TRAIN")
  terminal.add("\r\x1b[A".bytes)
  wait_for(terminal, edit screen, "08:56  At Saltby")

  // A key that comes right behind a resize, before anything is redrawn, is already too late.
  resize(terminal, edit screen, 70, 20)
  terminal.add("   ".bytes)
  wait_for(terminal, edit screen, "Please enlarge to 80x24. The day is paused.")
  terminal.add("q".bytes)
  wait_for(terminal, edit screen, "Press q again to give up the day.")
  resize(terminal, edit screen, 80, 24)
  wait_for(terminal, edit screen, "08:56  At Saltby")

  // Nobody has been met, so no gig can be booked.
  terminal.add("g\x1b[C\r".bytes)
  wait_for(terminal, edit screen, "since nobody can come")
  terminal.add("g".bytes)

  // Wait out the whole day.
  terminal.add("w".repeat(100).bytes)
  wait_for(terminal, edit screen, "END OF THE LINE")
  terminal.add("q".bytes)

  // Read to the end, since it can't end while the terminal's buffer is full.
  while tasks.limit_waits(10s, () => terminal.next()) is not none {}
  if not exec.wait_for_end(child) is :exited(0) { panic("it didn't end cleanly") }
}
