// Types into the built program, PROGRAM, on a terminal of its own, and checks what it draws.
import exec
import net
import settings
import tasks
import extra/tui

// Plays the program's output on `screen`, which is a terminal emulator, until that shows `text`.
fn wait_for(terminal: net.Conn, edit screen: tui.Pane, text: Str) {
  // The exhibit never stops drawing, so a limit on each read wouldn't be enough.
  deadline = Clock.monotonic() + 60s
  while not screen.frame(0).text().contains(text) {
    if Clock.monotonic() > deadline { panic("it didn't show {text} in time") }
    output = tasks.limit_waits(10s, () => terminal.next()) catch _ { none }
    _ = screen.push(output else panic("it didn't show {text}, but {screen.frame(0).text()}"))
  }
}

fn main() {
  program = settings.program("PROGRAM") else panic("PROGRAM isn't set")
  options = exec.Start {
    input: :terminal,
    output: :terminal,
    rows: 24,
    columns: 80,
    input_permit: exec.any_input(),
  }

  :started(child) = exec.start(program, options) else panic("it didn't start")
  terminal = Exec.stream(child, :input) else panic("it has no terminal")
  var screen = tui.Pane.new(80, 24, 0)
  wait_for(terminal, edit screen, "The Restless District Map")
  wait_for(terminal, edit screen, "split again along a new border")

  // This is the most work that the exhibit can be asked for, at 20 maps a beat.
  terminal.add("cn++".bytes)
  wait_for(terminal, edit screen, "Compact, Old Town whole")
  wait_for(terminal, edit screen, "in a sample of 1,")
  terminal.add("e".bytes)
  wait_for(terminal, edit screen, "Fewest for")
  terminal.add("d".bytes)
  wait_for(terminal, edit screen, "The districts of this map")
  terminal.add("3".bytes)
  wait_for(terminal, edit screen, "picked for result and short border")
  terminal.add("3 ".bytes)
  wait_for(terminal, edit screen, "Paused")

  // A paste with no end, which is longer than any one read, is over after two quiet seconds.
  terminal.add("\x1b[200~{"cnsq".repeat(25_000)}".bytes)
  _ = tasks.sleep(5s)
  terminal.add("mv".bytes)
  wait_for(terminal, edit screen, "This is the starting map, Yours.")
  terminal.add("vd ".bytes)
  wait_for(terminal, edit screen, "in a sample of 1,")
  terminal.add("q".bytes)

  // Read to the end, since it can't end while the terminal's buffer is full.
  while tasks.limit_waits(10s, () => terminal.next()) is not none {}
  if not exec.wait_for_end(child) is :exited(0) { panic("it didn't end cleanly") }
}
