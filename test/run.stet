// Types into the built program, PROGRAM, on a terminal of its own, and checks what it draws.
//
// It lays a bed on every tile, which is the largest garden there can be, and runs it at top speed.
// Then it puts beds out of reach, and tries to dig one up while the terminal is too small.
import exec
import net
import settings
import tasks
import extra/tui

// Plays the program's output on `screen`, which is a terminal emulator, until that shows `text`.
fn wait_for(terminal: net.Conn, edit screen: tui.Pane, text: Str) {
  // The game never stops drawing, so a limit on each read isn't enough.
  deadline = Clock.monotonic() + 60s
  while not screen.frame(0).text().contains(text) {
    if Clock.monotonic() > deadline {
      panic("it didn't show {text} in time: {screen.frame(0).text()}")
    }

    output = tasks.limit_waits(10s, () => terminal.next()) catch _ { none }
    _ = screen.push(output else panic("it didn't show {text}, but {screen.frame(0).text()}"))
  }
}

fn resize(terminal: net.Conn, columns: Int, rows: Int) {
  if Exec.resize(terminal, rows, columns) is not :done { panic("it can't be resized") }
}

fn main() {
  program = settings.program("PROGRAM") else panic("PROGRAM isn't set")
  options = exec.Start {
    input: :terminal,
    output: :terminal,
    rows: 24,
    columns: 80,
    input_permit: exec.any_input(),
  }

  // To pass arguments, write "{program} ARG" in place of `program`.
  :started(child) = exec.start(program, options) else panic("it didn't start")
  terminal = Exec.stream(child, :input) else panic("it has no terminal")
  var screen = tui.Pane.new(80, 24, 0)
  wait_for(terminal, edit screen, "30 coins")
  terminal.add("2".bytes)
  wait_for(terminal, edit screen, "A tomato bed")

  to_corner = "hk".repeat(8)
  fill_row = "1l".repeat(24) + "h".repeat(23) + "j"
  terminal.add("{to_corner}{fill_row.repeat(7)}ff".bytes)
  wait_for(terminal, edit screen, "withered")
  wait_for(terminal, edit screen, "Day 2")
  if screen.frame(0).text().contains(" ·  · ") { panic("the garden isn't full") }

  // Each robot gets 40% caution and 50% preferred charge.
  terminal.add("CCCCCCCCpppppppppp\t".repeat(3).bytes)
  wait_for(terminal, edit screen, "beds are too far")

  // The dialog shows that the keys before it have been read.
  resize(terminal, 60, 20)
  wait_for(terminal, edit screen, "needs 80 columns")
  terminal.add("xq".bytes)
  wait_for(terminal, edit screen, "Leave the greenhouse?")
  resize(terminal, 80, 24)
  wait_for(terminal, edit screen, "A lettuce bed")

  terminal.add("y".bytes)

  // Read to the end, since it can't end while the terminal's buffer is full.
  while tasks.limit_waits(10s, () => terminal.next()) is not none {}
  if not exec.wait_for_end(child) is :exited(0) { panic("it didn't end cleanly") }
}
