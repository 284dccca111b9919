// Types into the built program, PROGRAM, on a terminal of its own, and checks what it draws.
//
// It lays a bed on every tile, which is the largest garden there can be, and runs it at top speed.
// Then it moves a bed, puts beds out of reach, and tries to dig one up while the terminal is too
// small. Last, it reopens that garden after q, SIGTERM, SIGHUP and SIGKILL.
import exec
import net
import settings
import tasks
import unix
import extra/tui

// Plays the program's output on `screen`, which is a terminal emulator, until that shows `text`.
fn wait_for(terminal: net.Conn, edit screen: tui.Pane, text: Str) {
  // The game never stops drawing, so a limit on each read isn't enough.
  deadline = Clock.monotonic() + 60s
  while not screen.frame(0).text().contains(text) {
    if Clock.monotonic() > deadline {
      panic("it didn't show {text} in time: {screen.frame(0).text()}")
    }

    output = tasks.limit_waits(10s, () => terminal.next()) catch _ { none }
    _ = screen.push(output else panic("it didn't show {text}, but {screen.frame(0).text()}"))
  }
}

fn resize(terminal: net.Conn, columns: Int, rows: Int) {
  if Exec.resize(terminal, rows, columns) is not :done { panic("it can't be resized") }
}

// Starts a game, whose gardens go in the script's own folder.
fn start() -> exec.Child {
  program = settings.program("PROGRAM") else panic("PROGRAM isn't set")
  options = exec.Start {
    input: :terminal,
    output: :terminal,
    error: :terminal,
    rows: 24,
    columns: 80,
    settings: [exec.EnvVar { name: "XDG_STATE_HOME", value: "state" }],
    input_permit: exec.any_input(),
  }

  :started(child) = exec.start(program, options) else panic("it didn't start")
  child
}

// Reads to the end, since it can't end while the terminal's buffer is full.
fn finish(child: exec.Child) -> exec.StopResult {
  terminal = Exec.stream(child, :input) else panic("it has no terminal")
  while tasks.limit_waits(10s, () => terminal.next()) is not none {}
  exec.wait_for_end(child)
}

fn play_largest_garden() {
  child = start()
  terminal = Exec.stream(child, :input) else panic("it has no terminal")
  var screen = tui.Pane.new(80, 24, 0)
  wait_for(terminal, edit screen, "30 coins")
  terminal.add("2".bytes)
  wait_for(terminal, edit screen, "A tomato bed")

  to_corner = "hk".repeat(8)
  fill_row = "1l".repeat(24) + "h".repeat(23) + "j"
  terminal.add("{to_corner}{fill_row.repeat(7)}ff".bytes)
  wait_for(terminal, edit screen, "withered")
  wait_for(terminal, edit screen, "Day 2")
  if screen.frame(0).text().contains(" ·  · ") { panic("the garden isn't full") }

  // A bed has nowhere to go until another is dug up.
  terminal.add("lmhm".bytes)
  wait_for(terminal, edit screen, "There's a bed here already")
  wait_for(terminal, edit screen, "Esc to cancel")
  terminal.add("\x1b".bytes)
  wait_for(terminal, edit screen, "tomato from here")
  terminal.add("xlmhml".bytes)
  wait_for(terminal, edit screen, "4 min from the socket")
  terminal.add("1h".bytes)

  // Each robot gets 40% caution and 50% preferred charge.
  terminal.add("CCCCCCCCpppppppppp\t".repeat(3).bytes)
  wait_for(terminal, edit screen, "beds are too far")

  // The dialog shows that the keys before it have been read.
  resize(terminal, 60, 20)
  wait_for(terminal, edit screen, "needs 80 columns")
  terminal.add("xq".bytes)
  wait_for(terminal, edit screen, "Leave the greenhouse?")
  resize(terminal, 80, 24)
  wait_for(terminal, edit screen, "A lettuce bed")

  terminal.add("y".bytes)
  if finish(child) is not :exited(0) { panic("it didn't end cleanly") }
}

// Opens that garden again, checks which robot was left selected, and selects the next.
fn reopen(selected: Str, next: Str) -> exec.Child {
  child = start()
  terminal = Exec.stream(child, :input) else panic("it has no terminal")
  var screen = tui.Pane.new(80, 24, 0)
  wait_for(terminal, edit screen, "PAUSED")
  wait_for(terminal, edit screen, "beds are too far")
  wait_for(terminal, edit screen, "▸{selected}")
  terminal.add("\t".bytes)
  wait_for(terminal, edit screen, "▸{next}")
  child
}

fn stop(child: exec.Child, signal: unix.SignalKind) {
  if Exec.signal(child, signal, false) is not :done { panic("it can't be signaled") }
  if finish(child) is not :killed(_) { panic("it didn't end by the signal") }
}

fn expect_second_game_refused() {
  child = start()
  terminal = Exec.stream(child, :input) else panic("it has no terminal")
  var screen = tui.Pane.new(80, 24, 0)
  wait_for(terminal, edit screen, "home: it's open in another game")
  if finish(child) is not :exited(1) { panic("the second game wasn't refused") }
}

// Has the game redraw until it has filled the terminal's buffer, and never reads from that again.
fn terminate_while_stalled(child: exec.Child) {
  terminal = Exec.stream(child, :input) else panic("it has no terminal")
  for _ in 0..60 {
    terminal.add("\x0c".bytes)
    _ = tasks.sleep(20ms)
  }

  if Exec.signal(child, :term, false) is not :done { panic("it can't be signaled") }
  _ = exec.wait_for_end(child)
}

fn main() {
  play_largest_garden()

  first = reopen("Acorn", "Basil")
  expect_second_game_refused()
  stop(first, :term)
  stop(reopen("Basil", "Clover"), :hup)
  terminate_while_stalled(reopen("Clover", "Acorn"))

  // A kill saves nothing, so the second time round is like the first.
  for _ in 0..2 { stop(reopen("Acorn", "Basil"), :kill) }
}
