// Types into the built program, PROGRAM, on a terminal of its own, and checks what it draws.
//
// It lays a bed on every tile, which is the largest garden there can be, and runs it at top speed.
// Then it moves a bed, puts beds out of reach, and tries to dig one up while the terminal is too
// small. Last, it reopens that garden after q, SIGTERM, SIGHUP and SIGKILL.
import exec
import net
import settings
import tasks
import unix
import extra/tui

// A running game, and a terminal emulator that has been given its output so far.
type Window { game: exec.Child, pane: tui.Pane }

// Starts a game, whose gardens go in the script's own folder.
fn Window.new() -> Window {
  program = settings.program("PROGRAM") else panic("PROGRAM isn't set")
  options = exec.Start {
    input: :terminal,
    output: :terminal,
    error: :terminal,
    rows: 24,
    columns: 80,
    settings: [exec.EnvVar { name: "XDG_STATE_HOME", value: "state" }],
    input_permit: exec.any_input(),
  }

  :started(game) = exec.start(program, options) else panic("it didn't start")
  Window { game, pane: tui.Pane.new(80, 24, 0) }
}

fn Window.with_terminal<R: Owned, E>(self, use: fn(net.Conn) -> R fails E) -> R {
  terminal = Exec.stream(@game, :input) else panic("it has no terminal")
  use(terminal)
}

// Returns none once the game has closed the terminal.
fn Window.read(self) -> List<u8>? {
  @with_terminal(terminal => tasks.limit_waits(10s, () => terminal.next()))
}

fn Window.screen(self) -> Text { @pane.frame(0).text() }

fn Window.wait_for(edit self, text: Str) {
  // The game never stops drawing, so a limit on each read isn't enough.
  deadline = Clock.monotonic() + 60s
  while not @screen().contains(text) {
    if Clock.monotonic() > deadline { panic("it didn't show {text} in time: {@screen()}") }

    output = @read() catch _ { none }
    _ = @pane.push(output else panic("it didn't show {text}, but {@screen()}"))
  }
}

fn Window.press(self, keys: Str) { @with_terminal(terminal => terminal.add(keys.bytes)) }

fn Window.resize(self, columns: Int, rows: Int) {
  resized = @with_terminal(terminal => Exec.resize(terminal, rows, columns))
  if resized is not :done { panic("it can't be resized") }
}

fn Window.signal(self, signal: unix.SignalKind) {
  if Exec.signal(@game, signal, false) is not :done { panic("it can't be signaled") }
}

// Reads to the end, since it can't end while the terminal's buffer is full.
fn Window.finish(self) -> exec.StopResult {
  while @read() is not none {}
  exec.wait_for_end(@game)
}

fn play_largest_garden() {
  var window = Window.new()
  window.wait_for("30 coins")
  window.press("2")
  window.wait_for("A tomato bed")

  to_corner = "hk".repeat(8)
  fill_row = "1l".repeat(24) + "h".repeat(23) + "j"
  window.press("{to_corner}{fill_row.repeat(7)}ff")
  window.wait_for("withered")
  window.wait_for("Day 2")
  if window.screen().contains(" ·  · ") { panic("the garden isn't full") }

  // A bed has nowhere to go until another is dug up.
  window.press("lmhm")
  window.wait_for("There's a bed here already")
  window.wait_for("Esc to cancel")
  window.press("\x1b")
  window.wait_for("tomato from here")
  window.press("xlmhml")
  window.wait_for("4 min from the socket")
  window.press("1h")

  (most_caution, least_preferred_charge) = ("C".repeat(8), "p".repeat(10))
  window.press("{most_caution}{least_preferred_charge}\t".repeat(3))
  window.wait_for("beds are too far")

  // The dialog shows that the keys before it have been read.
  window.resize(60, 20)
  window.wait_for("needs 80 columns")
  window.press("xq")
  window.wait_for("Leave the greenhouse?")
  window.resize(80, 24)
  window.wait_for("A lettuce bed")

  window.press("y")
  if window.finish() is not :exited(0) { panic("it didn't end cleanly") }
}

// Opens that garden again, checks which robot was left selected, and selects the next.
fn reopen(selected: Str, next: Str) -> Window {
  var window = Window.new()
  window.wait_for("PAUSED")
  window.wait_for("beds are too far")
  window.wait_for("▸{selected}")
  window.press("\t")
  window.wait_for("▸{next}")
  window
}

fn stop(window: Window, signal: unix.SignalKind) {
  window.signal(signal)
  if window.finish() is not :killed(_) { panic("it didn't end by the signal") }
}

fn expect_second_game_refused() {
  var window = Window.new()
  window.wait_for("home: it's open in another game")
  if window.finish() is not :exited(1) { panic("the second game wasn't refused") }
}

// Has the game redraw until it has filled the terminal's buffer, and never reads from that again.
fn terminate_while_stalled(window: Window) {
  for _ in 0..60 {
    window.press("\x0c")
    _ = tasks.sleep(20ms)
  }

  window.signal(:term)
  _ = exec.wait_for_end(window.game)
}

fn main() {
  play_largest_garden()

  first = reopen("Acorn", "Basil")
  expect_second_game_refused()
  stop(first, :term)
  stop(reopen("Basil", "Clover"), :hup)
  terminate_while_stalled(reopen("Clover", "Acorn"))

  // A kill saves nothing, so the second time round is like the first.
  for _ in 0..2 { stop(reopen("Acorn", "Basil"), :kill) }
}
