// A simulated machine, on which the real main can run again and again. Its tests need the line
// `with scenarios`.
import extra/tui
import server/scenarios { HostProcess, main_host, start_command, wait, write_file }
import ../app { App }
import ../main
import ../save
import ../wording
import ./times { run_to }

pub const gardens = "/home/ann/.local/state/three-robots"
pub const home_save = "{gardens}/home.garden"

pub fn on_machine(scene: fn()) {
  scenarios.run(main.main, autostart: false, settings: ["HOME=/home/ann"], scene)
}

// Saves a game that was played outside the scene, which is much quicker.
pub fn install(app: App) {
  write_file("{gardens}/{app.name}.garden", save.encode(app.to_save()))
}

pub fn files() -> List<Text> { main_host().edit_disk(disk => disk.files.keys()).sorted() }

// A running game, and a terminal emulator that has been given the first `seen` bytes of its output.
pub data Window { game: HostProcess, pane: tui.Pane, seen: Size = 0 }

pub fn Window.new(arguments: Str = "") -> Window {
  game = start_command(arguments, has_terminal: true)
  var window = Window { game, pane: tui.Pane.new(80, 24, 0) }
  _ = window.wait_for("q quit")
  window
}

// Opens the garden at home, having run it untouched to this minute.
pub fn Window.open_at(minute: Int) -> Window {
  var app = App.new()
  run_to(edit app, minute)
  install(app)
  Window.new()
}

pub fn Window.screen(edit self) -> Text {
  output = @game.terminal_output()
  _ = @pane.push(output.bytes[@seen..])
  @seen = output.size
  @pane.frame(0).text()
}

pub fn Window.wait_for(edit self, words: Str) -> Text {
  for _ in 0..600 {
    if @screen().contains(words) { break }
    wait(100ms)
  }

  expect @screen().contains(words)
  @screen()
}

pub fn Window.press(edit self, keys: Str) -> Text {
  @game.type_text(keys)
  wait(100ms)
  @screen()
}

// Plays at normal speed, and pauses at this minute.
pub fn Window.pause_at(edit self, minute: Int) {
  if @screen().contains("PAUSED") { _ = @press(" ") }
  while not @screen().starts_with(wording.day_and_time(minute)) { wait(100ms) }
  expect @press(" ").starts_with("{wording.day_and_time(minute)}  warm day  PAUSED")
}

pub type Exit = quit | ctrl_c | sigterm | hang_up | end_of_input | sigkill

// Returns the exit code.
pub fn Window.leave(self, exit: Exit) -> Int {
  match exit {
    :quit => @game.type_text("qy")
    :ctrl_c => @game.type_text("\x03")
    :sigterm => @game.signal(:term)
    :hang_up => @game.signal(:hup)
    :end_of_input => @game.close_input()
    :sigkill => @game.signal(:kill)
  }

  @game.wait_for_exit(10s) else panic("it didn't exit")
}
