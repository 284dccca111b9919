// A player at the view, with no terminal and no files.
import extra/term_ui as ui
import extra/tui { Frame }
import ../app { App }
import ../floor { Column, Spot }
import ../floor_view
import ../greenhouse { Greenhouse }
import ../save
import ../schedule { RobotId }
import ../view
import ./dials { Dials, everyone, keys_to_set }
import ./fixtures { tiles_out }
import ./screens { warned_of }
import ./times { run_to }

const beat = 200ms

pub data Player { app: App, session: ui.Session }

pub fn Player.new() -> Player {
  var player = Player { app: App.new(), session: ui.Session.new((80, 24)) }
  _ = player.screen()
  player
}

fn Player.frame(edit self) -> Frame {
  @session.render((edit provider) => with ui.View = edit provider { view.show(edit @app) })
}

pub fn Player.screen(edit self) -> Text { @frame().text() }

// Whether these words are red, where they first come on the screen.
pub fn Player.is_red(edit self, words: Str) -> Bool {
  runs = @frame().runs().flat_map(row => row)
  run = runs.first_where(each_run => each_run.text.contains(words))
    else panic("{words} isn't shown")
  run.style.color is :red
}

// Returns the screen after these keys.
pub fn Player.press(edit self, keys: Str) -> Text {
  @session.send_keys(keys)
  @screen()
}

// Returns the screen after pressing these keys with the cursor at this tile.
pub fn Player.press_at(edit self, spot: Spot, keys: Str) -> Text {
  @app.cursor = spot
  @press(keys)
}

// Returns the screen once the terminal has this many columns and rows.
pub fn Player.resize(edit self, size: (Int, Int)) -> Text {
  @session.resize(size)
  @screen()
}

// Returns the screen after this many beats.
pub fn Player.watch(edit self, beats: Size) -> Text {
  for _ in 0..beats {
    @session.advance(beat)
    _ = @screen()
  }

  @screen()
}

// Plays on to this minute without drawing, and returns the screen.
pub fn Player.skip_to(edit self, minute: Int) -> Text {
  run_to(edit @app, minute)
  @screen()
}

// Goes through a save's bytes, as leaving and reopening do.
pub fn Player.reopen(edit self) {
  @app = App.reopen(@app.name, save.decode(save.encode(@app.to_save())))
}

// Returns the screen after the keys that set these dials.
pub fn Player.set_dials(edit self, dials: Dials, robots: [RobotId] = everyone) -> Text {
  @press(keys_to_set(@app, dials, robots))
}

// Moves the cursor, and returns the line about the tile that's under it.
pub fn Player.point_at(edit self, spot: Spot) -> Text {
  @app.cursor = spot
  @screen().lines()[1 + floor_view.height]
}

pub fn Player.is_told_too_far(edit self, minutes: Column) -> Bool {
  @point_at(tiles_out(minutes)).contains("too far")
}

// Returns the three cells that show this tile.
pub fn Player.tile_at(edit self, spot: Spot) -> Text {
  cells = @screen().lines()[2 + spot.row].char_list()[7 + 3 * spot.column..]
  "{cells[0]}{cells[1]}{cells[2]}"
}

// This is a model of the rule, so it uses none of the game's own sums.
pub fn count_beds_out_of_range(greenhouse: Greenhouse) -> Int {
  greenhouse.garden.beds.count((spot, _) => {
    driving = 2_000 * (spot.column + (spot.row - 3).abs())
    greenhouse.crew.robots.all(robot => {
      (capacity, dials) = (robot.battery.capacity, robot.temperament)
      joules = capacity * dials.preferred_charge / 100 - capacity * dials.caution / 100
      [5_600, 12_600, 9_600].any(work => driving + work > joules)
    })
  })
}

pub fn Player.expect_right_warning(edit self) {
  screen = @screen()
  beds = count_beds_out_of_range(@app.greenhouse)
  expect warned_of(screen) == if beds > 0 { beds } else { none }
  expect not screen.contains("…") and screen.contains("b battery") and screen.contains("q quit")
}

pub fn Player.expect_right_mark(edit self) {
  screen = @screen()
  spot = @app.marked else {
    expect not screen.contains("»") and screen.contains("2 tomato from here")
    return
  }

  cells = screen.lines()[2 + spot.row].char_list()
  expect cells[7 + 3 * spot.column] == '»' and cells[9 + 3 * spot.column] == '«'
  expect screen.contains("Press m to move") and screen.contains("or Esc to cancel")
  expect @app.greenhouse.garden.beds.has(spot)
}
