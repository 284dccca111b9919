// Gardens that earlier versions of the game saved.
import server/scenarios { write_file }
import ./app { App }
import ./save { decode }
import ./testing/dials { reckless, set_dials }
import ./testing/golden { day_2_save, stranded_save }
import ./testing/machine { Window, home_save, on_machine }
import ./testing/player { Player }
import ./testing/screens { day_1, day_2, rows_on }
import ./testing/times { at, run_to }

with scenarios

test "a garden that an earlier version saved still opens, with its diary" {
  on_machine(() => {
    write_file(home_save, day_2_save)
    var window = Window.new()
    expect window.screen().starts_with("Day 2 06:00") and window.screen().contains("126 coins")
    expect rows_on(window.press("d")) == [day_2, day_1]
    expect window.press("j\ry").starts_with("Day 1 06:00")
  })
}

test "a garden that an earlier version saved still has its news, and so do its mornings" {
  on_machine(() => {
    write_file(home_save, stranded_save)
    var window = Window.new()
    screen = window.screen()
    expect screen.contains("Day 2 03:58  Basil ran flat and is stranded.")
    expect screen.contains("Day 2 04:13  Acorn towed Basil home.")
    expect rows_on(window.press("d")).size == 2 and window.press("\ry") == screen
    expect window.leave(:quit) == 0

    window = Window.new()
    expect window.screen() == screen
  })
}

test "a stranding that an earlier version saved is red in the news" {
  var player = Player.new()
  player.app = App.reopen("home", decode(stranded_save))
  expect player.is_red("Day 2 03:58  Basil ran flat and is stranded.")
}

test "the robots, beds and coins do just what they did in an earlier version" {
  var app = App.new()
  set_dials(edit app.greenhouse, reckless)
  run_to(edit app, at(2, 6))
  earlier = decode(stranded_save).greenhouse
  expect app.greenhouse.crew == earlier.crew and app.greenhouse.garden == earlier.garden
}
