// When the game saves, what reopens, and what the player is told if a save fails.
import server/scenarios { set_disk_fault, wait }
import ./app { App }
import ./main
import ./testing/dials { keys_to_set, timid }
import ./testing/machine { Exit, Window, files, gardens, home_save, install, on_machine }
import ./testing/screens { day_1, day_2, day_3, day_9, rows_on }
import ./testing/times { at, run_to }
import ./wording { save_warning }

with scenarios

// ## When it saves

fn Window.kill_and_reopen(edit self) -> Text {
  _ = @leave(:sigkill)
  self = Window.new()
  @screen()
}

test "a new garden is saved as it starts" {
  on_machine(() => {
    var window = Window.new()
    expect window.press("2").contains("15 coins")
    screen = window.kill_and_reopen()
    expect screen.starts_with("Day 1 06:00  warm day  PAUSED") and screen.contains("30 coins")
  })
}

test "a game that's killed reopens at 06:00 exactly, at any speed" {
  on_machine(() => {
    var window = Window.open_at(at(2, 5, 55))
    _ = window.press(each(" ", "f ", "ff "))
    _ = window.wait_for("Day 2 06:11")
    _ = window.press(" dj\r")
    window.game.resize(79, 24)
    _ = window.wait_for("needs 80 columns")
    _ = window.press("y")

    screen = window.kill_and_reopen()
    expect screen.starts_with("Day 2 06:00  warm day  PAUSED") and screen.contains("126 coins")
    expect rows_on(window.press("d")) == [day_2, day_1]
  })
}

test "going back is saved at once, with the best 24 hours that it kept" {
  var app = App.new()
  app.lay(:tomato)
  app.move_cursor(1, 0)
  app.lay(:tomato)
  run_to(edit app, at(3, 6))
  on_machine(() => {
    install(app)
    var window = Window.new()
    screen = window.press("djj\ry")
    expect screen.contains("Kitchen garden  30 coins") and screen.contains("best 132")
    expect window.kill_and_reopen() == screen
    expect rows_on(window.press("d")) == [day_1]
  })
}

const saving_exits = [Exit.quit, :ctrl_c, :sigterm, :hang_up, :end_of_input]

test "a garden is saved however it's left, on a terminal of any size" {
  on_machine(() => {
    var window = Window.new()
    _ = window.wait_for("06:03")
    before = window.press("2l\tCf ")
    window.game.resize(each(80, 60), 24)
    _ = window.leave(each(saving_exits))
    wait(1h)

    var reopened = Window.new("home")
    wait(1s)
    expect reopened.screen() == before
    expect files() == [home_save, "{gardens}/home.lock"]
  })
}

test "a garden that's left in the middle of a rescue carries on with it, and has its diary" {
  set_time_limit(120s)
  var app = App.new("plot2")
  run_to(edit app, at(9, 1, 57))
  on_machine(() => {
    install(app)
    var window = Window.new("plot2")
    before = window.press("jl\t\t")
    for words in ["Day 9 01:57", "PAUSED", "▸Clover"] { expect before.contains(words) }
    expect before.lines().any(line => line.starts_with(" Basil") and line.contains("Acorn"))
    for exit in saving_exits {
      _ = window.leave(exit)
      window = Window.new("plot2")
      expect window.screen() == before
    }

    _ = window.press(" ")
    _ = window.wait_for("Day 9 01:59  Basil towed Acorn home.")
    _ = window.press("ff")
    _ = window.wait_for("warm day")
    rows = rows_on(window.press("d"))
    expect rows.map(row => row.first_bytes(1)).join("") == "9876543" and rows[0] == day_9
    expect rows_on(window.press("jjjjjj\ryd")) == [day_3]

    var other = Window.new()
    expect other.screen().starts_with("Day 1 06:00  warm day  speed ×1")
  })
}

// ## When a save fails

// Returns a timid crew's garden on day 3, whose disk has been full since just after 06:00 on day 2.
fn window_with_full_disk() -> Window {
  var window = Window.open_at(at(2, 5, 59))
  _ = window.press(" ")
  _ = window.wait_for("Day 2 06:01")
  set_disk_fault(:full)
  expect not window.press(keys_to_set(App.new(), timid) + "ff").contains(save_warning)
  expect window.wait_for(save_warning).starts_with("Day 3 06:")
  window
}

test "if saving fails, it warns, play goes on, leaving says so, and the old save stays" {
  set_time_limit(120s)
  on_machine(() => {
    var window = window_with_full_disk()
    screen = window.wait_for("Day 3 07:")
    for words in [save_warning, wording.too_far_warning(10), "b battery (90)", "q quit"] {
      expect screen.contains(words)
    }

    expect screen.contains(" Socket ") and not screen.contains("…")
    question = window.press("q")
    expect question.contains("│ The last save failed.") and question.contains("The garden home")

    (keys, exit_code) = each(("y", 1), ("\x03", 130))
    window.game.type_text(keys)
    expect window.game.wait_for_exit(10s) == exit_code
    expect window.game.stderr().starts_with("robots: the garden home wasn't saved: ")

    window = Window.new()
    expect window.screen().starts_with("Day 2 06:00") and window.screen().contains(save_warning)
  })
}

test "the warning about saving goes with the next save that works" {
  set_time_limit(120s)
  on_machine(() => {
    var window = window_with_full_disk()
    set_disk_fault(:ok)
    expect window.wait_for("Day 4 05:").contains(save_warning)
    expect not window.wait_for("Day 4 06:").contains(save_warning)
    expect window.leave(:quit) == 0 and window.game.stderr() == ""
  })
}

test "with nowhere to save, it plays with a warning, and y exits with 1" {
  scenarios.run(main.main, autostart: false, files: [("/a_file", "")], () => {
    var window = Window.new(each("", "HOME=/a_file"))
    expect window.screen().contains(save_warning)
    _ = window.wait_for("06:05")
    expect window.leave(:quit) == 1
    expect window.game.stderr().starts_with("robots: the garden home wasn't saved: ")
    expect files() == ["/a_file"]
  })
}
