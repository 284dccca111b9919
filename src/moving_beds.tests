// Marking a bed and moving it, as the player sees that.
import server/scenarios { write_file }
import ./app { App }
import ./testing/golden { day_2_save }
import ./testing/machine { Window, home_save, install, on_machine }
import ./testing/screens { basil_gave_up, day_1, day_2, rows_on }
import ./testing/times { at, run_to }

test "a move is saved and a mark isn't, and going back undoes the move" with scenarios {
  var app = App.new()
  run_to(edit app, at(2, 6))
  on_machine(() => {
    if each(true, false) { install(app) } else { write_file(home_save, day_2_save) }
    var window = Window.new()
    morning = window.screen()
    moved = window.press("llkkmhhjjm")
    expect moved.contains("A tomato bed")
    _ = window.press("m")
    expect window.leave(:quit) == 0

    window = Window.new()
    expect window.screen() == moved
    expect window.press("d\ry") == morning and morning.contains("126 coins")
    expect window.press("llkk").contains("A tomato bed")
    expect rows_on(window.press("d")) == [day_2, day_1]
  })
}

test "a garden that's left in the minute that a robot gave up reopens with that news"
    with scenarios {
  on_machine(() => {
    var window = Window.new()
    window.pause_at(at(1, 6, 1))
    screen = window.press("hhhhjjm{"l".repeat(14)}kkkkkm")
    expect screen.contains(basil_gave_up)
    expect window.leave(:quit) == 0

    window = Window.new()
    expect window.screen() == screen
  })
}
