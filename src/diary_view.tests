// These drive the diary through the whole view, as a player would.
import ./app { App }
import ./testing/dials { acorn, timid }
import ./testing/player { Player }
import ./testing/screens { day_1, day_2, day_3, day_9, dialog_lines, rows_on }
import ./testing/times { at, run_to }

fn selected_day(screen: Str) -> Int? {
  line = try dialog_lines(screen).first_where(each_line => each_line.starts_with("▸"))
  line.trim_prefix("▸, ").cut(',').0.to_int()
}

// The five minutes at normal speed put each 06:00 in the middle of a beat.
fn player_at_noon_on_day_3() -> Player {
  var player = Player.new()
  _ = player.watch(5)
  _ = player.press("ff")
  run_to(edit player.app, at(3, 12))
  player
}

test "the diary lists the mornings, and the robots as they were on the selected one" {
  var player = player_at_noon_on_day_3()
  _ = player.set_dials(timid, [acorn])
  screen = player.press("d")
  expect rows_on(screen) == [day_3, day_2, day_1]
  robots = ["Acorn, 97%, 5%, 60%, 70%", "Basil, 98%, 30%, 90%, 100%", "Clover, 99%, 15%, 20%, 90%"]
  for robot in robots { expect dialog_lines(screen).has(robot) }
  expect dialog_lines(player.press("jj")).has("Acorn, 100%, 5%, 60%, 70%")
}

test "the selection starts at the newest morning, and stops at the ends" {
  (up, down) = each(("k", "j"), ("\x1b[A", "\x1b[B"))
  var player = player_at_noon_on_day_3()
  for (keys, day) in [("d", 3), (up, 3), (down, 2), (down, 1), (down, 1), (up, 2), ("dd", 3)] {
    expect selected_day(player.press(keys)) == day
  }
}

test "the diary holds the clock and the keys, until d or Esc closes it" {
  var player = Player.new()
  _ = player.press("d2jC")
  expect rows_on(player.watch(5)) == [day_1]
  _ = player.press(each("d", "\x1b"))
  expect player.app == App.new()
}

test "a diary of seven mornings is whole at 80 by 24" {
  var player = Player.new()
  run_to(edit player.app, at(9, 6))
  screen = player.press("d")
  rows = rows_on(screen)
  expect rows.size == 7 and rows[0] == day_9 and rows[6] == day_3
  for words in [periods, headings, robot_headings, "esc close"] { expect screen.contains(words) }
  expect dialog_lines(screen).any(line => line.starts_with("Clover")) and not screen.contains("…")
}

// Returns a player whose robots have been too timid for any bed since 06:00 on day 2.
fn player_with_ruined_garden() -> Player {
  var player = Player.new()
  run_to(edit player.app, at(2, 6))
  _ = player.set_dials(timid)
  run_to(edit player.app, at(4, 7))
  player
}

test "the diary shows the days on which a garden was ruined" {
  var player = player_with_ruined_garden()
  expect rows_on(player.press("d"))
    == ["4, 10, 6, 128, 0, 0, 0, 18%", "3, 10, 6, 128, 2, 9, 0, 18%", day_2, day_1]
}

fn charges(app: App) -> List<Int> {
  app.greenhouse.crew.robots.map(robot => robot.battery.percent())
}

test "going back to the newest morning restores it, paused" {
  var player = player_at_noon_on_day_3()
  screen = player.press("d\ry")
  expect screen.starts_with("Day 3 06:00  warm day  PAUSED") and screen.contains("214 coins")
  expect charges(player.app) == [42, 95, 81]
  expect rows_on(player.press("d")) == [day_3, day_2, day_1]
}

test "Enter asks first, and n or Esc returns to the diary with nothing changed" {
  var player = player_with_ruined_garden()
  diary = player.press("djj")
  before = player.app
  for answer in ["n", "\x1b"] {
    question = player.press("\r")
    expect question.contains("Go back to the morning of day 2?")
    expect question.contains("Everything since then will be lost.")
    expect player.press(answer) == diary and player.app == before
  }
}

test "a ruined garden can be taken back, and then grows as if it had been left alone" {
  var player = player_with_ruined_garden(), untouched = Player.new()
  run_to(edit untouched.app, at(2, 6))

  // The screen has the dials, the strip and the news.
  screen = player.press("djj\ry")
  expect screen == untouched.press(" ")
  expect screen.contains("126 coins") and not screen.contains("too far")
  expect charges(player.app) == [35, 99, 23]
  expect player.app.greenhouse.journal.news.all(item => item.minute < at(2, 6))
  expect rows_on(player.press("d")) == [day_2, day_1]

  _ = player.press("d ")
  run_to(edit player.app, at(3, 7))
  expect rows_on(player.press("d")) == [day_3, day_2, day_1]
}

test "going back keeps the best 24 hours and the rank" {
  var player = Player.new()
  _ = player.press("2l2")
  run_to(edit player.app, at(3, 6))
  expect player.screen().contains("best 132") and player.screen().contains("Kitchen garden")
  expect rows_on(player.press("d"))[0] == "3, 12, 0, 232, 114, 0, 0, 78%"

  screen = player.press("jj\ry")
  expect screen.contains("Kitchen garden  30 coins")
  expect screen.contains("Last 24 h: 0 coins, 0 crops lost · best 132")
  expect player.app.greenhouse.garden.beds.size == 10
}

test "going back keeps the cursor, the selected robot and the speed, and clears a refusal" {
  var player = Player.new()
  expect player.press("jl\tfx").contains("no bed here")
  before = player.app
  expect not player.press("d\ry").contains("no bed here")
  expect player.app == App { ..before, is_paused: true, refusal: none, due_save: before.to_save() }
}
