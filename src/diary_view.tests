// These drive the diary through the whole view, as a player would.
import ./app { App, at, run_to }
import ./view { Player, make_timid }

// Returns the lines of the open dialog, with commas between their words.
fn dialog_lines(screen: Str) -> List<Text> {
  screen.lines().filter_map(line => (try line.split_text("│").get(1)).words().list().join(", "))
}

// Returns the diary's rows of mornings.
pub fn rows_on(screen: Str) -> List<Text> {
  dialog_lines(screen.replace("▸", " ")).filter(line => line.get(0) is some(c) and c.is_digit())
}

fn selected_day(screen: Str) -> Int? {
  line = try dialog_lines(screen).first_where(each_line => each_line.starts_with("▸"))
  line.trim_prefix("▸, ").cut(',').0.to_int()
}

// The rows of a garden that's given no orders.
pub const day_1 = "1, 10, 0, 30, 0, 0, 0, 0%"
pub const day_2 = "2, 10, 0, 126, 96, 0, 0, 77%"
pub const day_3 = "3, 10, 0, 214, 88, 0, 0, 77%"
pub const day_9 = "9, 10, 0, 760, 88, 0, 1, 75%"

// The five minutes at normal speed put each 06:00 in the middle of a beat.
fn player_at_noon_on_day_3() -> Player {
  var player = Player.new()
  _ = player.watch(5)
  _ = player.press("ff")
  run_to(edit player.app, at(3, 12))
  player
}

test "the diary lists the mornings, and the robots as they were on the selected one" {
  var player = player_at_noon_on_day_3()
  screen = player.press("{make_timid}d")
  expect rows_on(screen) == [day_3, day_2, day_1]
  robots = ["Acorn, 97%, 5%, 60%, 70%", "Basil, 98%, 30%, 90%, 100%", "Clover, 99%, 15%, 20%, 90%"]
  for robot in robots { expect dialog_lines(screen).has(robot) }
  expect dialog_lines(player.press("jj")).has("Acorn, 100%, 5%, 60%, 70%")
}

test "the selection starts at the newest morning, and stops at the ends" {
  (up, down) = each(("k", "j"), ("\x1b[A", "\x1b[B"))
  var player = player_at_noon_on_day_3()
  for (keys, day) in [("d", 3), (up, 3), (down, 2), (down, 1), (down, 1), (up, 2), ("dd", 3)] {
    expect selected_day(player.press(keys)) == day
  }
}

test "the diary holds the clock and the keys, until d or Esc closes it" {
  var player = Player.new()
  _ = player.press("d2jC")
  expect rows_on(player.watch(5)) == [day_1]
  _ = player.press(each("d", "\x1b"))
  expect player.app == App.new()
}

test "a diary of seven mornings is whole at 80 by 24" {
  var player = Player.new()
  run_to(edit player.app, at(9, 6))
  screen = player.press("d")
  rows = rows_on(screen)
  expect rows.size == 7 and rows[0] == day_9 and rows[6] == day_3
  for words in [periods, headings, robot_headings, "esc close"] { expect screen.contains(words) }
  expect dialog_lines(screen).any(line => line.starts_with("Clover")) and not screen.contains("…")
}

// Returns a player whose robots have been too timid for any bed since 06:00 on day 2.
fn player_with_ruined_garden() -> Player {
  var player = Player.new()
  run_to(edit player.app, at(2, 6))
  _ = player.press(make_timid.repeat(3))
  run_to(edit player.app, at(4, 7))
  player
}

test "the diary shows the days on which a garden was ruined" {
  var player = player_with_ruined_garden()
  expect rows_on(player.press("d"))
    == ["4, 10, 6, 128, 0, 0, 0, 18%", "3, 10, 6, 128, 2, 9, 0, 18%", day_2, day_1]
}
