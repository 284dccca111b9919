import ./floor { Spot }
import ./temperament { Dial }
import ./testing/dials { dial_key, timid }
import ./testing/fixtures { worn_out_greenhouse }
import ./testing/player { Player }
import ./testing/times { at }

// ## The top line

test "the night begins at 21:00" {
  var player = Player.new()
  expect player.skip_to(at(1, 20, 59)).starts_with("Day 1 20:59  warm day")
  expect player.skip_to(at(1, 21, 0)).starts_with("Day 1 21:00  cold night")
}

test "f goes round the three speeds" {
  var player = Player.new()
  for speed in [4, 16, 1] {
    expect player.press("f").lines()[0].contains("speed ×{speed} ")
  }
}

// ## Fitting it all in 80 by 24

test "on a timid crew's second afternoon, the screen tells all that has gone wrong" {
  var player = Player.new()
  _ = player.set_dials(timid)
  _ = player.press("lkk")
  for _ in 0..33 * 60 { player.app.beat() }
  screen = player.screen()
  expect screen.starts_with("Day 2 15:00")
  lines = [
    "A tomato bed, worth 6 a harvest: 0% grown, dried out, choked by weeds, too far",
    "10 beds are too far: try less caution, more preferred charge or a new battery.",
    "Day 1 18:10  A lettuce rotted before anyone picked it.",
    "tab robot  c/C caution  g/G generosity  p/P preferred charge  b battery (90)",
    "arrows go  1-3 lay  x dig  m move  space pause  f speed  d diary  ? help  q quit",
  ]
  for line in lines { expect screen.contains(line) }
}

test "a mark, a refusal on a tile that's too far and both warnings all fit at 80 by 24" {
  var player = Player.new()
  player.app.save_failure = "the disk is full"
  _ = player.set_dials(timid)
  _ = player.press("lkkm")
  (keys, refusal) = each(
    ("hhm", "A tomato needs more sun. Try farther from the wall. This tile is also too far."),
    ("lm", "There's a bed here already. Press x to dig it up. This tile is also too far."),
    ("jjhhhhhhhhm", "A tomato needs more sun. Try farther from the wall."),
  )
  screen = player.press(keys)
  expect screen.lines()[1 + floor_view.height].trim_end() == refusal
  expect screen.contains(wording.save_warning) and screen.contains(" Socket ")
  player.expect_right_mark()
  player.expect_right_warning()
}

// Unlike an `Order`, each of these is one key at most, so the screen can be checked in the middle
// of a move.
type Keystroke =
  | lay(Spot)
  | dig_up
  | mark_or_move(Spot?)
  | escape
  | next_robot
  | turn(Dial, is_up: Bool)
  | buy_battery
  | pause
  | wait

fn Player.strike(edit self, keystroke: Keystroke) {
  match keystroke {
    :lay(spot) => _ = @press_at(spot, "1")
    :dig_up => _ = @press("x")
    :mark_or_move(spot) => _ = @press_at(spot else @app.cursor, "m")
    :escape => _ = @press("\x1b")
    :next_robot => _ = @press("\t")
    :turn(dial, is_up) => _ = @press(dial_key(dial, is_up))
    :buy_battery => _ = @press("b")
    :pause => _ = @press(" ")
    :wait => _ = @watch(4)
  }
}

test "however it's played, the warning is right after each step, and nothing is cut off" (
  is_worn_out: Bool,
  is_timid: Bool,
  keystrokes: List<Keystroke>,
) {
  set_time_limit(120s)
  var player = Player.new()
  if is_worn_out { player.app.greenhouse = worn_out_greenhouse() }
  if is_timid { _ = player.set_dials(timid) }
  _ = player.press("ff")
  for keystroke in keystrokes {
    player.strike(keystroke)
    player.expect_right_warning()
    player.expect_right_mark()
  }
}
