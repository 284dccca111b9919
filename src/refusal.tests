// When a refusal comes and goes on the screen.
import ./clock { minutes_per_day }
import ./testing/fixtures { tile }
import ./testing/player { Player }
import ./testing/times { at, run_for }

test "a refusal is explained until the cursor moves" {
  var player = Player.new()
  expect player.press("3").contains("A melon needs more sun")
  expect player.press("l").contains("9 min from the socket. Room for: lettuce (free), tomato (15)")
}

test "a refusal stays while the clock runs and its reason holds" {
  var player = Player.new()
  _ = player.press(each("3", "x", "b", "11", "hhhhhhhh1", "llllllll3", "m", "2mhm"))
  _ = player.watch(5)
  expect player.app.refusal is not none
}

test "a refusal is forgotten once an order is carried out" {
  var player = Player.new()
  run_for(edit player.app.greenhouse, 2 * minutes_per_day)
  (refused, allowed) = each(("x", "1"), ("11", "x"), ("x", "b"))
  _ = player.press(refused)
  expect player.app.refusal is not none
  _ = player.press(allowed)
  expect player.app.refusal is none
}

test "a refusal for want of coins lasts until they've been earned" {
  var player = Player.new()
  expect player.press_at(tile(16, 3), "3").contains("That costs 40 coins.")
  short = player.skip_to(at(1, 8, 25))
  expect short.contains("That costs 40 coins.") and short.contains(" 38 coins")

  enough = player.skip_to(at(1, 8, 26))
  expect enough.contains(" 44 coins")
  expect enough.contains(
    "16 min from the socket. Room for: lettuce (free), tomato (15), melon (40)"
  )
}

test "a worn battery isn't called as good as new" {
  var player = Player.new()
  _ = player.press("bff")
  screen = player.watch(90)
  expect player.app.greenhouse.crew.robots[0].battery.health() < 100
  expect not screen.contains("as good as new")
}

test "with no mark, Esc leaves a refusal on the screen" {
  var player = Player.new()
  refused = player.press("m")
  expect player.press("\x1b") == refused
}

test "a refusal is only shown while the same order would be refused for the same reason" {
  set_time_limit(120s)

  // The cursor is on an empty tile, a bed, the ramp or in full sun. After a day, only Acorn's
  // battery is worn.
  var player = Player.new()
  run_for(edit player.app.greenhouse, each(0, minutes_per_day))
  _ = player.press(each("", "1", "hhhhhhhh", "llllllll"))
  order = each("1", "2", "3", "x", "b", "m")
  _ = player.press(each("", "\t") + order)

  match each("wait", "\t", "\t\t", "j") {
    "wait" => for _ in 0..minutes_per_day { player.app.beat() }
    keys => _ = player.press(keys)
  }

  shown = player.app.refusal
  _ = player.press(order)
  expect shown is none or player.app.refusal == shown
}
