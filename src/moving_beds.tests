// Marking a bed and moving it, as the player sees that.
import server/scenarios { write_file }
import ./app { App }
import ./greenhouse { Greenhouse }
import ./testing/dials { Dials }
import ./testing/fixtures { tile }
import ./testing/golden { day_2_save }
import ./testing/machine { Window, home_save, install, on_machine }
import ./testing/player { Player }
import ./testing/screens { day_1, day_2, news_on, rows_on, warned_of }
import ./testing/times { at, run_to }
import ./wording

// ## The mark

test "a marked bed is tended as usual, and the clock and the other keys work as ever" {
  var player = Player.new(), unmarked = Player.new()
  _ = player.watch(3)
  _ = player.press_at(tile(4, 5), "m")
  expect player.watch(8).contains("30 coins")
  harvested = player.watch(1)
  expect harvested.starts_with("Day 1 06:12") and harvested.contains("32 coins")

  _ = unmarked.watch(12)
  unmarked.app.cursor = tile(4, 5)
  for keys in ["1", "lx", "k1", "\tCgp", "b", "f", " ", "d"] {
    _ = player.press(keys)
    _ = unmarked.press(keys)
    expect player.app == App { ..unmarked.app, marked: tile(4, 5) }
  }
}

test "the mark shows without colour, under the cursor and under robots" {
  // Basil and Clover both come to this bed.
  var player = Player.new()
  run_to(edit player.app, at(1, 11, 35))
  _ = player.press_at(tile(5, 1), "m")
  _ = player.press(each("", "l"))
  for _ in 0..20 {
    _ = player.watch(1)
    player.expect_right_mark()
  }
}

test "Esc, m on the bed, digging it up, going back and reopening clear the mark and a refusal" {
  var player = Player.new()
  expect player.press("lkkmb").contains("as good as new")
  match each("\x1b", "m", "x2", "d\ry", "reopen") {
    "reopen" => player.app = App.reopen(player.app.name, player.app.to_save())
    keys => _ = player.press(keys)
  }

  expect player.app.refusal is none
  expect player.press("hjjm").contains("no bed here to move")
}

test "the mark outlasts the Esc that closes a dialog, and keys while the terminal is too small" {
  var player = Player.new()
  _ = player.press("lkkm")
  match each("?", "d", "q", "shrink") {
    "shrink" => {
      player.session.resize((79, 24))
      _ = player.press("m")
    }
    key => _ = player.press(key)
  }

  _ = player.press("\x1b")
  _ = player.resize((80, 24))
  expect player.press("hjjm").contains("A tomato bed, worth 6 a harvest: 90% grown")
}

// ## The move

test "a bed is moved with no coins, and ripens when it would have" {
  var player = Player.new()
  expect player.press("2l2kkm").contains(" 0 coins")
  expect player.press("hjm").contains("A tomato bed, worth 6 a harvest: 90% grown, muddy")
  garden = player.app.greenhouse.garden
  expect not garden.beds.has(tile(9, 1)) and garden.beds.size == 12 and garden.coins == 0
  expect player.app.marked is none

  unripe = player.watch(59)
  expect unripe.starts_with("Day 1 06:59") and unripe.contains("harvest: 99% grown")
  expect player.watch(1).contains("harvest: ripe")
}

test "a move that can't be made is refused with its reason, and the mark stays" {
  var player = Player.new()
  expect player.press("m").contains("There's no bed here to move.")
  expect not player.press_at(tile(9, 1), "m").contains("no bed here")
  refusals = [
    (tile(7, 1), "A tomato needs more sun."),
    (tile(10, 1), "There's a bed here already."),
    (tile(0, 3), "The robots need this ramp"),
  ]
  for (spot, reason) in refusals {
    expect player.press_at(spot, "m").contains(reason)
    expect player.app.greenhouse == Greenhouse.new() and player.app.marked == tile(9, 1)
  }

  expect player.press_at(tile(8, 1), "m").contains("A tomato bed, worth 6 a harvest: 90% grown")
}

test "a bed can be moved too far away, and the screen says so first" {
  var player = Player.new()
  _ = player.set_dials(Dials { caution: 20, preferred_charge: 50 })
  keys = player.screen().lines()[22..].join("\n")
  _ = player.press_at(tile(10, 1), "m")
  expect player.is_told_too_far(17) and player.screen().contains(keys)
  player.expect_right_mark()
  player.expect_right_warning()
  expect player.press("m").contains(" 1 bed is too far")
  expect warned_of(player.press("mhm")) is none
  expect player.app.greenhouse.garden.beds.has(tile(16, 3))
}

// ## The news of robots that give up

const basil_gave_up = "Day 1 06:01  Basil couldn't afford to follow its bed, and gave up."

test "a robot that gives up on a moved bed is in the news at once, until that's gone back on" {
  var player = Player.new()
  _ = player.watch(1)
  _ = player.press(each(" ", ""))
  _ = player.press_at(tile(4, 5), "m")
  expect news_on(player.press_at(tile(18, 0), "m")) == [basil_gave_up]
  expect news_on(player.press("d\ry")).is_empty()
}

test "following a bed and digging one up make no news" {
  var player = Player.new()
  _ = player.watch(1)
  _ = player.press_at(tile(4, 5), "m")
  (keys, doing) = each(("hhm", "off to harvest"), ("x", "heading home"))
  expect news_on(player.press(keys)).is_empty()
  expect wording.doing(player.app.greenhouse, 1) == doing
}

test "if one robot follows a bed and another gives up, just that one is in the news" {
  var player = Player.new()
  run_to(edit player.app, at(1, 11, 44))
  before = player.app.greenhouse.journal.news.size
  _ = player.set_dials(Dials { caution: 40 })
  _ = player.press_at(tile(5, 1), "m")
  expect news_on(player.press_at(tile(23, 6), "m")).last()
    == "Day 1 11:44  Clover couldn't afford to follow its bed, and gave up."
  expect player.app.greenhouse.journal.news.size == before + 1
  expect player.app.greenhouse.crew.robots[1].job()?.spot == tile(23, 6)
}

// ## Saving

test "a move is saved and a mark isn't, and going back undoes the move" with scenarios {
  var app = App.new()
  run_to(edit app, at(2, 6))
  on_machine(() => {
    if each(true, false) { install(app) } else { write_file(home_save, day_2_save) }
    var window = Window.new()
    morning = window.screen()
    moved = window.press("llkkmhhjjm")
    expect moved.contains("A tomato bed")
    _ = window.press("m")
    expect window.leave(:quit) == 0

    window = Window.new()
    expect window.screen() == moved
    expect window.press("d\ry") == morning and morning.contains("126 coins")
    expect window.press("llkk").contains("A tomato bed")
    expect rows_on(window.press("d")) == [day_2, day_1]
  })
}

test "a garden that's left in the minute that a robot gave up reopens with that news"
    with scenarios {
  on_machine(() => {
    var window = Window.new()
    window.pause_at(at(1, 6, 1))
    screen = window.press("hhhhjjm{"l".repeat(14)}kkkkkm")
    expect screen.contains(basil_gave_up)
    expect window.leave(:quit) == 0

    window = Window.new()
    expect window.screen() == screen
  })
}
