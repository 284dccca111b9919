// What the screen says of tiles and beds that are too far. reach.tests has the rule itself.
import ./floor { Spot }
import ./reach
import ./testing/dials { Dials, acorn, basil, clover, everyone, timid }
import ./testing/fixtures { tile, worn_out_greenhouse }
import ./testing/player { Player, count_beds_out_of_range }
import ./testing/screens { warned_of }

// ## The line about a tile

test "every empty tile's line gives its distance, its crops and whether it's too far" {
  (timid_robots, farthest) = each((0, 26), (2, 26), (3, 1))
  var player = Player.new()
  _ = player.set_dials(timid, everyone.first_items(timid_robots))
  for column in 0..floor.columns {
    for row in 0..floor.rows {
      spot = Spot { column, row }
      if spot == floor.socket or player.app.greenhouse.garden.beds.has(spot) { continue }

      line = player.point_at(spot).trim_end()
      minutes = spot.distance(floor.socket)
      crops = ["lettuce (free)", "tomato (15)", "melon (40)"].first_items(1 + column / 8)
      expect line.starts_with("{minutes} min from") and line.ends_with(crops.join(", "))
      expect line.contains("too far") == (minutes > farthest)
    }
  }
}

test "a bed's line says whether it's too far" {
  var player = Player.new()
  _ = player.press(" ")
  _ = player.set_dials(timid)
  _ = player.set_dials(Dials { preferred_charge: 60 }, [clover])
  expect player.point_at(Spot { column: 9, row: 1 }).trim_end()
    == "A tomato bed, worth 6 a harvest: 90% grown, muddy, too far"
  expect player.point_at(Spot { column: 5, row: 1 }).trim_end()
    == "A lettuce bed, worth 2 a harvest: 30% grown"
}

test "the ramp is never too far" {
  var player = Player.new()
  player.app.greenhouse = worn_out_greenhouse()
  _ = player.set_dials(timid)
  expect player.is_told_too_far(1) and not player.is_told_too_far(0)

  _ = player.press_at(tile(3, 1), "m")
  refused = player.press_at(floor.socket, "m")
  expect refused.contains("The robots need this ramp") and not refused.contains("also too far")
}

// ## The warning

test "the warning comes once the last robot is too timid for the beds" {
  var player = Player.new()
  expect warned_of(player.press(" ")) is none
  expect warned_of(player.set_dials(timid, [acorn, basil])) is none
  expect player.set_dials(timid, [clover]).contains(" 10 beds are too far")
  expect not player.is_told_too_far(1) and player.is_told_too_far(2)
}

test "the warning counts down as one robot's preferred charge is raised" {
  var player = Player.new()
  _ = player.set_dials(timid)
  _ = player.press(" \t\t")
  expect warned_of(player.press("P")) == 10
  expect warned_of(player.press("P")) == 4
  expect warned_of(player.press("P")) is none
}

test "a bed can be laid too far away, and is warned of until it's dug up" {
  var player = Player.new()
  _ = player.press(" ")
  _ = player.set_dials(timid)
  _ = player.set_dials(Dials { preferred_charge: 65 }, [clover])
  expect not player.is_told_too_far(12) and player.is_told_too_far(13)
  laid = player.press("1")
  expect laid.contains("A lettuce bed") and laid.contains(" 1 bed is too far")
  expect warned_of(player.press("x")) is none
}

test "a new battery ends the warning before it has been charged" {
  var player = Player.new()
  player.app.greenhouse = worn_out_greenhouse()
  expect warned_of(player.press(" ")) == 4
  expect not player.is_told_too_far(10) and player.is_told_too_far(11)
  expect warned_of(player.press("b")) is none
  expect player.app.greenhouse.crew.robots[0].battery.is_deeply_drained()
}

test "the warning comes in the minute that a battery gets too old for the farthest beds" {
  // Clover has just 900 joules more than it needs for them.
  var player = Player.new()
  _ = player.set_dials(timid)
  _ = player.set_dials(Dials { preferred_charge: 65 }, [clover])
  while count_beds_out_of_range(player.app.greenhouse) == 0 {
    expect reach.beds_too_far(player.app.greenhouse.crew.robots, player.app.greenhouse.garden) == 0
    player.app.beat()
  }

  expect warned_of(player.screen()) == 2
}

test "the warning fits when every tile has a bed that's too far" {
  var player = Player.new()
  player.app.greenhouse = worn_out_greenhouse()
  for column in 0..floor.columns {
    for row in 0..floor.rows { _ = player.press_at(Spot { column, row }, "1") }
  }

  expect warned_of(player.set_dials(timid)) == 167
  player.expect_right_warning()
}
