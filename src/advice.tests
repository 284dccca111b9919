import ./battery { Battery, Capacity }
import ./schedule { RobotId }
import ./temperament { Caution, Temperament }
import ./testing/dials { Dials, acorn, basil, reckless }
import ./testing/fixtures { robot_with, steady, tile, without_beds }
import ./testing/player { Player }
import ./testing/screens { headline_of, news_on }
import ./testing/times { at, run_to }
import ./wording

// Lets one robot run flat, and compares the news with the rule and that robot as it then is.
fn expect_right_advice(id: RobotId, caution: Caution, capacity: Capacity) {
  var robots = [robot_with(80); 3]
  robots[id] = Robot.new(Temperament { ..steady, caution }, Battery.new(0, capacity), tile(9, 3))
  var greenhouse = without_beds(robots)
  greenhouse.tick()

  advice = if greenhouse.crew.robots[id].battery.health() < 60 {
    " A new battery would help."
  } else if caution < 40 {
    " More caution would help."
  } else {
    ""
  }

  expect greenhouse.journal.news.map(headline_of)
    == ["{wording.name(id)} ran flat and is stranded.{advice}"]
}

test "any stranding's advice goes by that robot's health and caution" (
  id: RobotId,
  caution: Caution,
  capacity: Capacity,
) {
  expect_right_advice(id, caution, capacity)
}

test "the advice counts the wear of the minute in which the robot ran flat" {
  // Health is 59% from 88,500 joules down.
  expect_right_advice(0, each(35, 40), each(88_490..88_550))
}

test "a stranding's advice turns to the battery as that wears, and each item stays as it was" {
  set_time_limit(120s)
  var player = Player.new()
  _ = player.resize((80, 45))
  strandings = [
    (at(18, 22, 16), 61, "Day 18 22:16  Acorn ran flat and is stranded. More caution would help."),
    (at(19, 8, 43), 58, "Day 19 08:43  Acorn ran flat and is stranded. A new battery would help."),
  ]
  for (minute, health, item) in strandings {
    run_to(edit player.app, minute + 1)
    expect player.app.greenhouse.crew.robots[0].battery.health() == health
    expect news_on(player.screen()).last() == item
  }

  _ = player.press("b")
  expect player.set_dials(Dials { caution: 40 }, [acorn]).contains("100%     40%")
  player.reopen()
  for (_, _, item) in strandings { expect news_on(player.screen()).has(item) }
}

test "a stranding has no advice if the battery is healthy and there's no more caution to give" {
  var player = Player.new()
  _ = player.set_dials(reckless)
  run_to(edit player.app, at(2, 3, 57))
  (caution, advice) = each((40, ""), (35, " More caution would help."))
  _ = player.set_dials(Dials { caution }, [basil])
  expect news_on(player.watch(2)).last() == "Day 2 03:58  Basil ran flat and is stranded.{advice}"
}
