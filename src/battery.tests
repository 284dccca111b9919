// Runs a new battery between two levels until it has done the work of 20 full charges.
fn health_after_cycling(low: Percent, high: Percent) -> Int {
  var battery = Battery.new(high)
  for _ in 0..20 * new_capacity / 1_000 {
    battery = battery.drained(1_000)
    if battery.percent() <= low {
      while battery.percent() < high { battery = battery.charged() }
    }
  }

  battery.health()
}

test "the last fifth takes over three times as long as the first" {
  expect Battery.new(0).minutes_to(20) == 7
  expect Battery.new(80).minutes_to(100) == 24
}

test "a battery that's full enough needs no time" { expect Battery.new(80).minutes_to(60) == 0 }

test "a full battery takes no more" { expect Battery.new(100).charged() == Battery.new(100) }

test "a battery gives what it has, and is then flat" {
  expect Battery.new(1).drained(9_000).is_flat()
}

test "the same work ages a battery faster in deep cycles" {
  expect health_after_cycling(25, 75) == 96
  expect health_after_cycling(2, 52) < 85
}

test "health is rounded up, so a battery is as good as new until it has lost a whole point" {
  one_point_down = new_capacity * 99 / 100
  expect Battery.new(50, one_point_down + 1).health() == 100
  expect Battery.new(50, one_point_down).health() == 99
}

test "health is poor from 60% down, and a battery is worth replacing from 59%" {
  batteries = [61, 60, 59].map(health => Battery.new(50, new_capacity * health / 100))
  expect batteries.map(battery => battery.has_poor_health()) == [false, true, true]
  expect batteries.map(battery => battery.is_worth_replacing()) == [false, false, true]
}

test "a battery that lies flat wears out, but never to nothing" {
  var battery = Battery.new(0)
  for _ in 0..10_000 { battery = battery.drained(0) }
  expect battery.health() == 30
}
