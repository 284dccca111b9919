import ./testing/fixtures { robot_with, tiles_out }

// Watering this takes 24 minutes and 25,600 joules, there and back.
const watering = Job.chore(:water, tiles_out(10))

fn accepts(take robot: Robot, turn_start: Int) -> Bool {
  robot.offer(watering, Turn { start: turn_start, length: 10 }, 0)
}

test "an estimate adds up the way there, the work and the way back" {
  expect robot_with(50).trip(watering) == Trip { minutes: 24, energy: 25_600 }
  expect robot_with(50).trip(Job.tow(1, watering.spot)) == Trip { minutes: 22, energy: 31_600 }
}

test "a chore is refused if the charge covers the work but not the trip back" {
  expect accepts(robot_with(18), 24) and not accepts(robot_with(17), 24)
}

test "a chore is refused if the wait after it is a minute too long" {
  expect accepts(robot_with(20), 46) and not accepts(robot_with(20), 47)
}

test "a chore is refused if it would make the robot late for its turn" {
  expect accepts(robot_with(100), 24) and not accepts(robot_with(100), 23)
}

test "a cautious robot refuses what a bold one accepts" {
  expect accepts(robot_with(30, caution: 10), 24) and not accepts(robot_with(30, caution: 15), 24)
}

test "in fair conditions an estimate is exact" (spot: Spot, chore: Chore, is_tow: Bool) {
  job = if is_tow { Job.tow(1, spot) } else { Job.chore(chore, spot) }
  var robot = robot_with(100), finished = 0
  trip = robot.trip(job)
  expect robot.offer(job, Turn { start: trip.minutes, length: 1 }, 0)
  for _ in 0..trip.minutes {
    expect not robot.is_docked()
    if robot.act(Conditions {}) is not none { finished += 1 }
  }

  expect finished == 1 and robot.is_docked()
  expect robot.battery.charge == battery.new_capacity - trip.energy
}

test "in fair conditions a wait costs just what the robot expects" (minutes: u8) {
  var robot = robot_with(100)
  expected = robot.forecast(robot.trip(none), minutes, 0)
  for _ in 0..minutes { _ = robot.act(Conditions {}) }
  expect robot.battery.charge == expected
}

test "mud or cold strands a robot that kept no reserve" {
  conditions = each(Conditions { is_muddy: true }, Conditions { is_cold: true })
  var robot = robot_with(18)
  expect robot.offer(watering, Turn { start: 24, length: 10 }, 0)
  for _ in 0..24 { _ = robot.act(conditions) }
  expect robot.state is :stranded(_) and not accepts(robot, 100)

  robot.carry_to(socket)
  expect robot.is_docked()
}

test "an old battery spends more on the same drive" {
  var robot = Robot { ..robot_with(0), battery: Battery.new(100, 90_000), spot: watering.spot }
  _ = robot.act(Conditions {})
  expect robot.battery.charge == 90_000 - 1_200
}
