import ./testing/fixtures { robot_with, schedule_of, tiles_out }

test "a robot books for when it will run low, and a cautious one books sooner and shorter" {
  expect next_turn(Schedule.new(), 0, robot_with(80), 0) == Turn { start: 80, length: 31 }
  expect next_turn(Schedule.new(), 0, robot_with(80, caution: 30), 0)
    == Turn { start: 50, length: 21 }
}

test "a tired robot moves its turn up to when it can get home" {
  expect sooner_turn(schedule_of([(90, 30)]), 0, robot_with(20, column: 7), 0)?.start == 7
}

test "a tired robot keeps a short turn sooner than go to the back of the queue" {
  expect sooner_turn(schedule_of([(10, 5), (0, 10), (15, 40)]), 0, robot_with(5), 0) is none
}

test "a robot settles for a gap that's half the length it wants, and no less" {
  robot = robot_with(0)
  half = robot.battery.minutes_to(80).ceil_div(2)
  expect next_turn(schedule_of([(half, 30)]), 1, robot, 0) == Turn { start: 0, length: half }
  expect next_turn(schedule_of([(half - 1, 30)]), 1, robot, 0).start == half + 29
}

test "an idle robot lets its charge sag further than one with work waiting" {
  expect wants_charge(robot_with(70), true) and not wants_charge(robot_with(70), false)
  expect wants_charge(robot_with(60), false) and not wants_charge(robot_with(80), true)
}

test "a robot puts its turn off for a chore, but only gives up its place for a tow" {
  chore = Job.chore(:water, tiles_out(10))
  expect turn_after(schedule_of([(10, 30)]), 0, robot_with(80), chore, 0)?.start == 24

  crowded = schedule_of([(10, 30), (40, 30)])
  expect turn_after(crowded, 0, robot_with(80), chore, 0) is none
  expect turn_after(crowded, 0, robot_with(80), Job.tow(2, tiles_out(10)), 0)?.start == 70
}
