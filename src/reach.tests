import ./battery { Capacity, Percent }
import ./temperament { Temperament }
import ./testing/fixtures { garden_with, tiles_out }

const timid = Temperament { caution: 40, generosity: 0, preferred_charge: 50 }

fn timid_robot(capacity: Capacity) -> Robot { Robot.new(timid, Battery.new(50, capacity)) }

test "a tile isn't too far if weeding it takes exactly what the robots can spare" {
  expect not is_too_far([timid_robot(146_000); 3], tiles_out(1))
  expect is_too_far([timid_robot(145_990); 3], tiles_out(1))
}

test "one robot that can tend a tile is enough, and a bold one can tend them all" (spot: Spot) {
  for id in 0..robot_count {
    var robots = [timid_robot(battery.worn_out_capacity); 3]
    expect is_too_far(robots, spot)
    robots[id] = Robot.new(Temperament { ..timid, caution: 0 }, Battery.new(0))
    expect not is_too_far(robots, spot)
  }
}

test "a robot's reach goes by its dials and capacity, and not its place, job or charge" (
  robot: Robot,
) {
  (capacity, dials) = (robot.battery.capacity, robot.temperament)
  joules = capacity * dials.preferred_charge / 100 - capacity * dials.caution / 100
  for minutes in 0..floor.columns {
    // Weeding is the hardest chore.
    expect can_tend(robot, tiles_out(minutes)) == (12_600 + 2_000 * minutes <= joules)
  }
}

test "only the beds that are too far are counted" {
  robots = [timid_robot(battery.new_capacity); 3]
  expect beds_too_far(robots, garden_with([])) == 0
  expect beds_too_far(robots, garden_with([1])) == 0
  expect beds_too_far(robots, garden_with([23, 1, 2])) == 2
}
