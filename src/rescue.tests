import ./battery
import ./robot { Conditions }
import ./testing/fixtures { robot_with, tiles_out }

const tow = Job.tow(0, tiles_out(22))

// The least share of a new battery that covers that tow.
const tow_percent = (robot_with(100).trip(tow).energy * 100).ceil_div(battery.new_capacity)

fn is_willing(helper: Robot) -> Bool {
  var friend = robot_with(0, column: 23)
  _ = friend.act(Conditions {})
  tows_for([friend, helper, robot_with(80)], helper) == [tow]
}

test "generosity is the percentage of its battery that a robot will spend on a tow" {
  expect is_willing(robot_with(10, generosity: tow_percent))
  expect not is_willing(robot_with(100, generosity: tow_percent - 1))
}

test "a tow has to fit between a robot's reserve and its preferred charge" {
  expect is_willing(robot_with(100, caution: 80 - tow_percent, generosity: 100))
  expect not is_willing(robot_with(100, caution: 81 - tow_percent, generosity: 100))
}
