import ./testing/fixtures { robot_with, schedule_of }

const tired = robot_with(5)
const kind = robot_with(50, generosity: 100)

// The trade would put the giver's turn off from minute 10 to minute 40.
fn agree(asker: Robot, giver: Robot, now: Int = 0) -> Bool {
  negotiate(schedule_of([(10, 20), (30, 30)]), [giver, asker, kind], 1, 0, now) is not none
}

test "generosity is how many minutes a robot will put its turn off" {
  expect agree(tired, robot_with(50, generosity: 30))
  expect not agree(tired, robot_with(50, generosity: 29))
}

test "the most generous robot refuses a wait that would eat into its reserve" {
  expect agree(tired, robot_with(26, caution: 20, generosity: 100))
  expect not agree(tired, robot_with(25, caution: 20, generosity: 100))
}

test "a robot only gives way to one that's clearly emptier" {
  expect agree(robot_with(45), kind) and not agree(robot_with(46), kind)
}

test "a robot doesn't ask for a turn that it can't reach, or that has begun" {
  expect agree(robot_with(9, column: 10), kind) and not agree(robot_with(9, column: 11), kind)
  expect agree(tired, kind, now: 10) and not agree(tired, kind, now: 11)
}

test "a robot doesn't swap a long turn for a scrap of one" {
  expect negotiate(schedule_of([(10, 2), (12, 9), (21, 30)]), [kind, kind, tired], 2, 0, 0) is none
}

test "a robot will trade down to half of its turn, and no further" {
  (length, is_agreed) = each((15, true), (14, false))
  booked = schedule_of([(10, length), (10, 9), (50, 30)])
  expect (negotiate(booked, [kind, kind, tired], 2, 0, 0) is not none) == is_agreed
}
