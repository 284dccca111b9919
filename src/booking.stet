// When a robot wants its turn at the socket, and for how long.
import ./robot { Job, Robot, has_preferred_charge, is_covered }
import ./schedule { Length, RobotId, Schedule, Turn }

// About what a robot uses in a minute of driving and chores, in joules.
const typical_effort = 1_500

// A robot with nothing to do tops up once it's this many points below its preferred charge.
const top_up_margin = 15

// Returns the minutes that it takes to get from `charge` to the robot's preferred level.
fn length_from(robot: Robot, charge: Int) -> Length {
  arriving = robot.battery.drained(max(robot.battery.charge - charge, 0))
  max(arriving.minutes_to(robot.temperament.preferred_charge), 1)
}

// A robot would rather have half of the minutes that it wants than wait for all of them.
fn soonest_turn(schedule: Schedule, id: RobotId, earliest: Int, wanted: Length) -> Turn {
  schedule.opening(id, earliest, wanted.ceil_div(2), wanted)
}

// Returns how long the robot expects to be able to work. That may be negative.
pub fn minutes_to_reserve(robot: Robot) -> Int {
  (robot.battery.charge - robot.reserve()) / typical_effort
}

// Returns a turn for when the robot expects to have worked its way down to its reserve.
pub fn next_turn(schedule: Schedule, id: RobotId, robot: Robot, now: Int) -> Turn {
  claim schedule.is_free_for(id, result)
  claim if has_preferred_charge(robot) { result.start > now }

  earliest = now + max(minutes_to_reserve(robot), robot.trip(none).minutes)
  soonest_turn(schedule, id, earliest, length_from(robot, robot.reserve()))
}

// Whether a robot that has found no job it can afford should charge as soon as it can.
pub fn wants_charge(robot: Robot, is_work_waiting: Bool) -> Bool {
  claim if has_preferred_charge(robot) { not result }

  margin = if is_work_waiting { 1 } else { top_up_margin }
  robot.battery.percent() < robot.temperament.preferred_charge - margin
}

// Returns the first turn that the robot could reach by going straight home, unless the one that it
// holds is sooner.
pub fn sooner_turn(schedule: Schedule, id: RobotId, robot: Robot, now: Int) -> Turn? {
  claim if result is some(turn) { schedule.is_free_for(id, turn) }

  held = try schedule.turns[id]
  home = robot.trip(none)
  wanted = length_from(robot, robot.forecast(home, held.start, now))
  turn = soonest_turn(schedule, id, now + home.minutes, wanted)
  if turn.start <= held.start { turn } else { none }
}

// Returns a turn that's timed for the end of the job. For a chore, a robot won't move to a later
// turn that it would have to queue for, but for a stranded friend it will.
pub fn turn_after(schedule: Schedule, id: RobotId, robot: Robot, job: Job, now: Int) -> Turn? {
  claim if result is some(turn) { schedule.is_free_for(id, turn) }

  held = try schedule.turns[id]
  back_at = now + robot.trip(job).minutes
  turn = schedule.opening(id, back_at, held.length, held.length)
  if job.work is :tow(_) or turn.start <= max(back_at, held.start) { turn } else { none }
}

// Returns the turn with which a robot is to follow a moved bed. It would rather keep the one that
// it holds, or else that turn's length, but it takes any gap before it gives the chore up.
pub fn turn_to_follow(schedule: Schedule, id: RobotId, robot: Robot, job: Job, now: Int) -> Turn {
  claim schedule.is_free_for(id, result)
  claim every turn: Turn {
    if schedule.is_free_for(id, turn) and is_covered(robot, job, turn, now) {
      is_covered(robot, job, result, now)
    }
  }

  held = schedule.turns[id] else panic("a robot with a job always holds a turn")
  if robot.can_afford(job, held, now) { return held }

  back_at = now + robot.trip(job).minutes
  as_long = schedule.opening(id, back_at, held.length, held.length)
  if robot.can_afford(job, as_long, now) { return as_long }

  schedule.opening(id, back_at, 1, held.length)
}
