// Who goes to the help of a stranded robot.
import ./robot { Job, Robot, has_carried_on, is_at_socket, minutes_home }
import ./schedule { RobotId, robot_count }

// The gardener wheels a robot home if it has lain this many minutes and no friend is coming.
pub const gardener_delay = 240

// Whether the helper has the job of towing this friend. It may still be on its way out.
pub spec fn is_fetching(helper: Robot, friend: Int) -> Bool {
  helper.state is :busy(job) and job.work is :tow(towed) and towed == friend
}

pub spec fn has_helper(robots: [Robot; robot_count], friend: Int) -> Bool {
  any id in 0..robot_count { is_fetching(robots[id], friend) }
}

// Whether each tow is for a friend that's stranded at the job's spot, and has no other helper. Once
// they're hitched, the helper is at that spot too.
pub spec fn are_tows_valid(robots: [Robot; robot_count]) -> Bool {
  every id in 0..robot_count {
    if robots[id].state is :busy(job) and job.work is :tow(friend) {
      robots[friend].state is :stranded(_)
        and robots[friend].spot == job.spot
        and (job.minutes_left > 0 or robots[id].spot == job.spot)
        and every other in 0..robot_count { other == id or not is_fetching(robots[other], friend) }
    }
  }
}

// Whether a robot could take this job and leave the tows valid.
pub spec fn is_open(robots: [Robot; robot_count], job: Job) -> Bool {
  :tow(friend) = job.work else return true
  robots[friend].state is :stranded(_)
    and job == Job.tow(friend, robots[friend].spot)
    and not has_helper(robots, friend)
}

pub spec fn was_carried(robot: Robot, before: Robot) -> Bool {
  robot.battery == before.battery and (robot.state == before.state or is_at_socket(robot))
}

// Whether a minute has passed for the robot, as far as rescues go. If it was stranded, it's home or
// has been out a minute longer. With no friend coming, the gardener fetches it just when that's
// due. If it was a helper, it keeps going until its friend is home or it's stranded itself.
pub spec fn has_advanced(
  robots: [Robot; robot_count],
  before: [Robot; robot_count],
  id: RobotId,
) -> Bool {
  robot = robots[id]
  match before[id].state {
    :stranded(minutes) => {
      is_still_out = robot.state is :stranded(longer) and longer == minutes + 1
      if has_helper(before, id) { return is_still_out or is_at_socket(robot) }
      if minutes + 1 < 4 * 60 { is_still_out } else { is_at_socket(robot) }
    }
    _ if robot.state is :stranded(minutes) => minutes == 0
    :busy(job) if job.work is :tow(friend) =>
      is_fetching(robot, friend) or is_at_socket(robots[friend])
    else => true
  }
}

// Returns how long a friend can have kept the gardener from a robot that's this many minutes
// overdue. A tow takes under an hour. A friend whose tow fails is stranded too, and so can't try
// again.
spec fn time_taken(friend: Robot, id: RobotId, overdue: Int) -> Int {
  if is_fetching(friend, id) { return 60 - minutes_home(friend) }
  if friend.state is :stranded(minutes) and minutes <= overdue { 60 } else { 0 }
}

// Whether its friends' tows account for all the time that the robot is overdue, if it's stranded.
pub spec fn is_on_time(robots: [Robot; robot_count], id: RobotId) -> Bool {
  :stranded(minutes) = robots[id].state else return true
  overdue = minutes - gardener_delay
  overdue
    < time_taken(robots[0], id, overdue)
      + time_taken(robots[1], id, overdue)
      + time_taken(robots[2], id, overdue)
}

pub proof fn stays_on_time(
  robots: [Robot; robot_count],
  before: [Robot; robot_count],
  id: RobotId,
) {
  require are_tows_valid(before)
  require every other in 0..robot_count {
    has_advanced(robots, before, other) and has_carried_on(robots[other], before[other])
  }

  claim if is_on_time(before, id) { is_on_time(robots, id) } by { cases id }
}

pub fn is_help_coming(robots: [Robot; robot_count], friend: RobotId) -> Bool {
  claim result == has_helper(robots, friend)

  robots.any(helper => helper.job()?.work == :tow(friend))
}

// However generous it is, a robot doesn't hold out for a tow that its usual charge can't cover.
fn tow_budget(helper: Robot) -> Int {
  min(helper.battery.share(helper.temperament.generosity), helper.usable_charge())
}

// Whether the friend is stranded with no help coming, and the tow is within both the helper's
// generosity and what its preferred charge leaves above its reserve.
pub spec fn should_tow(robots: [Robot; robot_count], helper: Robot, friend: RobotId) -> Bool {
  (capacity, dials) = (helper.battery.capacity, helper.temperament)
  energy = helper.trip(Job.tow(friend, robots[friend].spot)).energy
  robots[friend].state is :stranded(_)
    and not has_helper(robots, friend)
    and energy <= capacity * dials.generosity / 100
    and energy + capacity * dials.caution / 100 <= capacity * dials.preferred_charge / 100
}

// Returns the tows that the helper is generous enough to try. It may not be able to afford them.
pub fn tows_for(robots: [Robot; robot_count], helper: Robot) -> List<Job> {
  claim every job in result { job.work is :tow(_) and is_open(robots, job) }
  claim every friend in 0..robot_count {
    result.any(job => job.work == :tow(friend)) == should_tow(robots, helper, friend)
  }

  var tows = List<Job>()
  for id, friend in robots {
    if friend.state is not :stranded(_) or is_help_coming(robots, id) { continue }
    tow = Job.tow(id, friend.spot)
    if helper.trip(tow).energy <= tow_budget(helper) { tows.push(tow) }
  }

  tows
}

pub fn needs_gardener(robots: [Robot; robot_count], id: RobotId) -> Bool {
  robots[id].state is :stranded(minutes)
    and minutes >= gardener_delay
    and not is_help_coming(robots, id)
}
