// Who goes to the help of a stranded robot.
import ./robot { Job, Robot }
import ./schedule { RobotId, robot_count }

// The gardener wheels a robot home if it has lain this many minutes and no friend is coming.
pub const gardener_delay = 240

// Whether the helper has the job of towing this friend. It may still be on its way out.
pub spec fn is_fetching(helper: Robot, friend: Int) -> Bool {
  helper.state is :busy(job) and job.work is :tow(towed) and towed == friend
}

pub spec fn has_helper(robots: [Robot; robot_count], friend: Int) -> Bool {
  any id in 0..robot_count { is_fetching(robots[id], friend) }
}

// Whether each tow is for a friend that's stranded at the job's spot, and has no other helper. Once
// they're hitched, the helper is at that spot too.
pub spec fn are_tows_valid(robots: [Robot; robot_count]) -> Bool {
  every id in 0..robot_count {
    if robots[id].state is :busy(job) and job.work is :tow(friend) {
      robots[friend].state is :stranded(_)
        and robots[friend].spot == job.spot
        and (job.minutes_left > 0 or robots[id].spot == job.spot)
        and every other in 0..robot_count { other == id or not is_fetching(robots[other], friend) }
    }
  }
}

// Whether a robot could take this job and leave the tows valid.
pub spec fn is_open(robots: [Robot; robot_count], job: Job) -> Bool {
  :tow(friend) = job.work else return true
  robots[friend].state is :stranded(_)
    and job == Job.tow(friend, robots[friend].spot)
    and not has_helper(robots, friend)
}

pub fn is_help_coming(robots: [Robot; robot_count], friend: RobotId) -> Bool {
  claim result == has_helper(robots, friend)

  robots.any(helper => helper.job()?.work == :tow(friend))
}

// However generous it is, a robot doesn't hold out for a tow that its usual charge can't cover.
fn tow_budget(helper: Robot) -> Int {
  usable = helper.battery.share(helper.temperament.preferred_charge) - helper.reserve()
  min(helper.battery.share(helper.temperament.generosity), usable)
}

// Returns the tows that the helper is generous enough to try. It may not be able to afford them.
pub fn tows_for(robots: [Robot; robot_count], helper: Robot) -> List<Job> {
  claim every job in result { job.work is :tow(_) and is_open(robots, job) }

  var tows = List<Job>()
  for id, friend in robots {
    if friend.state is not :stranded(_) or is_help_coming(robots, id) { continue }
    tow = Job.tow(id, friend.spot)
    if helper.trip(tow).energy <= tow_budget(helper) { tows.push(tow) }
  }

  tows
}

pub fn needs_gardener(robots: [Robot; robot_count], id: RobotId) -> Bool {
  robots[id].state is :stranded(minutes)
    and minutes >= gardener_delay
    and not is_help_coming(robots, id)
}
