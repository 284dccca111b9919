// Who goes to the help of a stranded robot.
import ./robot { Job, Robot }
import ./schedule { RobotId, robot_count }

// The gardener wheels a robot home if it has lain this many minutes and no friend is coming.
pub const gardener_delay = 240

pub fn is_help_coming(robots: [Robot; robot_count], friend: RobotId) -> Bool {
  robots.any(helper => helper.job()?.work == :tow(friend))
}

// However generous it is, a robot doesn't hold out for a tow that its usual charge can't cover.
fn tow_budget(helper: Robot) -> Int {
  usable = helper.battery.share(helper.temperament.preferred_charge) - helper.reserve()
  min(helper.battery.share(helper.temperament.generosity), usable)
}

// Returns the tows that the helper is generous enough to try. It may not be able to afford them.
pub fn tows_for(robots: [Robot; robot_count], helper: Robot) -> List<Job> {
  var tows = List<Job>()
  for id, friend in robots {
    if friend.state is not :stranded(_) or is_help_coming(robots, id) { continue }
    tow = Job.tow(id, friend.spot)
    if helper.trip(tow).energy <= tow_budget(helper) { tows.push(tow) }
  }

  tows
}

pub fn needs_gardener(robots: [Robot; robot_count], id: RobotId) -> Bool {
  robots[id].state is :stranded(minutes)
    and minutes >= gardener_delay
    and not is_help_coming(robots, id)
}
