// Which tiles are too far for the robots to tend. This is only advice for the player, and the
// robots don't go by it.
import ./battery { Battery }
import ./bed { Chore }
import ./floor { Spot }
import ./garden { Garden }
import ./robot { Job, Robot, is_at_socket, is_covered }
import ./schedule { Turn, robot_count }

// Whether the robot could afford each chore at `spot`, if it left the socket with just its
// preferred charge, and its turn began as it got back.
spec fn is_in_reach(robot: Robot, spot: Spot) -> Bool {
  battery = Battery.new(robot.temperament.preferred_charge, robot.battery.capacity)
  every chore: Chore {
    turn = Turn { start: 2 * spot.distance(floor.socket) + chore.minutes, length: 1 }
    is_covered(Robot.new(robot.temperament, battery), Job.chore(chore, spot), turn, 0)
  }
}

fn can_tend(robot: Robot, spot: Spot) -> Bool {
  claim result == is_in_reach(robot, spot)

  docked = Robot.new(robot.temperament, robot.battery)
  Chore.all.all(chore => docked.trip(Job.chore(chore, spot)).energy <= robot.usable_charge())
}

pub fn is_too_far(robots: [Robot; robot_count], spot: Spot) -> Bool {
  claim result == every robot in robots { not is_in_reach(robot, spot) }

  not robots.any(robot => can_tend(robot, spot))
}

pub fn beds_too_far(robots: [Robot; robot_count], garden: Garden) -> Size {
  claim (result > 0) == any spot, _ in garden.beds { is_too_far(robots, spot) }

  garden.beds.count((spot, _) => is_too_far(robots, spot))
}

// No robot sets out from the socket to weed a tile that's too far, whenever its turn is, unless it
// holds more than its preferred charge.
pub proof fn what_is_too_far_goes_unweeded(
  robots: [Robot; robot_count],
  spot: Spot,
  turn: Turn,
  now: Int,
) {
  require is_too_far(robots, spot)
  claim every robot in robots {
    if is_at_socket(robot) and is_covered(robot, Job.chore(:weed, spot), turn, now) {
      robot.battery.charge * 100 > robot.battery.capacity * robot.temperament.preferred_charge
    }
  }
}

// Less caution, more preferred charge and a new battery never put a tile out of a robot's reach.
pub proof fn the_advice_never_hurts(robot: Robot, advised: Robot, spot: Spot) {
  require advised.temperament.caution <= robot.temperament.caution
  require advised.temperament.preferred_charge >= robot.temperament.preferred_charge
  require advised.battery == robot.battery or advised.battery == robot.battery.renewed()
  claim if can_tend(robot, spot) { can_tend(advised, spot) }
}
