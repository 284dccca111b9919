// Whether two robots agree to trade turns.
import ./robot { Robot, is_covered }
import ./schedule { RobotId, Schedule, Turn, robot_count }

// The asker has to be this many points emptier than the giver, or they'd trade back and forth.
const need_margin = 5

// Returns the schedule after the trade, if both robots agree to it.
pub fn negotiate(
  schedule: Schedule,
  robots: [Robot; robot_count],
  asker: RobotId,
  giver: RobotId,
  now: Int,
) -> Schedule? {
  claim if result is some(next) { schedule.traded(asker, giver) == next }

  // Being generous never leaves a robot with a wait that its estimate doesn't cover.
  claim if result is some(next) {
    next.turns[giver] is some(turn) and is_covered(robots[giver], robots[giver].job(), turn, now)
  }

  // A turn that has begun is never traded.
  claim if result is not none { schedule.starts_after(giver, now - 1) }

  next = try schedule.traded(asker, giver)
  is_agreed = robots[asker].battery.percent() + need_margin <= robots[giver].battery.percent()
    and is_worth_asking(robots[asker], try schedule.turns[asker], try next.turns[asker], now)
    and will_give_way(robots[giver], try schedule.turns[giver], try next.turns[giver], now)
  if is_agreed { next } else { none }
}

fn is_worth_asking(asker: Robot, held: Turn, offered: Turn, now: Int) -> Bool {
  now + asker.trip(none).minutes <= offered.start and offered.length * 2 >= held.length
}

fn will_give_way(giver: Robot, held: Turn, offered: Turn, now: Int) -> Bool {
  offered.start - held.start <= giver.temperament.generosity
    and giver.can_afford(giver.job(), offered, now)
}
