// Whether two robots agree to trade turns.
import ./robot { Robot, is_covered, minutes_home }
import ./schedule { RobotId, Schedule, Turn, robot_count }

// The asker has to be this many points emptier than the giver, or they'd trade back and forth.
const need_margin = 5

// Whether the giver may go from one turn to the other for this asker. The asker is clearly emptier,
// the turn hasn't begun, the delay is within the giver's generosity, and being generous never
// leaves it with a wait that its estimate doesn't cover.
pub spec fn is_fair(asker: Robot, giver: Robot, from: Turn?, to: Turn?, now: Int) -> Bool {
  from is some(held)
    and to is some(turn)
    and giver.battery.percent() - asker.battery.percent() >= 5
    and now <= held.start < turn.start <= held.start + giver.temperament.generosity
    and is_covered(giver, giver.job(), turn, now)
}

// Returns the schedule after the trade, if both robots agree to it.
pub fn negotiate(
  schedule: Schedule,
  robots: [Robot; robot_count],
  asker: RobotId,
  giver: RobotId,
  now: Int,
) -> Schedule? {
  proved require robots[asker].state is :free
  claim if result is some(next) { schedule.traded(asker, giver) == next }

  claim if result is some(next) {
    is_fair(robots[asker], robots[giver], schedule.turns[giver], next.turns[giver], now)
  }

  // The asker can get there in time.
  claim if result is some(next) {
    next.turns[asker] is some(turn) and now + minutes_home(robots[asker]) <= turn.start
  }

  next = try schedule.traded(asker, giver)
  is_agreed = robots[asker].battery.percent() + need_margin <= robots[giver].battery.percent()
    and is_worth_asking(robots[asker], try schedule.turns[asker], try next.turns[asker], now)
    and will_give_way(robots[giver], try schedule.turns[giver], try next.turns[giver], now)
  if is_agreed { next } else { none }
}

fn is_worth_asking(asker: Robot, held: Turn, offered: Turn, now: Int) -> Bool {
  now + asker.trip(none).minutes <= offered.start and offered.length * 2 >= held.length
}

fn will_give_way(giver: Robot, held: Turn, offered: Turn, now: Int) -> Bool {
  offered.start - held.start <= giver.temperament.generosity
    and giver.can_afford(giver.job(), offered, now)
}
