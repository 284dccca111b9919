// The terms in which the crew's claims, and the greenhouse's, are stated. None of this runs in
// play, except that a save is checked by `are_chores_at_beds`.
part of crew

// ## At any time

pub spec fn Crew.are_chores_at_beds(self, garden: Garden) -> Bool {
  every id in 0..robot_count {
    if @robots[id].state is :busy(job) and job.work is :chore(_) { garden.beds.has(job.spot) }
  }
}

pub spec fn Crew.has_only_changed(self, id: RobotId, before: Crew) -> Bool {
  every other in 0..robot_count { other == id or @robots[other] == before.robots[other] }
}

// Whether every robot that has a new job since `before`, or the same job and a new turn, has an
// estimate that covers it until the turn that it now holds.
pub spec fn Crew.has_covered_changes(self, before: Crew, now: Int) -> Bool {
  every id in 0..robot_count {
    if @robots[id].state is :busy(job) {
      (@robots[id] == before.robots[id] and @schedule.turns[id] == before.schedule.turns[id])
        or (@schedule.turns[id] is some(turn) and is_covered(@robots[id], job, turn, now))
    }
  }
}

// ## Planning

// Whether the robots are as they were, except that those who were free may have taken jobs.
pub spec fn Crew.has_only_taken_jobs(self, before: Crew) -> Bool {
  every id in 0..robot_count {
    (robot, was) = (@robots[id], before.robots[id])
    robot.battery == was.battery
      and robot.spot == was.spot
      and robot.temperament == was.temperament
      and (robot.state == was.state
        or (was.state is :free and robot.state is :busy(job) and job == job.whole()))
  }
}

// Whether any robot that was partway through charging still has its turn, and has taken no job.
pub spec fn Crew.has_unplugged_nobody(self, before: Crew, now: Int) -> Bool {
  every id in 0..robot_count {
    was = before.robots[id]
    if is_at_socket(was)
        and before.schedule.is_under_way(id, now)
        and not has_preferred_charge(was) {
      @robots[id] == was and @schedule.turns[id] == before.schedule.turns[id]
    }
  }
}

// Whether the robot holds a turn that it isn't done with.
pub spec fn Crew.is_owed_turn(self, id: RobotId, now: Int) -> Bool {
  if @robots[id].state is :stranded(_) { return false }
  @schedule.starts_after(id, now)
    or (@schedule.holds(id, now) and not has_preferred_charge(@robots[id]))
}

// Whether a robot that was owed a turn still has one. If that has moved, the robot can get there in
// time, and if it's later, its estimate covers the longer wait.
pub spec fn Crew.has_kept_turn(self, id: RobotId, before: Crew, now: Int) -> Bool {
  was = before.robots[id]
  if before.is_owed_turn(id, now) and before.schedule.turns[id] is some(held) {
    @schedule.turns[id] is some(turn)
      and (turn == held or now + minutes_home(was) <= turn.start)
      and (turn.start <= held.start or is_covered(was, was.job(), turn, now))
  }
}

// Whether all that the robot has done to its friends is to trade with them on fair terms.
spec fn Crew.has_been_fair(self, id: RobotId, before: Crew, now: Int) -> Bool {
  @has_only_changed(id, before) and every other in 0..robot_count {
    (held, turn) = (before.schedule.turns[other], @schedule.turns[other])
    other == id
      or turn == held
      or trade.is_fair(before.robots[id], before.robots[other], held, turn, now)
  }
}

// Whether the robot has the turn that it should have once it has planned: none if it's stranded,
// and if it's free, one that isn't over. With its preferred charge, that mustn't have begun.
pub spec fn Crew.has_planned(self, id: RobotId, now: Int) -> Bool {
  match @robots[id].state {
    :free if has_preferred_charge(@robots[id]) => @schedule.starts_after(id, now)
    :free => @schedule.ends_after(id, now)
    :busy(_) => true
    :stranded(_) => @schedule.turns[id] is none
  }
}

// Whether the robot has taken no chore since `before` while there's a friend that it should tow.
pub spec fn Crew.has_put_tows_first(self, id: RobotId, before: Crew) -> Bool {
  was = before.robots[id]
  if was.state is :free and @robots[id].state is :busy(job) and job.work is :chore(_) {
    every friend in 0..robot_count { not rescue.should_tow(@robots, was, friend) }
  }
}

// ## Acting

// Whether the robot has had a minute's charge if it was at the socket in its turn, and else none.
pub spec fn Crew.has_charged_as_booked(self, id: RobotId, before: Crew, now: Int) -> Bool {
  (robot, was) = (@robots[id], before.robots[id])
  if is_at_socket(was) and before.schedule.holds(id, now) {
    is_at_socket(robot) and robot.battery == was.battery.charged()
  } else {
    robot.battery.charge <= was.battery.charge
  }
}

// Whether the robot has paid for a minute on the tile where it stood, unless it was charging or
// stranded. That tile may have turned to mud within the minute, if a friend finished watering it.
pub spec fn Crew.has_paid_for_minute(
  self,
  id: RobotId,
  before: Crew,
  garden: Garden,
  now: Int,
  is_cold: Bool,
) -> Bool {
  (robot, was) = (@robots[id], before.robots[id])
  was.state is :stranded(_)
    or (is_at_socket(was) and before.schedule.holds(id, now))
    or has_paid(robot, was, Conditions { is_muddy: garden.is_muddy(was.spot), is_cold })
    or (has_paid(robot, was, Conditions { is_muddy: true, is_cold })
      and any friend in 0..id { has_nearly_watered(before.robots[friend], was.spot) })
}

// ## Moving a bed

// Whether a robot whose chore was at the moved bed has all of that chore at the new tile. It may
// only have given it up if its estimate covers it with no turn that its friends left free. Any
// other robot is as it was.
pub spec fn Crew.has_followed_bed(
  self,
  id: RobotId,
  before: Crew,
  from: Spot,
  to: Spot,
  now: Int,
) -> Bool {
  (robot, was) = (@robots[id], before.robots[id])
  has_same_turn = @schedule.turns[id] == before.schedule.turns[id]
  if not has_chore_at(was, from) { return robot == was and has_same_turn }

  held = was.job() else return false
  job = Job { ..held.whole(), spot: to }
  if robot.battery != was.battery or robot.temperament != was.temperament { return false }
  if robot.state == :busy(job) { return true }

  robot.state is :free and has_same_turn and every turn: Turn {
    if before.schedule.is_free_for(id, turn) and @schedule.is_free_for(id, turn) {
      not is_covered(was, job, turn, now)
    }
  }
}

pub spec fn Crew.has_lost_job(self, id: RobotId, before: Crew) -> Bool {
  before.robots[id].state is :busy(_) and @robots[id].state is not :busy(_)
}
