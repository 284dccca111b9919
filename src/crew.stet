// The three robots and their book of turns. Each minute they plan, and then they act.
part crew/planning, crew/working, crew/orders, crew/specs

import bytes { Bytes }
import ./advice
import ./booking
import ./chores
import ./event { Event }
import ./floor { Spot }
import ./garden { Garden }
import ./rescue
import ./robot {
  Conditions, Job, Robot, has_carried_on, has_chore_at, has_nearly_watered, has_paid,
  has_preferred_charge, is_at_socket, is_covered, minutes_home,
}
import ./schedule { RobotId, Schedule, Turn, robot_count }
import ./temperament { Dial }
import ./trade

pub type Crew { pub readonly robots: [Robot; robot_count], pub readonly schedule: Schedule }
  claim rescue.are_tows_valid(@robots)

pub Crew is Bytes

pub fn Crew.new(robots: [Robot; robot_count]) -> Crew {
  require robots.all(robot => robot.state is :free)

  Crew { robots, schedule: Schedule.new() }
}

pub fn Crew.is_charging(self, id: RobotId, now: Int) -> Bool {
  @robots[id].is_docked() and @schedule.holder(now) == id
}

// Whether a robot that has stayed at the wall would plug in now, if the socket were free.
pub fn Crew.wants_socket(self, id: RobotId, garden: Garden) -> Bool {
  is_work_waiting = not @jobs_for(id, garden).is_empty()
  booking.wants_charge(@robots[id], is_work_waiting) or booking.minutes_to_reserve(@robots[id]) <= 0
}

// Lets each robot that's free book a turn and choose a job.
pub fn Crew.plan(edit self, garden: Garden, now: Int, edit events: List<Event>) {
  claim @has_covered_changes(old self, now)
  claim @has_only_taken_jobs(old self)
  claim every id in 0..robot_count { @has_kept_turn(id, old self, now) }
  claim every id in 0..robot_count { @has_planned(id, now) }
  claim every id in 0..robot_count { @has_put_tows_first(id, old self) }
  claim @has_unplugged_nobody(old self, now)
  claim if (old self).are_chores_at_beds(garden) { @are_chores_at_beds(garden) }

  for id in 0..robot_count {
    invariant @has_only_taken_jobs(old self)
    invariant every other in 0..robot_count { @has_kept_turn(other, old self, now) }
    invariant every other in 0..id { @has_put_tows_first(other, old self) }
    invariant every other in id..robot_count { @robots[other] == (old @robots)[other] }
    invariant every other in id..robot_count {
      if (old self).is_owed_turn(other, now) { @is_owed_turn(other, now) }
    }

    match @robots[id].state {
      :free => @plan_for(id, garden, now, edit events)
      :busy(_) => {}
      :stranded(_) => @schedule.release(id)
    }
  }
}

// Spends the minute `now` as planned.
pub fn Crew.act(edit self, edit garden: Garden, now: Int, is_cold: Bool, edit events: List<Event>) {
  // Otherwise a robot could be towed in and charged in the same minute.
  proved require every id in 0..robot_count {
    if @robots[id].state is :stranded(_) { @schedule.turns[id] is none }
  }

  claim every id in 0..robot_count { @has_charged_as_booked(id, old self, now) }

  // Nobody picks up a job here, where no estimate is asked for.
  claim every id in 0..robot_count { has_carried_on(@robots[id], (old @robots)[id]) }
  claim every id in 0..robot_count { rescue.has_advanced(@robots, old @robots, id) }
  claim every id in 0..robot_count { @has_paid_for_minute(id, old self, old garden, now, is_cold) }
  claim garden.has_kept_beds(old garden)

  for id in 0..robot_count {
    // Each claim about a robot holds of those that have acted so far.
    invariant every done in 0..id { @has_charged_as_booked(done, old self, now) }
    invariant every done in 0..id { has_carried_on(@robots[done], (old @robots)[done]) }
    invariant every done in 0..id { rescue.has_advanced(@robots, old @robots, done) }
    invariant every done in 0..id {
      @has_paid_for_minute(done, old self, old garden, now, is_cold)
    }

    invariant every spot: Spot {
      garden.is_muddy(spot) == (old garden).is_muddy(spot)
        or (garden.is_muddy(spot)
          and any done in 0..id { has_nearly_watered((old @robots)[done], spot) })
    }

    invariant every later in id..robot_count {
      (robot, was) = (@robots[later], (old @robots)[later])
      robot == was or (rescue.has_helper(old @robots, later) and rescue.was_carried(robot, was))
    }

    if @is_charging(id, now) {
      @robots[id].charge()
    } else {
      @work(id, edit garden, is_cold, edit events)
    }
  }
}
