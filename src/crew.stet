// The three robots and their book of turns. Each minute they plan, and then they act.
import bytes { Bytes }
import ./advice
import ./booking
import ./chores
import ./event { Event }
import ./floor { Spot }
import ./garden { Garden }
import ./rescue
import ./robot {
  Conditions, Job, Robot, has_carried_on, has_chore_at, has_nearly_watered, has_paid,
  has_preferred_charge, is_at_socket, is_covered, minutes_home,
}
import ./schedule { RobotId, Schedule, Turn, robot_count }
import ./temperament { Dial }
import ./trade

pub type Crew { pub readonly robots: [Robot; robot_count], pub readonly schedule: Schedule }
  claim rescue.are_tows_valid(@robots)

pub Crew is Bytes

pub fn Crew.new(robots: [Robot; robot_count]) -> Crew {
  require robots.all(robot => robot.state is :free)

  Crew { robots, schedule: Schedule.new() }
}

pub fn Crew.is_charging(self, id: RobotId, now: Int) -> Bool {
  @robots[id].is_docked() and @schedule.holder(now) == id
}

// Whether a robot that has stayed at the wall would plug in now, if the socket were free.
pub fn Crew.wants_socket(self, id: RobotId, garden: Garden) -> Bool {
  is_work_waiting = not @jobs_for(id, garden).is_empty()
  booking.wants_charge(@robots[id], is_work_waiting) or booking.minutes_to_reserve(@robots[id]) <= 0
}

pub spec fn Crew.are_chores_at_beds(self, garden: Garden) -> Bool {
  every id in 0..robot_count {
    if @robots[id].state is :busy(job) and job.work is :chore(_) { garden.beds.has(job.spot) }
  }
}

pub spec fn Crew.has_only_changed(self, id: RobotId, before: Crew) -> Bool {
  every other in 0..robot_count { other == id or @robots[other] == before.robots[other] }
}

pub fn Crew.turn_dial(edit self, id: RobotId, dial: Dial, steps: Int) {
  @robots[id].temperament.turn(dial, steps)
}

pub fn Crew.renew_battery(edit self, id: RobotId) { @robots[id].renew_battery() }

pub fn Crew.drop_chores_at(edit self, spot: Spot) {
  for edit robot in @robots {
    if robot.job() is some(job) and job.work is :chore(_) and job.spot == spot { robot.drop_job() }
  }
}

// Whether a robot whose chore was at the moved bed has all of that chore at the new tile. It may
// only have given it up if its estimate covers it with no turn that its friends left free. Any
// other robot is as it was.
pub spec fn Crew.has_followed_bed(
  self,
  id: RobotId,
  before: Crew,
  from: Spot,
  to: Spot,
  now: Int,
) -> Bool {
  (robot, was) = (@robots[id], before.robots[id])
  has_same_turn = @schedule.turns[id] == before.schedule.turns[id]
  if not has_chore_at(was, from) { return robot == was and has_same_turn }

  held = was.job() else return false
  job = Job { ..held.whole(), spot: to }
  if robot.battery != was.battery or robot.temperament != was.temperament { return false }
  if robot.state == :busy(job) { return true }

  robot.state is :free and has_same_turn and every turn: Turn {
    if before.schedule.is_free_for(id, turn) and @schedule.is_free_for(id, turn) {
      not is_covered(was, job, turn, now)
    }
  }
}

pub spec fn Crew.has_lost_job(self, id: RobotId, before: Crew) -> Bool {
  before.robots[id].state is :busy(_) and @robots[id].state is not :busy(_)
}

// A chore at a moved bed is offered afresh, so a robot only follows if its estimate covers that.
pub fn Crew.follow_bed(edit self, from: Spot, to: Spot, now: Int, edit events: List<Event>) {
  claim every id in 0..robot_count { @has_followed_bed(id, old self, from, to, now) }
  claim @has_covered_changes(old self, now)

  for id in 0..robot_count {
    if @robots[id].job() is some(job) and job.work is :chore(chore) and job.spot == from {
      moved = Job.chore(chore, to)
      turn = booking.turn_to_follow(@schedule, id, @robots[id], moved, now)
      @robots[id].drop_job()
      if @robots[id].offer(moved, turn, now) {
        @schedule.book(id, turn)
      } else {
        events.push(:gave_up(id))
      }
    }
  }
}

// Whether every robot that has a new job since `before`, or the same job and a new turn, has an
// estimate that covers it until the turn that it now holds.
pub spec fn Crew.has_covered_changes(self, before: Crew, now: Int) -> Bool {
  every id in 0..robot_count {
    if @robots[id].state is :busy(job) {
      (@robots[id] == before.robots[id] and @schedule.turns[id] == before.schedule.turns[id])
        or (@schedule.turns[id] is some(turn) and is_covered(@robots[id], job, turn, now))
    }
  }
}

// Whether the robots are as they were, except that those who were free may have taken jobs.
pub spec fn Crew.has_only_taken_jobs(self, before: Crew) -> Bool {
  every id in 0..robot_count {
    (robot, was) = (@robots[id], before.robots[id])
    robot.battery == was.battery
      and robot.spot == was.spot
      and robot.temperament == was.temperament
      and (robot.state == was.state
        or (was.state is :free and robot.state is :busy(job) and job == job.whole()))
  }
}

// Whether any robot that was partway through charging still has its turn, and has taken no job.
pub spec fn Crew.has_unplugged_nobody(self, before: Crew, now: Int) -> Bool {
  every id in 0..robot_count {
    was = before.robots[id]
    if is_at_socket(was)
        and before.schedule.is_under_way(id, now)
        and not has_preferred_charge(was) {
      @robots[id] == was and @schedule.turns[id] == before.schedule.turns[id]
    }
  }
}

// Whether the robot holds a turn that it isn't done with.
pub spec fn Crew.is_owed_turn(self, id: RobotId, now: Int) -> Bool {
  if @robots[id].state is :stranded(_) { return false }
  @schedule.starts_after(id, now)
    or (@schedule.holds(id, now) and not has_preferred_charge(@robots[id]))
}

// Whether a robot that was owed a turn still has one. If that has moved, the robot can get there in
// time, and if it's later, its estimate covers the longer wait.
pub spec fn Crew.has_kept_turn(self, id: RobotId, before: Crew, now: Int) -> Bool {
  was = before.robots[id]
  if before.is_owed_turn(id, now) and before.schedule.turns[id] is some(held) {
    @schedule.turns[id] is some(turn)
      and (turn == held or now + minutes_home(was) <= turn.start)
      and (turn.start <= held.start or is_covered(was, was.job(), turn, now))
  }
}

// Whether all that the robot has done to its friends is to trade with them on fair terms.
spec fn Crew.has_been_fair(self, id: RobotId, before: Crew, now: Int) -> Bool {
  @has_only_changed(id, before) and every other in 0..robot_count {
    (held, turn) = (before.schedule.turns[other], @schedule.turns[other])
    other == id
      or turn == held
      or trade.is_fair(before.robots[id], before.robots[other], held, turn, now)
  }
}

// Whether the robot has the turn that it should have once it has planned: none if it's stranded,
// and if it's free, one that isn't over. With its preferred charge, that mustn't have begun.
pub spec fn Crew.has_planned(self, id: RobotId, now: Int) -> Bool {
  match @robots[id].state {
    :free if has_preferred_charge(@robots[id]) => @schedule.starts_after(id, now)
    :free => @schedule.ends_after(id, now)
    :busy(_) => true
    :stranded(_) => @schedule.turns[id] is none
  }
}

// Whether the robot has taken no chore since `before` while there's a friend that it should tow.
pub spec fn Crew.has_put_tows_first(self, id: RobotId, before: Crew) -> Bool {
  was = before.robots[id]
  if was.state is :free and @robots[id].state is :busy(job) and job.work is :chore(_) {
    every friend in 0..robot_count { not rescue.should_tow(@robots, was, friend) }
  }
}

// Lets each robot that's free book a turn and choose a job.
pub fn Crew.plan(edit self, garden: Garden, now: Int, edit events: List<Event>) {
  claim @has_covered_changes(old self, now)
  claim @has_only_taken_jobs(old self)
  claim every id in 0..robot_count { @has_kept_turn(id, old self, now) }
  claim every id in 0..robot_count { @has_planned(id, now) }
  claim every id in 0..robot_count { @has_put_tows_first(id, old self) }
  claim @has_unplugged_nobody(old self, now)
  claim if (old self).are_chores_at_beds(garden) { @are_chores_at_beds(garden) }

  for id in 0..robot_count {
    invariant @has_only_taken_jobs(old self)
    invariant every other in 0..robot_count { @has_kept_turn(other, old self, now) }
    invariant every other in 0..id { @has_put_tows_first(other, old self) }
    invariant every other in id..robot_count { @robots[other] == (old @robots)[other] }
    invariant every other in id..robot_count {
      if (old self).is_owed_turn(other, now) { @is_owed_turn(other, now) }
    }

    match @robots[id].state {
      :free => @plan_for(id, garden, now, edit events)
      :busy(_) => {}
      :stranded(_) => @schedule.release(id)
    }
  }
}

fn Crew.plan_for(edit self, id: RobotId, garden: Garden, now: Int, edit events: List<Event>) {
  proved require @robots[id].state is :free
  claim @has_covered_changes(old self, now)
  claim @has_only_taken_jobs(old self)
  claim @has_been_fair(id, old self, now)
  claim @has_kept_turn(id, old self, now)
  claim @has_put_tows_first(id, old self)
  claim @has_unplugged_nobody(old self, now)
  claim if (old self).are_chores_at_beds(garden) { @are_chores_at_beds(garden) }
  claim @schedule.ends_after(id, now)
  claim if @robots[id].state is :free and has_preferred_charge(@robots[id]) {
    @schedule.starts_after(id, now)
  }

  if @needs_new_turn(id, now) {
    @schedule.book(id, booking.next_turn(@schedule, id, @robots[id], now))
  }

  if @is_charging(id, now) { return }

  jobs = @jobs_for(id, garden)
  for job in jobs {
    // It's only offered a chore if there's nobody that it should tow.
    prove job.work is :tow(_) or every friend in 0..robot_count {
      not rescue.should_tow(old @robots, (old @robots)[id], friend)
    }

    if @offer(id, job, now) { return }
  }

  // Nothing but its own turn has changed so far. Saying so keeps the proof of fairness quick.
  prove @robots == old @robots
  prove every other in 0..robot_count {
    other == id or @schedule.turns[other] == (old @schedule).turns[other]
  }

  if booking.wants_charge(@robots[id], not jobs.is_empty()) { @hurry(id, now, edit events) }
}

// Returns the jobs that a free robot would like, with the best first. One that would tow a friend,
// but can't afford to yet, charges before it does any chores.
fn Crew.jobs_for(self, id: RobotId, garden: Garden) -> List<Job> {
  tows = rescue.tows_for(@robots, @robots[id])
  taken = @robots.filter_map(other => other.job())
  if tows.is_empty() { chores.ranked(garden, @robots[id].spot, taken) } else { tows }
}

// A robot that has its preferred charge gives up the rest of its turn.
fn Crew.needs_new_turn(self, id: RobotId, now: Int) -> Bool {
  turn = @schedule.turns[id] else return true
  turn.end() <= now or (turn.start <= now and @robots[id].is_charged())
}

// Offers a job with the turn that the robot holds, and then with one that's timed for the job.
fn Crew.offer(edit self, id: RobotId, job: Job, now: Int) -> Bool {
  proved require job == job.whole(), rescue.is_open(@robots, job)
  claim if result { @has_covered_changes(old self, now) } else { self == old self }
  claim if result { @robots[id].state == :busy(job) }
  claim @has_been_fair(id, old self, now)

  if @schedule.turns[id] is some(held) and @robots[id].offer(job, held, now) { return true }

  moved = booking.turn_after(@schedule, id, @robots[id], job, now) else return false
  if not @robots[id].offer(job, moved, now) { return false }
  @schedule.book(id, moved)
  true
}

// Moves the robot's turn up into free minutes, and then asks its friends for a sooner one still.
fn Crew.hurry(edit self, id: RobotId, now: Int, edit events: List<Event>) {
  proved require @robots[id].state is :free
  claim @has_covered_changes(old self, now)
  claim @has_been_fair(id, old self, now)
  claim if (old @schedule).turns[id] is some(held) {
    @schedule.turns[id] is some(turn)
      and (turn == held or now + minutes_home(@robots[id]) <= turn.start <= held.start)
  }

  if booking.sooner_turn(@schedule, id, @robots[id], now) is some(turn) { @schedule.book(id, turn) }

  for giver in 0..robot_count {
    if trade.negotiate(@schedule, @robots, id, giver, now) is some(agreed) {
      @schedule = agreed
      events.push(:traded(id, giver))
      return
    }
  }
}

// Whether the robot has had a minute's charge if it was at the socket in its turn, and else none.
pub spec fn Crew.has_charged_as_booked(self, id: RobotId, before: Crew, now: Int) -> Bool {
  (robot, was) = (@robots[id], before.robots[id])
  if is_at_socket(was) and before.schedule.holds(id, now) {
    is_at_socket(robot) and robot.battery == was.battery.charged()
  } else {
    robot.battery.charge <= was.battery.charge
  }
}

// Whether the robot has paid for a minute on the tile where it stood, unless it was charging or
// stranded. That tile may have turned to mud within the minute, if a friend finished watering it.
pub spec fn Crew.has_paid_for_minute(
  self,
  id: RobotId,
  before: Crew,
  garden: Garden,
  now: Int,
  is_cold: Bool,
) -> Bool {
  (robot, was) = (@robots[id], before.robots[id])
  was.state is :stranded(_)
    or (is_at_socket(was) and before.schedule.holds(id, now))
    or has_paid(robot, was, Conditions { is_muddy: garden.is_muddy(was.spot), is_cold })
    or (has_paid(robot, was, Conditions { is_muddy: true, is_cold })
      and any friend in 0..id { has_nearly_watered(before.robots[friend], was.spot) })
}

// Spends the minute `now` as planned.
pub fn Crew.act(edit self, edit garden: Garden, now: Int, is_cold: Bool, edit events: List<Event>) {
  // Otherwise a robot could be towed in and charged in the same minute.
  proved require every id in 0..robot_count {
    if @robots[id].state is :stranded(_) { @schedule.turns[id] is none }
  }

  claim every id in 0..robot_count { @has_charged_as_booked(id, old self, now) }

  // Nobody picks up a job here, where no estimate is asked for.
  claim every id in 0..robot_count { has_carried_on(@robots[id], (old @robots)[id]) }
  claim every id in 0..robot_count { rescue.has_advanced(@robots, old @robots, id) }
  claim every id in 0..robot_count { @has_paid_for_minute(id, old self, old garden, now, is_cold) }
  claim garden.has_kept_beds(old garden)

  for id in 0..robot_count {
    // Each claim about a robot holds of those that have acted so far.
    invariant every done in 0..id { @has_charged_as_booked(done, old self, now) }
    invariant every done in 0..id { has_carried_on(@robots[done], (old @robots)[done]) }
    invariant every done in 0..id { rescue.has_advanced(@robots, old @robots, done) }
    invariant every done in 0..id {
      @has_paid_for_minute(done, old self, old garden, now, is_cold)
    }

    invariant every spot: Spot {
      garden.is_muddy(spot) == (old garden).is_muddy(spot)
        or (garden.is_muddy(spot)
          and any done in 0..id { has_nearly_watered((old @robots)[done], spot) })
    }

    invariant every later in id..robot_count {
      (robot, was) = (@robots[later], (old @robots)[later])
      robot == was or (rescue.has_helper(old @robots, later) and rescue.was_carried(robot, was))
    }

    if @is_charging(id, now) {
      @robots[id].charge()
    } else {
      @work(id, edit garden, is_cold, edit events)
    }
  }
}

fn Crew.work(edit self, id: RobotId, edit garden: Garden, is_cold: Bool, edit events: List<Event>) {
  claim @robots[id].battery.charge <= (old @robots)[id].battery.charge
  claim has_carried_on(@robots[id], (old @robots)[id])
  claim has_paid(@robots[id], (old @robots)[id], Conditions {
    is_muddy: (old garden).is_muddy((old @robots)[id].spot),
    is_cold,
  })

  claim every spot: Spot {
    garden.is_muddy(spot) == (old garden).is_muddy(spot)
      or (garden.is_muddy(spot) and has_nearly_watered((old @robots)[id], spot))
  }

  claim garden.has_kept_beds(old garden)
  claim rescue.has_advanced(@robots, old @robots, id)
  claim if is_at_socket((old @robots)[id]) { is_at_socket(@robots[id]) }

  // All that it does to the others is to move the one that it's towing.
  claim every other, was in old @robots {
    other == id
      or @robots[other] == was
      or (rescue.is_fetching((old @robots)[id], other) and rescue.was_carried(@robots[other], was))
  }

  finished = @robots[id].act(Conditions { is_muddy: garden.is_muddy(@robots[id].spot), is_cold })
  if finished is some(job) { @finish(id, job, edit garden, edit events) }
  if @robots[id].towed_friend() is some(friend) { @robots[friend].carry_to(@robots[id].spot) }
  if @robots[id].state is :stranded(0) {
    events.push(:ran_flat(id, advice.after_stranding(@robots[id])))
  }

  if rescue.needs_gardener(@robots, id) {
    @robots[id].carry_to(floor.socket)
    events.push(:wheeled_home(id))
  }
}

fn Crew.finish(edit self, id: RobotId, job: Job, edit garden: Garden, edit events: List<Event>) {
  proved require if job.work is :tow(friend) {
    not rescue.has_helper(@robots, friend) and @robots[friend].state is :stranded(_)
  }

  match job.work {
    :chore(chore) => {
      coins = garden.tend(job.spot, chore)
      if coins > 0 { events.push(:earned(coins)) }
    }
    :tow(friend) => {
      @robots[friend].carry_to(floor.socket)
      events.push(:towed_home(id, friend))
    }
  }
}
