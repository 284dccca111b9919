// The three robots and their book of turns. Each minute they plan, and then they act.
import ./booking
import ./chores
import ./event { Event }
import ./floor { Spot }
import ./garden { Garden }
import ./rescue
import ./robot {
  Conditions, Job, Robot, has_carried_on, has_preferred_charge, is_at_socket, is_covered,
}
import ./schedule { RobotId, Schedule, robot_count }
import ./temperament { Dial }
import ./trade

pub type Crew { pub readonly robots: [Robot; robot_count], pub readonly schedule: Schedule }
  claim rescue.are_tows_valid(@robots)

pub fn Crew.new(robots: [Robot; robot_count]) -> Crew {
  require robots.all(robot => robot.state is :free)

  Crew { robots, schedule: Schedule.new() }
}

pub fn Crew.is_charging(self, id: RobotId, now: Int) -> Bool {
  @robots[id].is_docked() and @schedule.holder(now) == id
}

pub spec fn Crew.has_only_changed(self, id: RobotId, before: Crew) -> Bool {
  every other in 0..robot_count { other == id or @robots[other] == before.robots[other] }
}

pub fn Crew.turn_dial(edit self, id: RobotId, dial: Dial, steps: Int) {
  @robots[id].temperament.turn(dial, steps)
}

pub fn Crew.renew_battery(edit self, id: RobotId) { @robots[id].renew_battery() }

pub fn Crew.drop_chores_at(edit self, spot: Spot) {
  for edit robot in @robots {
    if robot.job() is some(job) and job.work is :chore(_) and job.spot == spot { robot.drop_job() }
  }
}

// Whether every robot that has a new job since `before`, or the same job and a new turn, has an
// estimate that covers it until the turn that it now holds.
pub spec fn Crew.has_covered_changes(self, before: Crew, now: Int) -> Bool {
  every id in 0..robot_count {
    if @robots[id].state is :busy(job) {
      (@robots[id] == before.robots[id] and @schedule.turns[id] == before.schedule.turns[id])
        or (@schedule.turns[id] is some(turn) and is_covered(@robots[id], job, turn, now))
    }
  }
}

// Whether the robots are as they were, except that those who were free may have taken jobs.
pub spec fn Crew.has_only_taken_jobs(self, before: Crew) -> Bool {
  every id in 0..robot_count {
    (robot, was) = (@robots[id], before.robots[id])
    robot.battery == was.battery
      and robot.spot == was.spot
      and robot.temperament == was.temperament
      and (robot.state == was.state
        or (was.state is :free and robot.state is :busy(job) and job == job.whole()))
  }
}

// Whether any robot that was partway through charging still has its turn, and has taken no job.
pub spec fn Crew.has_unplugged_nobody(self, before: Crew, now: Int) -> Bool {
  every id in 0..robot_count {
    was = before.robots[id]
    if is_at_socket(was)
        and before.schedule.is_under_way(id, now)
        and not has_preferred_charge(was) {
      @robots[id] == was and @schedule.turns[id] == before.schedule.turns[id]
    }
  }
}

// Lets each robot that's free book a turn and choose a job.
pub fn Crew.plan(edit self, garden: Garden, now: Int, edit events: List<Event>) {
  claim @has_covered_changes(old self, now)
  claim @has_only_taken_jobs(old self)

  // A stranded robot loses its turn. Nobody else does, however they book and trade.
  claim every id in 0..robot_count {
    match (old @robots)[id].state {
      :free => @schedule.turns[id] is not none
      :busy(_) => (@schedule.turns[id] is none) == ((old @schedule).turns[id] is none)
      :stranded(_) => @schedule.turns[id] is none
    }
  }

  // A robot gives up its turn once it has its preferred charge, and until then nobody can take it.
  claim every id in 0..robot_count {
    if @robots[id].state is :free and has_preferred_charge(@robots[id]) {
      @schedule.starts_after(id, now)
    }
  }

  claim @has_unplugged_nobody(old self, now)

  for id in 0..robot_count {
    match @robots[id].state {
      :free => @plan_for(id, garden, now, edit events)
      :busy(_) => {}
      :stranded(_) => @schedule.release(id)
    }
  }
}

fn Crew.plan_for(edit self, id: RobotId, garden: Garden, now: Int, edit events: List<Event>) {
  proved require @robots[id].state is :free
  claim @has_covered_changes(old self, now)
  claim @has_only_taken_jobs(old self)
  claim @schedule.turns[id] is not none
  claim @has_only_changed(id, old self)
  claim every other in 0..robot_count {
    other == id or (@schedule.turns[other] is none) == ((old @schedule).turns[other] is none)
  }

  claim @has_unplugged_nobody(old self, now)
  claim if @robots[id].state is :free and has_preferred_charge(@robots[id]) {
    @schedule.starts_after(id, now)
  }

  claim every other in 0..robot_count {
    if other != id and (old @schedule).starts_after(other, now) {
      @schedule.starts_after(other, now)
    }
  }

  if @needs_new_turn(id, now) {
    @schedule.book(id, booking.next_turn(@schedule, id, @robots[id], now))
  }

  if @is_charging(id, now) { return }

  // A robot that would tow a friend, but can't afford to yet, charges before it does any chores.
  tows = rescue.tows_for(@robots, @robots[id])
  taken = @robots.filter_map(other => other.job())
  jobs = if tows.is_empty() { chores.ranked(garden, @robots[id].spot, taken) } else { tows }
  for job in jobs {
    if @offer(id, job, now) { return }
  }

  if booking.wants_charge(@robots[id], not jobs.is_empty()) { @hurry(id, now, edit events) }
}

// A robot that has its preferred charge gives up the rest of its turn.
fn Crew.needs_new_turn(self, id: RobotId, now: Int) -> Bool {
  turn = @schedule.turns[id] else return true
  turn.end() <= now or (turn.start <= now and @robots[id].is_charged())
}

// Offers a job with the turn that the robot holds, and then with one that's timed for the job.
fn Crew.offer(edit self, id: RobotId, job: Job, now: Int) -> Bool {
  proved require rescue.is_open(@robots, job)
  claim if result { @has_covered_changes(old self, now) } else { self == old self }

  if @schedule.turns[id] is some(held) and @robots[id].offer(job, held, now) { return true }

  moved = booking.turn_after(@schedule, id, @robots[id], job, now) else return false
  if not @robots[id].offer(job, moved, now) { return false }
  @schedule.book(id, moved)
  true
}

// Moves the robot's turn up into free minutes, and then asks its friends for a sooner one still.
fn Crew.hurry(edit self, id: RobotId, now: Int, edit events: List<Event>) {
  proved require @robots[id].state is :free
  claim @has_covered_changes(old self, now)

  if booking.sooner_turn(@schedule, id, @robots[id], now) is some(turn) { @schedule.book(id, turn) }

  for giver in 0..robot_count {
    if trade.negotiate(@schedule, @robots, id, giver, now) is some(agreed) {
      @schedule = agreed
      events.push(:traded(id, giver))
      return
    }
  }
}

// Spends the minute `now` as planned.
pub fn Crew.act(edit self, edit garden: Garden, now: Int, is_cold: Bool, edit events: List<Event>) {
  // Otherwise a robot could be towed in and charged in the same minute.
  proved require every id in 0..robot_count {
    if @robots[id].state is :stranded(_) { @schedule.turns[id] is none }
  }

  claim every id in 0..robot_count {
    if @robots[id].battery.charge > (old @robots)[id].battery.charge {
      @schedule.holds(id, now) and is_at_socket((old @robots)[id]) and is_at_socket(@robots[id])
    }
  }

  claim every id in 0..robot_count {
    if is_at_socket((old @robots)[id]) and @schedule.holds(id, now) {
      @robots[id].battery == (old @robots)[id].battery.charged()
    }
  }

  // Nobody picks up a job here, where no estimate is asked for.
  claim every id in 0..robot_count { has_carried_on(@robots[id], (old @robots)[id]) }

  for id in 0..robot_count {
    if @is_charging(id, now) {
      @robots[id].charge()
    } else {
      @work(id, edit garden, is_cold, edit events)
    }
  }
}

fn Crew.work(edit self, id: RobotId, edit garden: Garden, is_cold: Bool, edit events: List<Event>) {
  claim @robots[id].battery.charge <= (old @robots)[id].battery.charge
  claim has_carried_on(@robots[id], (old @robots)[id])

  // All that it does to the others is to move one that's stranded.
  claim every other in 0..robot_count {
    (robot, was) = (@robots[other], (old @robots)[other])
    other == id
      or robot == was
      or (was.state is :stranded(_)
        and robot.battery == was.battery
        and (robot.state == was.state or is_at_socket(robot)))
  }

  finished = @robots[id].act(Conditions { is_muddy: garden.is_muddy(@robots[id].spot), is_cold })
  if finished is some(job) { @finish(id, job, edit garden, edit events) }
  if @robots[id].towed_friend() is some(friend) { @robots[friend].carry_to(@robots[id].spot) }
  if @robots[id].state is :stranded(0) { events.push(:stranded(id)) }

  if rescue.needs_gardener(@robots, id) {
    @robots[id].carry_to(floor.socket)
    events.push(:wheeled_home(id))
  }
}

fn Crew.finish(edit self, id: RobotId, job: Job, edit garden: Garden, edit events: List<Event>) {
  proved require if job.work is :tow(friend) {
    not rescue.has_helper(@robots, friend) and @robots[friend].state is :stranded(_)
  }

  match job.work {
    :chore(chore) => {
      coins = garden.tend(job.spot, chore)
      if coins > 0 { events.push(:earned(coins)) }
    }
    :tow(friend) => {
      @robots[friend].carry_to(floor.socket)
      events.push(:towed_home(id, friend))
    }
  }
}
