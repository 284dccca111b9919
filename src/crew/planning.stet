// How one free robot books a turn and chooses a job.
part of crew

fn Crew.plan_for(edit self, id: RobotId, garden: Garden, now: Int, edit events: List<Event>) {
  proved require @robots[id].state is :free
  claim @has_covered_changes(old self, now)
  claim @has_only_taken_jobs(old self)
  claim @has_been_fair(id, old self, now)
  claim @has_kept_turn(id, old self, now)
  claim @has_put_tows_first(id, old self)
  claim @has_unplugged_nobody(old self, now)
  claim if (old self).are_chores_at_beds(garden) { @are_chores_at_beds(garden) }
  claim @schedule.ends_after(id, now)
  claim if @robots[id].state is :free and has_preferred_charge(@robots[id]) {
    @schedule.starts_after(id, now)
  }

  if @needs_new_turn(id, now) {
    @schedule.book(id, booking.next_turn(@schedule, id, @robots[id], now))
  }

  if @is_charging(id, now) { return }

  jobs = @jobs_for(id, garden)
  for job in jobs {
    // It's only offered a chore if there's nobody that it should tow.
    prove job.work is :tow(_) or every friend in 0..robot_count {
      not rescue.should_tow(old @robots, (old @robots)[id], friend)
    }

    if @offer(id, job, now) { return }
  }

  // Nothing but its own turn has changed so far. Saying so keeps the proof of fairness quick.
  prove @robots == old @robots
  prove every other in 0..robot_count {
    other == id or @schedule.turns[other] == (old @schedule).turns[other]
  }

  if booking.wants_charge(@robots[id], not jobs.is_empty()) { @hurry(id, now, edit events) }
}

// Returns the jobs that a free robot would like, with the best first. One that would tow a friend,
// but can't afford to yet, charges before it does any chores.
fn Crew.jobs_for(self, id: RobotId, garden: Garden) -> List<Job> {
  tows = rescue.tows_for(@robots, @robots[id])
  taken = @robots.filter_map(other => other.job())
  if tows.is_empty() { chores.ranked(garden, @robots[id].spot, taken) } else { tows }
}

// A robot that has its preferred charge gives up the rest of its turn.
fn Crew.needs_new_turn(self, id: RobotId, now: Int) -> Bool {
  turn = @schedule.turns[id] else return true
  turn.end() <= now or (turn.start <= now and @robots[id].is_charged())
}

// Offers a job with the turn that the robot holds, and then with one that's timed for the job.
fn Crew.offer(edit self, id: RobotId, job: Job, now: Int) -> Bool {
  proved require job == job.whole(), rescue.is_open(@robots, job)
  claim if result { @has_covered_changes(old self, now) } else { self == old self }
  claim if result { @robots[id].state == :busy(job) }
  claim @has_been_fair(id, old self, now)

  if @schedule.turns[id] is some(held) and @robots[id].offer(job, held, now) { return true }

  moved = booking.turn_after(@schedule, id, @robots[id], job, now) else return false
  if not @robots[id].offer(job, moved, now) { return false }
  @schedule.book(id, moved)
  true
}

// Moves the robot's turn up into free minutes, and then asks its friends for a sooner one still.
fn Crew.hurry(edit self, id: RobotId, now: Int, edit events: List<Event>) {
  proved require @robots[id].state is :free
  claim @has_covered_changes(old self, now)
  claim @has_been_fair(id, old self, now)
  claim if (old @schedule).turns[id] is some(held) {
    @schedule.turns[id] is some(turn)
      and (turn == held or now + minutes_home(@robots[id]) <= turn.start <= held.start)
  }

  if booking.sooner_turn(@schedule, id, @robots[id], now) is some(turn) { @schedule.book(id, turn) }

  for giver in 0..robot_count {
    if trade.negotiate(@schedule, @robots, id, giver, now) is some(agreed) {
      @schedule = agreed
      events.push(:traded(id, giver))
      return
    }
  }
}
