// What the player's orders do to the crew.
part of crew

pub fn Crew.turn_dial(edit self, id: RobotId, dial: Dial, steps: Int) {
  @robots[id].temperament.turn(dial, steps)
}

pub fn Crew.renew_battery(edit self, id: RobotId) { @robots[id].renew_battery() }

pub fn Crew.drop_chores_at(edit self, spot: Spot) {
  for edit robot in @robots {
    if robot.job() is some(job) and job.work is :chore(_) and job.spot == spot { robot.drop_job() }
  }
}

// A chore at a moved bed is offered afresh, so a robot only follows if its estimate covers that.
pub fn Crew.follow_bed(edit self, from: Spot, to: Spot, now: Int, edit events: List<Event>) {
  claim every id in 0..robot_count { @has_followed_bed(id, old self, from, to, now) }
  claim @has_covered_changes(old self, now)

  for id in 0..robot_count {
    if @robots[id].job() is some(job) and job.work is :chore(chore) and job.spot == from {
      moved = Job.chore(chore, to)
      turn = booking.turn_to_follow(@schedule, id, @robots[id], moved, now)
      @robots[id].drop_job()
      if @robots[id].offer(moved, turn, now) {
        @schedule.book(id, turn)
      } else {
        events.push(:gave_up(id))
      }
    }
  }
}
