// The whole simulation, which advances a minute at a time. Nothing in it is random.
import bytes { Bytes }
import ./battery { Battery }
import ./bed { Crop }
import ./clock
import ./crew { Crew }
import ./event { Event }
import ./floor { Spot }
import ./garden { Garden }
import ./journal { Activity, Journal, News, Reading }
import ./refusal { Refusal }
import ./rescue
import ./robot {
  Robot, has_carried_on, has_chore_at, has_preferred_charge, is_at_socket, is_covered, minutes_home,
}
import ./schedule { RobotId, robot_count }
import ./temperament { Dial, Temperament }

pub const battery_price = 90

pub type Greenhouse {
  pub readonly now: Size,
  pub readonly crew: Crew,
  pub readonly garden: Garden,
  pub readonly journal: Journal,
}
  // Nobody is ever out on a job that will make it late for its turn.
  claim every id, robot in @crew.robots {
    if robot.state is :busy(_) {
      @crew.schedule.turns[id] is some(turn) and @now + minutes_home(robot) <= turn.start
    }
  }
  // Only a friend's tow ever keeps the gardener from a stranded robot.
  claim every id in 0..robot_count { rescue.is_on_time(@crew.robots, id) }
  // A robot's chore is always at a bed.
  claim @crew.are_chores_at_beds(@garden)
  // The player's orders can't go around the rules of `tick`. They take no time, and don't move a
  // robot or charge it.
  claim every pub method except [tick] {
    @now == old @now and every id, was in (old @crew).robots {
      @crew.robots[id].spot == was.spot and @crew.robots[id].battery.charge == was.battery.charge
    }
  }
  // Apart from a move, they book no turn and give a robot no job. At most they call off its chore.
  claim every pub method except [tick, move_bed] {
    @crew.schedule == (old @crew).schedule and every id, was in (old @crew).robots {
      state = @crew.robots[id].state
      state == was.state or (state is :free and was.job()?.work is some(:chore(_)))
    }
  }

pub Greenhouse is Bytes

// That's four hours until the gardener is due, and then a tow by each friend. With `tick`'s claim
// that the minutes count up, this says that a stranded robot always gets home.
pub proof fn nobody_is_stranded_for_six_hours(greenhouse: Greenhouse, id: RobotId) {
  claim if greenhouse.crew.robots[id].state is :stranded(minutes) { minutes < 6 * 60 }
}

// One robot starts out reckless, one fussy and one selfish, so that there's something to improve.
pub fn Greenhouse.new() -> Greenhouse {
  robots = [
    Robot.new(Temperament { caution: 5, generosity: 60, preferred_charge: 70 }, Battery.new(40)),
    Robot.new(Temperament { caution: 30, generosity: 90, preferred_charge: 100 }, Battery.new(65)),
    Robot.new(Temperament { caution: 15, generosity: 20, preferred_charge: 90 }, Battery.new(90)),
  ]
  Greenhouse {
    now: clock.dawn,
    crew: Crew.new(robots),
    garden: Garden.starter(),
    journal: Journal.new(),
  }
}

pub fn Greenhouse.is_morning(self) -> Bool { clock.is_dawn(@now) }

pub fn Greenhouse.is_night(self) -> Bool { clock.is_night(@now) }

pub spec fn Greenhouse.has_charged(self, id: RobotId, before: Greenhouse) -> Bool {
  @crew.robots[id].battery.charge > before.crew.robots[id].battery.charge
}

pub fn Greenhouse.tick(edit self) {
  claim terminates
  claim @now == old @now + 1

  // A robot only takes on a job if it's free, and if its estimate at the start of the minute covers
  // all of that job until the turn that it now holds.
  claim every id, was in (old @crew).robots {
    if was.state is :free and @crew.robots[id].state is :busy(job) {
      @crew.schedule.turns[id] is some(turn) and is_covered(was, job.whole(), turn, old @now)
    } else {
      has_carried_on(@crew.robots[id], was)
    }
  }

  // Whatever was traded, each robot that isn't stranded still has a turn to come.
  claim every id, was in (old @crew).robots {
    if was.state is :stranded(_) {
      @crew.schedule.turns[id] is none
    } else {
      @crew.schedule.ends_after(id, old @now)
    }
  }

  // A turn that's still to come is only put off if the robot's estimate covers the longer wait.
  claim every id in 0..robot_count { @crew.has_kept_turn(id, old @crew, old @now) }

  // A robot only gains charge if it spends the whole minute at the socket, with no job.
  claim every id in 0..robot_count {
    if @has_charged(id, old self) {
      is_at_socket((old @crew).robots[id]) and is_at_socket(@crew.robots[id])
    }
  }

  // A robot only gains charge in a minute that it holds, and no two gain it in the same minute.
  claim every id in 0..robot_count {
    if @has_charged(id, old self) { @crew.schedule.holds(id, old @now) }
  }

  claim every a in 0..robot_count {
    every b in 0..a {
      not (@has_charged(a, old self) and @has_charged(b, old self))
    }
  }

  // Once its turn has begun, it charges up to its preferred level, and then it unplugs.
  claim every id in 0..robot_count {
    was = (old @crew).robots[id]
    if has_preferred_charge(was) {
      not @has_charged(id, old self)
    } else if is_at_socket(was) and (old @crew).schedule.is_under_way(id, old @now) {
      @has_charged(id, old self)
    }
  }

  // It doesn't sit on the rest of that turn.
  claim every id in 0..robot_count {
    if is_at_socket((old @crew).robots[id]) and @crew.schedule.holds(id, old @now) {
      @has_charged(id, old self)
    }
  }

  // `Crew.act` claims what a minute costs each robot. It runs just once, on the real floor and in
  // the real weather, and has the last word on the crew.
  claim Crew.act.calls.size == 1
  claim every Crew.act(acted, _, _, _, _) returned _ { acted == @crew }
  claim before Crew.act(planned, beds, minute, is_cold, _) {
    planned.has_only_taken_jobs(old @crew)
      and identical(beds, old @garden)
      and minute == old @now
      and is_cold == not (6 <= minute / 60 % 24 < 21)
  }

  // A tow comes before any chore.
  claim before Crew.act(planned, _, _, _, _) {
    every id in 0..robot_count { planned.has_put_tows_first(id, old @crew) }
  }

  // A stranded robot's minutes count up until it's home.
  claim every id, was in (old @crew).robots {
    robot = @crew.robots[id]
    if was.state is :stranded(minutes) {
      is_at_socket(robot) or (robot.state is :stranded(longer) and longer == minutes + 1)
    }
  }

  var events = List<Event>()
  @crew.plan(@garden, @now, edit events)
  readings = [@reading(0), @reading(1), @reading(2)]
  spec planned = @crew.robots
  prove every id in 0..robot_count { rescue.is_on_time(planned, id) }
  @crew.act(edit @garden, @now, @is_night(), edit events)
  prove every id in 0..robot_count { rescue.is_on_time(@crew.robots, id) } by {
    rescue.stays_on_time(@crew.robots, planned, id)
  }

  for (crop, loss) in @garden.grow() { events.push(:lost(crop, loss)) }
  @journal.record(@now, readings, events)
  @now += 1
}

fn Greenhouse.reading(self, id: RobotId) -> Reading {
  Reading { activity: @activity(id), percent: @crew.robots[id].battery.percent() }
}

pub fn Greenhouse.activity(self, id: RobotId) -> Activity {
  robot = @crew.robots[id]
  if robot.state is :stranded(_) { return :stranded }
  if not robot.is_docked() { return :working }
  if @crew.is_charging(id, @now) { return :charging }
  if @crew.wants_socket(id, @garden) { :queuing } else { :resting }
}

pub fn Greenhouse.lay(edit self, spot: Spot, crop: Crop) {
  claim if crop == :lettuce and spot != floor.socket and not (old @garden).beds.has(spot) {
    succeeds
  }

  claim if succeeds { @garden.beds.get(spot)?.crop == crop }
  claim @crew == old @crew

  @garden.lay(spot, crop)
}

pub fn Greenhouse.dig_up(edit self, spot: Spot) {
  // It calls off the chores at that bed, and no other jobs.
  claim every id, was in (old @crew).robots {
    robot = @crew.robots[id]
    if succeeds and has_chore_at(was, spot) {
      robot.state is :free and robot.battery == was.battery
    } else {
      robot == was
    }
  }

  @garden.dig_up(spot)
  @crew.drop_chores_at(spot)
}

pub fn Greenhouse.move_bed(edit self, from: Spot, to: Spot) {
  claim succeeds
    == ((old @garden).beds.get(from) is some(moved)
      and to != floor.socket
      and not (old @garden).beds.has(to)
      and to.column >= moved.crop.first_column)
  claim if succeeds { @garden.has_moved_bed(from, to, old @garden) }
  claim if fails { identical(self, old self) }
  claim if succeeds {
    every id in 0..robot_count { @crew.has_followed_bed(id, old @crew, from, to, @now) }
  }

  // A move never sends a robot on a trip, or leaves it with a wait, that it can't afford.
  claim @crew.has_covered_changes(old @crew, @now)

  // No robot loses its job to a move without a word.
  claim every id in 0..robot_count {
    if @crew.has_lost_job(id, old @crew) {
      @journal.news.has(News { minute: @now, event: :gave_up(id) })
    }
  }

  // Nor does a move make any other news.
  claim every item in @journal.news {
    (old @journal).news.has(item)
      or (item.minute == @now and item.event is :gave_up(id) and @crew.has_lost_job(id, old @crew))
  }

  @garden.move_bed(from, to)
  var events = List<Event>()
  @crew.follow_bed(from, to, @now, edit events)
  @journal.add_news(@now, events)
}

pub fn Greenhouse.turn_dial(edit self, id: RobotId, dial: Dial, steps: Int) {
  claim @crew.has_only_changed(id, old @crew)
  claim @crew.robots[id].battery == (old @crew).robots[id].battery
  claim identical(@garden, old @garden)

  @crew.turn_dial(id, dial, steps)
}

pub fn Greenhouse.buy_battery(edit self, id: RobotId) {
  claim succeeds
    == ((old @crew).robots[id].battery.health() < 100 and (old @garden).coins >= battery_price)
  claim if fails { identical(self, old self) }
  claim if succeeds {
    @garden.coins == (old @garden).coins - battery_price
      and @crew.robots[id].battery.capacity == battery.new_capacity
      and @crew.robots[id].temperament == (old @crew).robots[id].temperament
      and @crew.robots[id].state == (old @crew).robots[id].state
  }

  claim @crew.has_only_changed(id, old @crew)
  claim identical(@garden.beds, (old @garden).beds)

  if @crew.robots[id].battery.health() == 100 { fail Refusal.battery_is_new }
  @garden.spend(battery_price)
  @crew.renew_battery(id)
}

pub spec fn Greenhouse.is_same_but_for_best(self, other: Greenhouse) -> Bool {
  identical((@now, @crew, @garden), (other.now, other.crew, other.garden))
    and @journal.is_same_but_for_best(other.journal)
}

pub fn Greenhouse.raise_best_day(edit self, coins: Int) { @journal.raise_best_day(coins) }
