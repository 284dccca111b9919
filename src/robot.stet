// One robot: what it estimates that a job will cost, which jobs it accepts, and what a minute
// really costs it. Only this module can give a robot a job.
import bytes { Bytes }
import ./battery { Battery }
import ./bed { Chore }
import ./floor { Spot, socket }
import ./schedule { RobotId, Turn }
import ./temperament { Temperament }

// Joules a minute, on a dry floor on a warm day with a new battery. Robots move a tile a minute.
const driving_effort = 1_000
const towing_effort = 1_800
const waiting_effort = 200

const hitching_minutes = 2

pub type Work = chore(Chore) | tow(RobotId)

// `minutes_left` is the work that remains at `spot`. A tow then goes on to the socket.
pub data Job { work: Work, spot: Spot, minutes_left: Size }

pub fn Job.chore(chore: Chore, spot: Spot) -> Job {
  Job { work: :chore(chore), spot, minutes_left: chore.minutes }
}

pub fn Job.tow(friend: RobotId, spot: Spot) -> Job {
  Job { work: :tow(friend), spot, minutes_left: hitching_minutes }
}

// Returns the job as it was before any of the work was done.
pub spec fn Job.whole(self) -> Job {
  Job {
    ..self,
    minutes_left: if @work is :chore(chore) { chore.minutes } else { hitching_minutes },
  }
}

// A robot that's free heads for the socket, and waits there.
pub type State = free | busy(Job) | stranded(minutes: Size)

pub type Robot {
  pub temperament: Temperament,
  pub readonly battery: Battery,
  pub readonly spot: Spot,
  pub readonly state: State,
}
  // A robot that goes flat at the wall isn't stranded.
  claim if @state is :stranded(_) { @spot != socket }
  // A chore is over as soon as its work is done.
  claim if @state is :busy(job) and job.work is :chore(_) { job.minutes_left > 0 }

pub Robot is Bytes

pub fn Robot.new(temperament: Temperament, battery: Battery, spot: Spot = socket) -> Robot {
  Robot { temperament, battery, spot, state: :free }
}

pub fn Robot.job(self) -> Job? {
  if @state is :busy(job) { job } else { none }
}

pub spec fn has_chore_at(robot: Robot, spot: Spot) -> Bool {
  robot.state is :busy(job) and job.work is :chore(_) and job.spot == spot
}

pub fn Robot.is_docked(self) -> Bool { @state is :free and @spot == socket }

// Claims use this and not `is_docked`, so that a slip in that can't change what they say.
pub spec fn is_at_socket(robot: Robot) -> Bool { robot.spot == socket and robot.state is :free }

pub fn Robot.reserve(self) -> Size { @battery.share(@temperament.caution) }

// Returns the joules that it can spare when it has just its preferred charge.
pub fn Robot.usable_charge(self) -> Int {
  @battery.share(@temperament.preferred_charge) - @reserve()
}

pub spec fn has_preferred_charge(robot: Robot) -> Bool {
  robot.battery.charge >= robot.battery.capacity * robot.temperament.preferred_charge / 100
}

pub fn Robot.is_charged(self) -> Bool {
  claim result == has_preferred_charge(self)

  @battery.charge >= @battery.share(@temperament.preferred_charge)
}

// Returns the friend that's on its hook.
pub fn Robot.towed_friend(self) -> RobotId? {
  job = try @job()
  if job.work is :tow(friend) and job.minutes_left == 0 { friend } else { none }
}

// An estimate of what it takes to finish a job and get back to the socket.
pub data Trip { minutes: Size, energy: Size }

// With no job, this is the trip straight home.
pub fn Robot.trip(self, job: Job?) -> Trip {
  planned = job else {
    home = @spot.distance(socket)
    return Trip { minutes: home, energy: home * driving_effort }
  }

  out = @spot.distance(planned.spot)
  back = planned.spot.distance(socket)
  after_arriving = match planned.work {
    :chore(chore) => planned.minutes_left * chore.effort + back * driving_effort
    :tow(_) => (planned.minutes_left + back) * towing_effort
  }

  Trip { minutes: out + planned.minutes_left + back, energy: out * driving_effort + after_arriving }
}

// The rule for taking on a job, in the spec's terms: the robot is back by its turn, and its charge
// covers the work, the trip back and the wait, with its reserve left over.
pub spec fn is_covered(robot: Robot, job: Job?, turn: Turn, now: Int) -> Bool {
  site = job?.spot else robot.spot
  (working_effort, returning_effort) = match job?.work {
    some(:chore(chore)) => (Int(chore.effort), driving_effort)
    some(:tow(_)) => (towing_effort, towing_effort)
    none => (0, driving_effort)
  }

  working_minutes = job?.minutes_left else 0
  back_at = now + robot.spot.distance(site) + working_minutes + site.distance(socket)
  work = robot.spot.distance(site) * driving_effort + working_minutes * working_effort
  trip_back = site.distance(socket) * returning_effort
  wait = (turn.start - back_at) * waiting_effort
  reserve = robot.battery.capacity * robot.temperament.caution / 100
  back_at <= turn.start and work + trip_back + wait + reserve <= robot.battery.charge
}

// Returns how long the robot needs to finish any job and get to the socket.
pub spec fn minutes_home(robot: Robot) -> Int {
  :busy(job) = robot.state else return robot.spot.distance(socket)
  robot.spot.distance(job.spot) + job.minutes_left + job.spot.distance(socket)
}

// Returns the charge that it expects to have at `minute`, if it makes the trip and then waits.
// That's negative if it would run out.
pub fn Robot.forecast(self, trip: Trip, minute: Int, now: Int) -> Int {
  @battery.charge - trip.energy - (minute - now - trip.minutes) * waiting_effort
}

pub fn Robot.can_afford(self, job: Job?, turn: Turn, now: Int) -> Bool {
  claim result == is_covered(self, job, turn, now)

  trip = @trip(job)
  now + trip.minutes <= turn.start and @forecast(trip, turn.start, now) >= @reserve()
}

// Offers the robot a job to do before `turn`, and returns whether it accepted.
pub fn Robot.offer(edit self, job: Job, turn: Turn, now: Int) -> Bool {
  proved require job == job.whole()
  claim result == (old @state is :free and is_covered(old self, job, turn, now))
  claim self == if result { Robot { ..old self, state: :busy(job) } } else { old self }

  if @state is not :free or not @can_afford(job, turn, now) { return false }
  @state = :busy(job)
  true
}

pub fn Robot.drop_job(edit self) {
  if @state is :busy(_) { @state = :free }
}

pub fn Robot.charge(edit self) { @battery = @battery.charged() }

// A new battery comes with the charge that the old one had, so it's no way around the socket.
pub fn Robot.renew_battery(edit self) { @battery = @battery.renewed() }

// Moves a stranded robot, which is free again once it's at the socket.
pub fn Robot.carry_to(edit self, spot: Spot) {
  @spot = spot
  if spot == socket { @state = :free }
}

// What an estimate doesn't know about.
pub data Conditions { is_muddy: Bool = false, is_cold: Bool = false }

// Returns the joules that the robot's next minute off the charger really takes.
pub spec fn real_cost(robot: Robot, conditions: Conditions) -> Int {
  claim 0 <= result <= battery.new_capacity

  (estimate, is_moving) = match robot.state {
    :stranded(_) => (0, false)
    :free if robot.spot == socket => (waiting_effort, false)
    :free => (driving_effort, true)
    :busy(job) if robot.spot != job.spot => (driving_effort, true)
    :busy(job) if job.minutes_left > 0 and job.work is :chore(chore) => (Int(chore.effort), false)
    :busy(job) => (towing_effort, job.minutes_left == 0)
  }

  effort = if is_moving and conditions.is_muddy { estimate * 250 / 100 } else { estimate }
  percent = (if conditions.is_cold { 125 } else { 100 }) + (100 - robot.battery.health()) / 2
  effort * percent / 100
}

// Whether the battery has paid for a minute in these conditions, in both charge and wear.
pub spec fn has_paid(robot: Robot, before: Robot, conditions: Conditions) -> Bool {
  robot.battery == before.battery.drained(real_cost(before, conditions))
}

pub spec fn has_nearly_watered(robot: Robot, spot: Spot) -> Bool {
  robot.state is :busy(job)
    and job.work == :chore(:water)
    and job.spot == spot
    and job.minutes_left == 1
}

// Whether any job that the robot has is the one that it had before, and is a minute further on.
pub spec fn has_carried_on(robot: Robot, before: Robot) -> Bool {
  :busy(job) = robot.state else return true
  before.state is :busy(was)
    and job.work == was.work
    and (job.spot == was.spot or was.minutes_left == 0)
    and minutes_home(robot) == minutes_home(before) - 1
}

// Spends a minute off the charger. Returns the job, if that finished it.
pub fn Robot.act(edit self, conditions: Conditions) -> Job? {
  claim @battery.charge <= old @battery.charge
  claim has_paid(self, old self, conditions)
  claim has_carried_on(self, old self)

  var finished: Job? = none
  match @state {
    :free if @spot == socket => @exert(waiting_effort, conditions)
    :free => @move_toward(socket, driving_effort, conditions)
    :busy(job) => finished = @work_on(job, conditions)
    :stranded(minutes) => {
      @exert(0, conditions)  // A flat battery ages even as it lies there.
      @state = :stranded(minutes + 1)
      return none
    }
  }

  if @battery.is_flat() and @spot != socket { @state = :stranded(0) }
  finished
}

fn Robot.work_on(edit self, take job: Job, conditions: Conditions) -> Job? {
  proved require @state == :busy(job)

  if @spot != job.spot {
    @move_toward(job.spot, driving_effort, conditions)
  } else if job.minutes_left > 0 {
    @exert(if job.work is :chore(chore) { chore.effort } else { towing_effort }, conditions)
    job.minutes_left -= 1
  } else {
    @move_toward(socket, towing_effort, conditions)
    job.spot = @spot
  }

  is_done = job.minutes_left == 0 and (job.work is :chore(_) or @spot == socket)
  @state = if is_done { :free } else { :busy(job) }
  if is_done { job } else { none }
}

// Pulling out of mud takes two and a half times the effort.
fn Robot.move_toward(edit self, goal: Spot, effort: Size, conditions: Conditions) {
  proved require @state is not :stranded(_)

  @exert(if conditions.is_muddy { effort * 5 / 2 } else { effort }, conditions)
  @spot = @spot.step_toward(goal)
}

// The cold wastes another quarter, and a battery wastes 1% for every 2% of health that it has lost.
fn Robot.exert(edit self, effort: Size, conditions: Conditions) {
  waste = (if conditions.is_cold { 25 } else { 0 }) + (100 - @battery.health()) / 2
  @battery = @battery.drained(effort * (100 + waste) / 100)
}
