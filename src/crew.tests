import ./battery { Battery }
import ./testing/fixtures { garden_with, robot_with, schedule_of, tiles_out }

type Scene { crew: Crew, garden: Garden = Garden.empty(0), now: Int = 0, events: List<Event> = [] }

fn Scene.run(edit self, minutes: Size, is_cold: Bool = false) {
  for _ in 0..minutes {
    @crew.plan(@garden, @now, edit @events)
    @crew.act(edit @garden, @now, is_cold, edit @events)
    @now += 1
  }
}

// Runs the scene, and returns the minutes in which the robot gained charge.
fn Scene.charging_minutes(edit self, id: RobotId, minutes: Size) -> List<Int> {
  var gained = List<Int>()
  for _ in 0..minutes {
    before = @crew.robots[id].battery.charge
    @run(1)
    if @crew.robots[id].battery.charge > before { gained.push(@now - 1) }
  }

  gained
}

// ## Choosing chores

test "robots share out the chores, do them and come home" {
  var scene = Scene { crew: Crew.new([robot_with(80); 3]), garden: garden_with([4, 6]) }
  scene.run(1)
  expect scene.crew.robots.map(robot => robot.job()?.spot) == [tiles_out(4), tiles_out(6), none]

  scene.run(15)
  expect scene.garden.beds.all((_, bed) => not bed.needs(:water))
  expect scene.crew.robots.all(robot => robot.is_docked())
}

test "a robot picks the chore that's nearest to it, and not to the wall" {
  robots = [robot_with(80, column: 9), robot_with(0), robot_with(0)]
  var scene = Scene { crew: Crew.new(robots), garden: garden_with([2, 10]) }
  scene.run(1)
  expect scene.crew.robots[0].job()?.spot == tiles_out(10)
}

test "a robot that can't afford the best chore takes the next that it can" {
  robots = [robot_with(20, column: 14), robot_with(80), robot_with(80)]
  var scene = Scene { crew: Crew.new(robots), garden: garden_with([2, 23]) }
  scene.run(1)
  expect scene.crew.robots[0].job()?.spot == tiles_out(2)
}

test "a robot charges first for a chore that it can't afford yet" {
  var scene = Scene { crew: Crew.new([robot_with(20); 3]), garden: garden_with([20]) }
  scene.run(20)
  expect scene.crew.robots.all(robot => robot.is_docked())
  scene.run(10)
  expect scene.crew.robots[0].job()?.spot == tiles_out(20)
}

// ## At the socket

test "a nearly charged robot tops up at once for a chore that it can't afford, and otherwise rests" {
  is_work_waiting = each(true, false)
  var scene = Scene { crew: Crew.new([robot_with(70, caution: 40); 3]) }
  if is_work_waiting { scene.garden = garden_with([23]) }
  expect scene.charging_minutes(0, 1).is_empty() != is_work_waiting
}

test "three empty robots at the socket charge one after another, each to its preferred level" {
  var scene = Scene { crew: Crew.new([robot_with(10); 3]) }, order = List<Int>(), peaks = [0; 3]
  for _ in 0..100 {
    before = scene.crew.robots
    scene.run(1)
    for id, robot in scene.crew.robots {
      if robot.battery.charge > before[id].battery.charge { order.push(id) }
      peaks[id] = max(peaks[id], robot.battery.percent())
    }
  }

  order.dedup()
  expect order == [0, 1, 2]
  expect peaks.all(peak => peak is 80..=81)
}

test "a robot whose turn has begun gains nothing until it gets to the socket" {
  robots = [robot_with(20, column: 3), robot_with(80), robot_with(80)]
  var scene = Scene { crew: Crew { robots, schedule: schedule_of([(0, 30)]) } }
  expect scene.charging_minutes(0, 6) == [3, 4, 5]
}

test "a robot unplugs as soon as it has its preferred charge, and frees the rest of its turn" {
  robots = [robot_with(each(70, 76, 79, 80)), robot_with(80), robot_with(80)]
  minutes = robots[0].battery.minutes_to(80)
  var scene = Scene { crew: Crew { robots, schedule: schedule_of([(0, 30)]) } }
  expect scene.charging_minutes(0, minutes + 1) == List.filled_by(minutes, minute => minute)
  expect scene.crew.schedule.turns[0] is some(next) and next.start >= 30
}

test "when two robots ask for the same turn in the same minute, just one gets it" {
  robots = [robot_with(5), robot_with(5), robot_with(70, generosity: 100)]
  var scene = Scene { crew: Crew { robots, schedule: schedule_of([(25, 30), (55, 30), (5, 20)]) } }
  scene.run(1)
  expect scene.events == [:traded(0, 2), :traded(1, 2)]
  expect scene.crew.schedule.turns.map(turn => turn?.start) == [5, 35, 66]
}

// ## What a minute costs

// Returns what the robot spends in a minute, with a bed this far out that was just watered.
fn cost_of_minute(robot: Robot, mud_column: floor.Column, is_cold: Bool = false) -> Int {
  var scene = Scene { crew: Crew.new([robot; 3]), garden: garden_with([mud_column]) }
  _ = scene.garden.tend(tiles_out(mud_column), :water)
  scene.run(1, is_cold)
  robot.battery.charge - scene.crew.robots[0].battery.charge
}

test "it's the mud under a robot that costs it, and not the mud ahead or behind" {
  driver = robot_with(80, column: 5)
  dry = cost_of_minute(driver, mud_column: 20)
  expect dry > 0 and cost_of_minute(driver, mud_column: 5) == dry * 5 / 2
  expect cost_of_minute(driver, mud_column: each(4, 6)) == dry
}

test "the cold adds a quarter to a drive or a wait" {
  robot = robot_with(80, column: each(0, 5))
  warm = cost_of_minute(robot, mud_column: 20)
  expect warm > 0 and cost_of_minute(robot, mud_column: 20, is_cold: true) == warm * 5 / 4
}

// ## Strandings and rescues

test "a robot that runs flat is stranded, and gives up its turn" {
  robots = [robot_with(1, column: 9), robot_with(80), robot_with(80)]
  var scene = Scene { crew: Crew { robots, schedule: schedule_of([(9, 30)]) } }
  scene.run(10)
  expect scene.events == [:ran_flat(0, :more_caution)] and scene.crew.robots[0].spot == tiles_out(7)
  expect scene.crew.schedule.turns[0] is none
}

test "one of two generous friends tows a stranded robot home, where it charges" {
  kind = robot_with(80, generosity: 20)
  var scene = Scene { crew: Crew.new([robot_with(1, column: 9), kind, kind]) }
  scene.run(14)
  expect scene.crew.robots.map(robot => robot.spot.column) == [4, 4, 0]

  scene.run(20)
  expect scene.events == [:ran_flat(0, :more_caution), :towed_home(1, 0)]
  expect scene.crew.robots[0].battery.percent() > 40
}

test "a friend that can't afford a tow charges, and then goes" {
  robots = [robot_with(1, column: 22), robot_with(20, generosity: 50), robot_with(80)]
  var scene = Scene { crew: Crew.new(robots) }
  scene.run(20)
  expect scene.crew.is_charging(1, scene.now)
  scene.run(60)
  expect scene.events.has(:towed_home(1, 0))
}

// Returns a scene in which the first robot has just been stranded, and beds by the wall need water.
fn tow_or_chore(helper: Robot) -> Scene {
  var scene = Scene { crew: Crew.new([robot_with(0, column: 20), helper, robot_with(0)]) }
  scene.run(1)
  scene.garden = garden_with([1, 2, 3, 4, 5, 6, 7, 8, 9])
  scene
}

test "a friend's next job is the tow and not a nearer chore, even if it has to charge first" {
  (percent, has_to_charge) = each((80, false), (25, true))
  var scene = tow_or_chore(robot_with(percent, generosity: 100)), minutes_charged = 0
  while scene.crew.robots[1].job() is none and scene.now < rescue.gardener_delay {
    minutes_charged += scene.charging_minutes(1, 1).size
  }

  expect scene.crew.robots[1].job()?.work == :tow(0)
  expect (minutes_charged > 0) == has_to_charge
}

test "the gardener fetches a robot that's too far for its friends' generosity" {
  stingy = robot_with(80, generosity: 10)
  var scene = Scene { crew: Crew.new([robot_with(1, column: 9), stingy, stingy]) }
  scene.run(241)
  expect scene.events == [:ran_flat(0, :more_caution)]
  scene.run(1)
  expect scene.events.last() == :wheeled_home(0) and scene.crew.robots[0].is_docked()
}

// These friends turn generous just as the gardener is due. In the cold, the whole tow is too much
// for one of them. Returns how the rescue goes.
fn late_rescue(helpers: [RobotId]) -> List<Event> {
  old_friend = Robot.new(robot_with(80).temperament, Battery.new(80, 110_000))
  var scene = Scene { crew: Crew.new([robot_with(0, column: 23), old_friend, old_friend]) }
  scene.run(rescue.gardener_delay)
  for id in helpers { scene.crew.robots[id].temperament.generosity = 100 }

  scene.run(6 * 60, is_cold: true)
  scene.events.filter(happened => happened is not :traded(_, _))
}

test "the gardener waits for a tow that's under way, and fetches both robots if it fails" {
  expect late_rescue([1]) == [
    :ran_flat(0, :more_caution),
    :ran_flat(1, :more_caution),
    :wheeled_home(0),
    :wheeled_home(1),
  ]
}

test "a second friend finishes a tow that failed, and goes back for the first" {
  expect late_rescue([1, 2]) == [
    :ran_flat(0, :more_caution),
    :ran_flat(1, :more_caution),
    :towed_home(2, 0),
    :towed_home(2, 1),
  ]
}

test "a robot that goes flat at the wall isn't stranded, and keeps its turn" {
  robots = [robot_with(0), robot_with(10), robot_with(80)]
  var scene = Scene { crew: Crew { robots, schedule: schedule_of([(20, 30), (0, 20)]) } }
  expect scene.charging_minutes(0, 22) == [20, 21] and scene.events == []
}

test "all three get home even if they're stranded at once" {
  var scene = Scene { crew: Crew.new([robot_with(1, column: 9, generosity: 100); 3]) }
  scene.run(400)
  expect scene.crew.robots.all(robot => robot.is_docked() and robot.battery.percent() > 50)
}

test "a robot that could never afford a tow gets on with its chores" {
  robots = [robot_with(0, column: 23), robot_with(80, caution: 40, generosity: 100), robot_with(1)]
  var scene = Scene { crew: Crew.new(robots), garden: garden_with([1, 2, 3]) }
  scene.run(20)
  expect scene.garden.beds.all((_, bed) => not bed.needs(:water))
}

// ## Following a moved bed

// Returns a crew whose first robot is about to water a bed 4 tiles out, for a turn from minute 20
// to 30. Its friends hold minutes 30 to 40, and 45 to 100.
fn crew_off_to_water(percent: battery.Percent) -> Crew {
  var crew = Crew {
    robots: [robot_with(percent), robot_with(80), robot_with(80)],
    schedule: schedule_of([(20, 10), (30, 10), (45, 55)]),
  }

  expect crew.offer(0, Job.chore(:water, tiles_out(4)), 0)
  crew
}

test "to follow its bed, a robot keeps its turn, or else finds one as long, or else any gap" {
  (column, percent, start, length) = each(
    (8, 15, 20, 10),  // It's back just as its turn begins.
    (9, 27, 100, 10),
    (9, 26, 22, 8),  // It can't wait that long, and keeps the end of its turn.
    (13, 23, 40, 5),
  )
  before = crew_off_to_water(percent)
  var crew = copy before, events = List<Event>()
  crew.follow_bed(tiles_out(4), tiles_out(column), 0, edit events)
  expect events.is_empty()
  expect crew.robots[0].job() == Job.chore(:water, tiles_out(column))
  expect crew.schedule.turns[0] == Turn { start, length }
  expect crew.schedule.turns[1..] == before.schedule.turns[1..]
}

test "a robot that can't afford to follow its bed gives the chore up, and keeps its turn" {
  // It lacks the charge for the trip, for the wait or for its reserve.
  (column, percent, caution) = each((23, 30, 0), (13, 22, 0), (13, 23, 5))
  var crew = crew_off_to_water(percent), events = List<Event>()
  crew.robots[0].temperament.caution = caution
  before = crew.schedule
  crew.follow_bed(tiles_out(4), tiles_out(column), 0, edit events)
  expect crew.robots[0].state is :free and crew.schedule == before and events == [:gave_up(0)]
}

test "a tow goes on if the bed under the stranded friend is moved" {
  kind = robot_with(80, generosity: 20)
  var scene = Scene { crew: Crew.new([robot_with(1, column: 9), kind, kind]) }
  scene.run(each(5, 14))
  before = scene.crew
  expect before.robots[1].job()?.spot == before.robots[0].spot
  scene.crew.follow_bed(before.robots[0].spot, tiles_out(1), scene.now, edit scene.events)
  expect scene.crew == before
}
