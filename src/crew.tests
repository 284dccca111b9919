import ./fixtures { garden_with, robot_with, schedule_of, tiles_out }

type Scene { crew: Crew, garden: Garden = Garden.empty(0), now: Int = 0, events: List<Event> = [] }

fn Scene.run(edit self, minutes: Size) {
  for _ in 0..minutes {
    @crew.plan(@garden, @now, edit @events)
    @crew.act(edit @garden, @now, false, edit @events)
    @now += 1
  }
}

test "robots share out the chores, do them and come home" {
  var scene = Scene { crew: Crew.new([robot_with(80); 3]), garden: garden_with([4, 6]) }
  scene.run(1)
  expect scene.crew.robots.map(robot => robot.job()?.spot) == [tiles_out(4), tiles_out(6), none]

  scene.run(15)
  expect scene.garden.beds.all((_, bed) => not bed.needs(:water))
  expect scene.crew.robots.all(robot => robot.is_docked())
}

test "three empty robots at the socket charge one after another, each to its preferred level" {
  var scene = Scene { crew: Crew.new([robot_with(10); 3]) }, order = List<Int>(), peaks = [0; 3]
  for _ in 0..100 {
    before = scene.crew.robots
    scene.run(1)
    for id, robot in scene.crew.robots {
      if robot.battery.charge > before[id].battery.charge { order.push(id) }
      peaks[id] = max(peaks[id], robot.battery.percent())
    }
  }

  order.dedup()
  expect order == [0, 1, 2]
  expect peaks.all(peak => peak is 80..=81)
}

test "a robot charges first for a chore that it can't afford yet" {
  var scene = Scene { crew: Crew.new([robot_with(20); 3]), garden: garden_with([20]) }
  scene.run(20)
  expect scene.crew.robots.all(robot => robot.is_docked())
  scene.run(10)
  expect scene.crew.robots[0].job()?.spot == tiles_out(20)
}

test "a robot that runs flat is stranded, and gives up its turn" {
  robots = [robot_with(1, column: 9), robot_with(80), robot_with(80)]
  var scene = Scene { crew: Crew { robots, schedule: schedule_of([(9, 30)]) } }
  scene.run(10)
  expect scene.events == [:stranded(0)] and scene.crew.robots[0].spot == tiles_out(7)
  expect scene.crew.schedule.turns[0] is none
}

test "when two robots ask for the same turn in the same minute, just one gets it" {
  robots = [robot_with(5), robot_with(5), robot_with(70, generosity: 100)]
  var scene = Scene { crew: Crew { robots, schedule: schedule_of([(25, 30), (55, 30), (5, 20)]) } }
  scene.run(1)
  expect scene.events == [:traded(0, 2), :traded(1, 2)]
  expect scene.crew.schedule.turns.map(turn => turn?.start) == [5, 35, 66]
}
