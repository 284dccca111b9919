import ./battery { Capacity, Percent }
import ./clock { dawn, dusk, minutes_per_day }
import ./floor { Column }
import ./garden { with_coins }
import ./soundness
import ./temperament { Caution, PreferredCharge }
import ./testing/dials { Dials, set_dials }
import ./testing/fixtures { garden_with, robot_with, steady, tile, without_beds }
import ./testing/orders { Order, nth_bed }
import ./testing/screens { headline_of }
import ./testing/times { at, run_for }
import ./wording

// This is for testing/fixtures, since only this module can put a greenhouse together.
pub fn assemble(robots: [Robot; robot_count], garden: Garden, now: Size = dawn) -> Greenhouse {
  require robots.all(robot => robot.state is :free)

  Greenhouse { now, crew: Crew.new(robots), garden, journal: Journal.new() }
}

// Returns a greenhouse with three like robots, and a bed on every tile of these columns.
fn planted(
  crop: Crop,
  columns: [Column],
  temperament: Temperament,
  capacity: Capacity = battery.new_capacity,
) -> Greenhouse {
  var beds = Garden.empty(10_000)
  for column in columns {
    for row in 0..floor.rows { beds.lay(Spot { column, row }, crop) }
  }

  robots = [Robot.new(temperament, Battery.new(70, capacity)); 3]
  Greenhouse { ..Greenhouse.new(), crew: Crew.new(robots), garden: beds }
}

// ## Night and day

test "night lasts from nine to six" {
  nights = [359, 360, 1_259, 1_260, 1_799, 1_800].map(
    now => Greenhouse { ..Greenhouse.new(), now }.is_night()
  )
  expect nights == [true, false, false, true, true, false]
}

test "waiting costs a quarter more from dusk" {
  var greenhouse = Greenhouse { ..without_beds([robot_with(80); 3]), now: dusk - 1 }
  var costs = List<Int>()
  for _ in 0..2 {
    before = greenhouse.crew.robots[0].battery.charge
    greenhouse.tick()
    costs.push(before - greenhouse.crew.robots[0].battery.charge)
  }

  expect costs[0] > 0 and costs[1] == costs[0] * 5 / 4
}

// ## What a garden earns

test "the robots keep the starting garden alive on their own" {
  var greenhouse = Greenhouse.new()
  for _ in 0..3 {
    run_for(edit greenhouse, minutes_per_day)
    expect greenhouse.journal.losses_in_last_day() == 0
    expect greenhouse.journal.coins_in_last_day() >= 75
  }
}

fn third_days_coins(temperament: Temperament) -> Int {
  var greenhouse = planted(:tomato, [8, 9, 10, 11, 12, 13], temperament)
  run_for(edit greenhouse, 3 * minutes_per_day)
  greenhouse.journal.coins_in_last_day()
}

test "a big garden does better on a steady rhythm than with a dial at either end" {
  extreme = each(
    Temperament { ..steady, caution: 0 },
    Temperament { ..steady, caution: 40 },
    Temperament { ..steady, preferred_charge: 50 },
    Temperament { ..steady, preferred_charge: 100 },
  )
  expect third_days_coins(steady) > third_days_coins(extreme)
}

test "worn-out robots can still earn a new battery from lettuce by the wall" {
  var greenhouse = planted(:lettuce, [1, 2], steady, battery.worn_out_capacity)
  run_for(edit greenhouse, 2 * minutes_per_day)
  expect greenhouse.garden.coins >= 10_000 + battery_price
}

test "a crop that rots is in the news, and counts as lost" {
  // Flat robots this far out aren't home before the bed that starts ripe has rotted.
  var greenhouse = Greenhouse { ..Greenhouse.new(), crew: Crew.new([robot_with(0, column: 23); 3]) }
  run_for(edit greenhouse, 240)
  expect greenhouse.journal.news.last()?.event == :lost(:lettuce, :rotted)
  expect greenhouse.journal.losses_in_last_day() == 1
}

// ## What a robot is said to be doing

test "the player is told who is stranded, and who tows them" {
  var greenhouse =
    without_beds([robot_with(1, column: 9), robot_with(80, generosity: 100), robot_with(80)])
  var story = List<Text>()
  for _ in 0..20 {
    story.push("{wording.doing(greenhouse, 0)} / {wording.doing(greenhouse, 1)}")
    greenhouse.tick()
  }

  story.dedup()
  expect story == [
    "heading home / resting",
    "stranded! / resting",
    "stranded! / off to tow Acorn",
    "stranded! / towing Acorn",
    "being towed / towing Acorn",
    "waiting for its turn / waiting for its turn",
    "charging / waiting for its turn",
  ]
  expect greenhouse.journal.news.map(headline_of)
    == ["Acorn ran flat and is stranded. More caution would help.", "Basil towed Acorn home."]
}

test "a robot at the wall only counts as queuing if it's low and it isn't its turn" {
  var greenhouse = without_beds([robot_with(10), robot_with(10), robot_with(80)])
  run_for(edit greenhouse, 2)
  expect [0, 1, 2].map(id => greenhouse.journal.reading(id, 1)?.activity)
    == [:charging, :queuing, :resting]
}

test "a robot that needs a little more charge for a chore is shown as waiting for the socket" {
  // The chore takes 31% on top of the second robot's reserve, and the first has the socket.
  robots = [robot_with(10), robot_with(70, caution: 40), robot_with(10)]
  var greenhouse = Greenhouse { ..without_beds(robots), garden: garden_with([20]) }
  run_for(edit greenhouse, 20)
  expect wording.doing(greenhouse, 1) == "waiting for its turn"
  expect greenhouse.journal.queuing_percent(1) == 100
}

// Lets a minute pass with the robot at the wall, first with the socket to itself, and then behind a
// friend that's flat. If it stays there both times, it's waiting just if it lost a charge by that.
fn expect_waits_are_counted(robot: Robot, columns: [Column]) {
  flat = robot_with(0)
  beds = garden_with(Set.of(columns).keys().filter(column => column > 0))
  var first = Greenhouse { ..without_beds([robot, flat, flat]), garden: beds }
  var second = Greenhouse { ..without_beds([flat, robot, flat]), garden: beds }
  first.tick()
  second.tick()
  if not (first.crew.robots[0].is_docked() and second.crew.robots[1].is_docked()) { return }

  would_charge = first.crew.robots[0].battery.charge > robot.battery.charge
  expect second.journal.reading(1, 1)?.activity == if would_charge { :queuing } else { :resting }
}

test "a robot counts as waiting just when it would be charging if the socket were free" (
  caution: Caution,
  preferred_charge: PreferredCharge,
  capacity: Capacity,
  columns: List<Column>,
) {
  // With any generosity, it would give the free socket away.
  temperament = Temperament { caution, generosity: 0, preferred_charge }
  for percent in 0..=100 {
    expect_waits_are_counted(Robot.new(temperament, Battery.new(percent, capacity)), columns)
  }
}

// ## The player's orders

test "a battery can be bought once the old one is worn and there are coins for it" {
  id = each(0..robot_count)
  var greenhouse = Greenhouse.new()
  expect greenhouse.buy_battery(id) fails :battery_is_new
  run_for(edit greenhouse, 2 * minutes_per_day)
  greenhouse.garden = with_coins(greenhouse.garden, 89)
  expect greenhouse.buy_battery(id) fails :costs(90)

  greenhouse.garden = with_coins(greenhouse.garden, 90)
  before = greenhouse
  greenhouse.buy_battery(id)
  expect greenhouse.garden.coins == 0
  expect greenhouse.crew.robots[id].battery.health() == 100
  expect greenhouse.crew.robots[id].battery.charge == before.crew.robots[id].battery.charge
  for other, robot in greenhouse.crew.robots {
    expect other == id or robot == before.crew.robots[other]
  }
}

test "a robot turns back if its bed is dug up" {
  var greenhouse = Greenhouse.new()
  run_for(edit greenhouse, 1)
  job = greenhouse.crew.robots[0].job() else panic("the first robot has no chore")
  greenhouse.dig_up(job.spot)
  expect greenhouse.crew.robots[0].state is :free
}

// Runs until that's so, or for an hour, and returns the time.
fn Greenhouse.run_until(edit self, is_done: fn(Garden) -> Bool) -> Text {
  for _ in 0..60 {
    if is_done(@garden) { break }
    @tick()
  }

  wording.time_of_day(@now)
}

test "a robot that's on its way to a bed follows it nearer" {
  var greenhouse = Greenhouse.new()
  run_for(edit greenhouse, 3)
  greenhouse.move_bed(tile(4, 5), tile(2, 5))
  expect wording.doing(greenhouse, 1) == "off to harvest" and greenhouse.garden.coins == 30
  expect greenhouse.run_until(garden => garden.coins == 32) == "06:10"
}

test "a robot that's on its way to a bed follows it farther" {
  var greenhouse = Greenhouse.new()
  run_for(edit greenhouse, 3)
  greenhouse.move_bed(tile(9, 5), tile(11, 5))
  expect greenhouse.run_until(garden => garden.is_muddy(tile(11, 5))) == "06:17"
}

test "two robots follow one bed, and the one that had begun does its whole chore again" {
  var greenhouse = Greenhouse.new()
  run_for(edit greenhouse, at(1, 11, 44) - dawn)
  expect [1, 2].map(id => wording.doing(greenhouse, id)) == ["harvesting", "off to water"]
  coins = greenhouse.garden.coins
  greenhouse.move_bed(tile(5, 1), tile(4, 2))
  expect greenhouse.run_until(garden => garden.is_muddy(tile(4, 2))) == "11:49"
  expect greenhouse.run_until(garden => garden.coins == coins + 2) == "11:52"
}

// ## However it's played

// Unlike `orders.give`, this goes straight to the greenhouse, and checks each minute of a wait.
fn Greenhouse.play(edit self, order: Order) {
  match order {
    :lay(spot, crop) => @lay(spot, crop)
    :dig_up(nth) => if nth_bed(self, nth) is some(spot) { @dig_up(spot) }
    :move_bed(nth, to) => if nth_bed(self, nth) is some(spot) { @move_bed(spot, to) }
    :move_tended_bed(id, to) => if @crew.robots[id].job() is some(job) { @move_bed(job.spot, to) }
    :turn_dial(id, dial, steps) => @turn_dial(id, dial, steps)
    :buy_battery(id) => @buy_battery(id)
    :wait(minutes) => for _ in 0..minutes { @tick_and_check() }
  }
}

fn Greenhouse.tick_and_check(edit self) {
  @tick()

  // A save made now wouldn't be refused.
  expect soundness.is_playable(self)
  for id, robot in @crew.robots {
    // Two friends may each set out to tow it and fail, before the gardener comes.
    if robot.state is :stranded(minutes) { expect minutes < 6 * 60 }

    job = robot.job() else continue
    turn = @crew.schedule.turns[id] else panic("a busy robot has no turn")
    expect @now + robot.trip(job).minutes <= turn.start

    // Nobody else has the same job, and its bed or friend is still there.
    expect @crew.robots.count(
      other => other.job() is some(its) and its.work == job.work and its.spot == job.spot
    ) == 1
    match job.work {
      :chore(_) => expect @garden.beds.has(job.spot)
      :tow(friend) =>
        expect @crew.robots[friend].state is :stranded(_) and @crew.robots[friend].spot == job.spot
    }
  }
}

test "however it's played, nobody is late for a turn, shares a job or stays stranded" (
  capacity: Capacity,
  orders: List<Order>,
) {
  var greenhouse = planted(:tomato, [8, 12], Temperament { ..steady, caution: 0 }, capacity)
  for order in orders {
    greenhouse.play(order) catch Refusal(_) {}  // A player can ask for what isn't allowed.
  }

  for _ in 0..240 { greenhouse.tick_and_check() }
}

test "a reckless crew keeps those rules for a week, as its batteries wear out" {
  generosity = each(0, 50, 100)
  var greenhouse =
    planted(:tomato, [8, 9, 15, 23], Temperament { ..steady, caution: 0, generosity })
  for _ in 0..7 * minutes_per_day { greenhouse.tick_and_check() }
  expect greenhouse.crew.robots.all(robot => robot.battery.health() < 50)
}

// Gives an order. Unless that digs a bed up, each robot that it leaves without its job has to be in
// the news, and nothing else may change in the journal.
fn Greenhouse.order_and_check_news(edit self, order: Order) {
  before = self
  @play(order) catch Refusal(_) {}
  var expected = before.journal.news.map(item => (item.minute, headline_of(item)))
  for id, was in before.crew.robots {
    if order is not :dig_up(_) and was.job() is not none and @crew.robots[id].job() is none {
      expected.push((@now, "{wording.name(id)} couldn't afford to follow its bed, and gave up."))
    }
  }

  expect @journal.news.map(item => (item.minute, headline_of(item))) == expected.last_items(20)
  expect @journal.reading(0, 1) == before.journal.reading(0, 1) and soundness.is_playable(self)
}

test "however it's played, no order but digging costs a robot its chore without a word" (
  orders: List<Order>,
  row: floor.Row,
) {
  var greenhouse = Greenhouse.new()
  greenhouse.tick()
  for order in orders {
    if order is :wait(_) { greenhouse.play(order) } else { greenhouse.order_and_check_news(order) }
  }

  // Few drawn moves are far enough for a robot to give up.
  for id in 0..robot_count {
    for column in 0..floor.columns {
      var moved = copy greenhouse
      moved.order_and_check_news(:move_tended_bed(id, tile(column, row)))
    }
  }
}

test "robots that give up on one bed are in the news in order, which keeps its last 20 items" {
  var greenhouse = Greenhouse.new(), most_quitters = 0
  set_dials(edit greenhouse, Dials { caution: 40 })
  for _ in 0..6 * minutes_per_day {
    greenhouse.tick()
    job = greenhouse.crew.robots[2].job() else continue
    if greenhouse.crew.robots.count(robot => robot.job()?.spot == job.spot) < 2 { continue }

    var moved = copy greenhouse
    moved.order_and_check_news(:move_tended_bed(2, tile(23, 6)))
    if greenhouse.journal.news.size == 20 {
      most_quitters = max(most_quitters, moved.journal.news.count(item => item.minute == moved.now))
    }
  }

  expect most_quitters >= 2
}
