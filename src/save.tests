import ./app { App, Orders, give }
import ./bed { Bed }
import ./journal { News, Reading }
import ./robot { Job, State }
import ./schedule { Turn }
import ./temperament { Temperament }
import ./testing/times { at, run_to }

test "a garden reopens as it was left, but paused, and plays on as it would have" (
  earlier: Orders,
  speed: Speed,
  later: Orders,
) {
  set_time_limit(120s)
  var app = App.new()
  give(edit app, earlier)
  (app.speed, app.dialog) = (speed, :quit)
  var reopened = App.reopen(app.name, decode(encode(app.to_save())))
  expect reopened == App { ..app, is_paused: true, dialog: none, marked: none, refusal: none }

  (app.speed, reopened.speed) = (:normal, :normal)
  give(edit app, later)
  give(edit reopened, later)

  // Unlike `==`, the bytes go by the order of the beds, which breaks ties between chores.
  expect encode(reopened.to_save()) == encode(app.to_save())
}

// The built game wrote this, a day after every robot was given 0% caution and 50% preferred charge.
const earlier_save: [u8] = embed "golden/stranded.garden"

test "the robots, beds and coins do just what they did in an earlier version" {
  var app = App.new()
  for _ in 0..3 {
    give(edit app, [:turn(:caution, -8), :turn(:preferred_charge, -10), :next_robot])
  }

  run_to(edit app, at(2, 6))
  earlier = decode(earlier_save).greenhouse
  expect app.greenhouse.crew == earlier.crew and app.greenhouse.garden == earlier.garden
}

// Returns the bytes of a garden that's a minute old, so that there are few enough to try them all.
fn small_save() -> List<u8> {
  var app = App.new()
  app.beat()
  encode(app.to_save())
}

test "a save that's empty, cut short or added to is damaged" {
  contents = small_save()
  for size in 0..contents.size { expect decode(contents[..size]) fails :damaged }
  expect decode(contents + [0]) fails :damaged
}

test "a save with any one byte changed is damaged" {
  var contents = small_save()
  for index in 0..contents.size {
    for flipped in [u8(1), 16, 128, 255] {
      contents[index] ^= flipped
      expect decode(contents) fails :damaged
      contents[index] ^= flipped
    }
  }
}

// These have the same bytes as the game's types, but none of their rules, so a save can be forged.
data RawSave is Bytes {
  greenhouse: RawGreenhouse,
  diary: RawDiary,
  cursor: Spot,
  selected: Int,
  speed: Speed,
}

data RawDiary { mornings: List<Box<RawGreenhouse>> }  // A Box is written as a Frozen is.
data RawGreenhouse { now: Int, crew: RawCrew, garden: RawGarden, journal: RawJournal }
data RawCrew { robots: [RawRobot; 3], schedule: RawSchedule }
data RawRobot { temperament: Temperament, battery: RawBattery, spot: Spot, state: State }
data RawBattery { charge: Int, capacity: Int }
data RawSchedule { turns: [Turn?; 3] }
data RawGarden { beds: Map<Spot, Bed>, coins: Int }
data RawJournal { day: Deque<RawEntry>, news: List<News>, best_day: Int }
data RawEntry { readings: [Reading; 3], coins: Int, losses: Int, strandings: Int }

fn second_morning() -> RawSave {
  var app = App.new()
  run_to(edit app, at(2, 6))
  bytes.try_decode<RawSave>(bytes.encode(app.to_save())) else panic("the raw types are out of date")
}

fn forged(raw: RawSave) -> List<u8> { with_checksum(bytes.encode(raw)) }

const a_bed = Spot { column: 3, row: 1 }
const no_bed = Spot { column: 3, row: 2 }

// Puts the robots at the wall with turns to come, and sends Acorn off to weed.
fn RawGreenhouse.arrange(edit self) {
  for id, edit robot in @crew.robots {
    (robot.spot, robot.state) = (floor.socket, :free)
    @crew.schedule.turns[id] = Turn { start: @now + 60 + 10 * id, length: 10 }
  }

  @crew.robots[0].state = :busy(Job.chore(:weed, a_bed))
}

pub type Breach =
  | minute_held_twice
  | chore_with_no_bed
  | chore_shared
  | late_for_turn
  | endless_turn
  | distant_turn
  | stranded_too_long
  | tow_for_nobody
  | overcharged
  | bed_on_ramp
  | melon_in_shade
  | debt
  | two_charged_at_once
  | reading_too_high
  | earnings_overflow
  | best_too_low
  | news_from_the_future
  | gave_up_in_the_future

fn RawGreenhouse.commit(edit self, breach: Breach) {
  edit basil = @crew.robots[1]
  edit turns = @crew.schedule.turns
  match breach {
    :minute_held_twice => turns[1] = Turn { start: @now + 69, length: 1 }
    :chore_with_no_bed => basil.state = :busy(Job.chore(:weed, no_bed))
    :chore_shared => basil.state = :busy(Job.chore(:weed, a_bed))
    :late_for_turn => turns[0] = Turn { start: @now + 1, length: 10 }
    :endless_turn => turns[2] = Turn { start: @now + 80, length: each(1 << 50, Int.max_value()) }
    :distant_turn => turns[2] = Turn { start: each(Int.min_value(), Int.max_value()), length: 10 }
    :stranded_too_long => (basil.spot, basil.state) = (no_bed, :stranded(6 * 60))
    :tow_for_nobody => basil.state = :busy(Job.tow(2, no_bed))
    :overcharged => basil.battery.charge = basil.battery.capacity + 1
    :bed_on_ramp => @garden.beds[floor.socket] = Bed { crop: :lettuce }
    :melon_in_shade => @garden.beds[no_bed] = Bed { crop: :melon }
    :debt => @garden.coins = -1
    :two_charged_at_once =>
      @journal.day[0].readings = [Reading { activity: :charging, percent: 50 }; 3]
    :reading_too_high => @journal.day[0].readings[0].percent = 101
    :earnings_overflow => @journal.day[0].coins = Int.max_value()
    :best_too_low => @journal.best_day = each(-1, 95)
    :news_from_the_future => @journal.news[0].minute = @now
    :gave_up_in_the_future => @journal.news.push(News { minute: @now + 1, event: :gave_up(0) })
  }
}

pub fn forged_with(breach: Breach) -> List<u8> {
  var raw = second_morning()
  raw.greenhouse.arrange()
  raw.greenhouse.commit(breach)
  forged(raw)
}

test "an otherwise sound save is refused if its garden or a morning breaks a rule" {
  set_time_limit(120s)
  var raw = second_morning()
  raw.greenhouse.arrange()
  raw.diary.mornings[0].value.arrange()
  expect decode(forged(raw)) succeeds

  edit broken = if each(true, false) { raw.greenhouse } else { raw.diary.mornings[0].value }
  broken.commit(each(Breach.all))
  expect decode(forged(raw)) fails :unsound
}

test "a save is refused if its diary doesn't lead up to its garden" {
  var raw = second_morning()
  expect decode(forged(raw)) succeeds

  edit mornings = raw.diary.mornings
  match each("empty", "out of order", "out of date", "not at 06:00", "later", "better") {
    "empty" => mornings.clear()
    "out of order" => mornings.reverse()
    "out of date" => mornings.remove(0)
    "not at 06:00" => mornings[1].value.now -= 1
    "later" => mornings[0].value.now = at(3, 6)
    else => mornings[0].value.journal.best_day += 1
  }

  expect decode(forged(raw)) fails :unsound
}
