// Saves that have the right checksum, but hold what no play could lead to.
import bytes { Bytes }
import crc
import ../app { App }
import ../bed { Bed }
import ../floor { Spot }
import ../journal { News, Reading }
import ../robot { Job, State }
import ../schedule { Turn }
import ../speed { Speed }
import ../temperament { Temperament }
import ./times { at, run_to }

// These have the same bytes as the game's types, but none of their rules, so a save can be forged.
pub data RawSave {
  greenhouse: RawGreenhouse,
  diary: RawDiary,
  cursor: Spot,
  selected: Int,
  speed: Speed,
}

pub RawSave is Bytes

pub data RawDiary { mornings: List<Box<RawGreenhouse>> }  // A Box is written as a Frozen is.
pub data RawGreenhouse { now: Int, crew: RawCrew, garden: RawGarden, journal: RawJournal }
pub data RawCrew { robots: [RawRobot; 3], schedule: RawSchedule }
pub data RawRobot { temperament: Temperament, battery: RawBattery, spot: Spot, state: State }
pub data RawBattery { charge: Int, capacity: Int }
pub data RawSchedule { turns: [Turn?; 3] }
pub data RawGarden { beds: Map<Spot, Bed>, coins: Int }
pub data RawJournal { day: Deque<RawEntry>, news: List<News>, best_day: Int }
pub data RawEntry { readings: [Reading; 3], coins: Int, losses: Int, strandings: Int }

pub fn second_morning() -> RawSave {
  var app = App.new()
  run_to(edit app, at(2, 6))
  bytes.try_decode<RawSave>(bytes.encode(app.to_save())) else panic("the raw types are out of date")
}

pub fn forged(raw: RawSave) -> List<u8> {
  body = bytes.encode(raw)
  concat([crc.crc32(0, body).be_bytes(), body])
}

const a_bed = Spot { column: 3, row: 1 }
const no_bed = Spot { column: 3, row: 2 }

// Puts the robots at the wall with turns to come, and sends Acorn off to weed.
pub fn RawGreenhouse.arrange(edit self) {
  for id, edit robot in @crew.robots {
    (robot.spot, robot.state) = (floor.socket, :free)
    @crew.schedule.turns[id] = Turn { start: @now + 60 + 10 * id, length: 10 }
  }

  @crew.robots[0].state = :busy(Job.chore(:weed, a_bed))
}

pub type Breach =
  | minute_held_twice
  | chore_with_no_bed
  | chore_shared
  | late_for_turn
  | endless_turn
  | distant_turn
  | stranded_too_long
  | tow_for_nobody
  | overcharged
  | bed_on_ramp
  | melon_in_shade
  | debt
  | two_charged_at_once
  | reading_too_high
  | earnings_overflow
  | best_too_low
  | news_from_the_future
  | gave_up_in_the_future

pub fn RawGreenhouse.commit(edit self, breach: Breach) {
  edit basil = @crew.robots[1]
  edit turns = @crew.schedule.turns
  match breach {
    :minute_held_twice => turns[1] = Turn { start: @now + 69, length: 1 }
    :chore_with_no_bed => basil.state = :busy(Job.chore(:weed, no_bed))
    :chore_shared => basil.state = :busy(Job.chore(:weed, a_bed))
    :late_for_turn => turns[0] = Turn { start: @now + 1, length: 10 }
    :endless_turn => turns[2] = Turn { start: @now + 80, length: each(1 << 50, Int.max_value()) }
    :distant_turn => turns[2] = Turn { start: each(Int.min_value(), Int.max_value()), length: 10 }
    :stranded_too_long => (basil.spot, basil.state) = (no_bed, :stranded(6 * 60))
    :tow_for_nobody => basil.state = :busy(Job.tow(2, no_bed))
    :overcharged => basil.battery.charge = basil.battery.capacity + 1
    :bed_on_ramp => @garden.beds[floor.socket] = Bed { crop: :lettuce }
    :melon_in_shade => @garden.beds[no_bed] = Bed { crop: :melon }
    :debt => @garden.coins = -1
    :two_charged_at_once =>
      @journal.day[0].readings = [Reading { activity: :charging, percent: 50 }; 3]
    :reading_too_high => @journal.day[0].readings[0].percent = 101
    :earnings_overflow => @journal.day[0].coins = Int.max_value()
    :best_too_low => @journal.best_day = each(-1, 95)
    :news_from_the_future => @journal.news[0].minute = @now
    :gave_up_in_the_future => @journal.news.push(News { minute: @now + 1, event: :gave_up(0) })
  }
}

pub fn forged_with(breach: Breach) -> List<u8> {
  var raw = second_morning()
  raw.greenhouse.arrange()
  raw.greenhouse.commit(breach)
  forged(raw)
}
