// Robots, schedules, gardens, greenhouses and a diary for tests to start from.
import ../battery { Battery, Percent }
import ../diary { Diary }
import ../floor { Column, Row, Spot }
import ../garden { Garden, with_coins }
import ../greenhouse { Greenhouse, assemble, battery_price }
import ../robot { Robot }
import ../schedule { Length, Schedule, robot_count }
import ../temperament { Caution, Temperament }
import ./times { at }

pub const steady = Temperament { caution: 20, generosity: 60, preferred_charge: 85 }

pub fn tile(column: Column, row: Row) -> Spot { Spot { column, row } }

// Returns the tile that's this many straight out from the socket.
pub fn tiles_out(column: Column) -> Spot { Spot { column, row: floor.socket.row } }

// Returns a robot with a new battery, which prefers to charge it to 80%.
pub fn robot_with(
  percent: Percent,
  column: Column = 0,
  caution: Caution = 0,
  generosity: Percent = 0,
) -> Robot {
  temperament = Temperament { caution, generosity, preferred_charge: 80 }
  Robot.new(temperament, Battery.new(percent), tiles_out(column))
}

// Each robot in order asks for a start and a length, and gets the first opening from there.
pub fn schedule_of(turns: [(Int, Length)]) -> Schedule {
  var booked = Schedule.new()
  for id, (start, length) in turns { booked.book(id, booked.opening(id, start, length, length)) }
  booked
}

// Returns a garden with new lettuce beds, which need water, this many tiles out from the socket.
pub fn garden_with(columns: [Column]) -> Garden {
  var planted = Garden.empty(0)
  for column in columns {
    planted.lay(tiles_out(column), :lettuce) catch e { panic("can't lay a bed: {e}") }
  }

  planted
}

pub fn without_beds(robots: [Robot; robot_count]) -> Greenhouse {
  assemble(robots, Garden.empty(0))
}

// Returns a new game, but with batteries that are worn out, and just the coins to replace one.
pub fn worn_out_greenhouse() -> Greenhouse {
  start = Greenhouse.new()
  var robots = copy start.crew.robots
  for edit robot in robots {
    robot = Robot.new(robot.temperament, Battery.new(10, battery.worn_out_capacity))
  }

  assemble(robots, with_coins(start.garden, battery_price))
}

// Returns seven mornings, without the time that it takes to play them.
pub fn full_diary() -> Diary {
  start = Greenhouse.new()
  var diary = Diary.new(start)
  for day in 2..=7 {
    diary.add(assemble(start.crew.robots, start.garden, at(day, 6)))
  }

  diary
}
