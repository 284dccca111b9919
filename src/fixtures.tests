// Robots, schedules and gardens that several modules' tests start from.
import ./battery { Battery, Percent }
import ./floor { Column, Row, Spot }
import ./garden { Garden }
import ./robot { Robot }
import ./schedule { Length, Schedule }
import ./temperament { Caution, Temperament }

pub fn tile(column: Column, row: Row) -> Spot { Spot { column, row } }

// Returns the tile that's this many straight out from the socket.
pub fn tiles_out(column: Column) -> Spot { Spot { column, row: floor.socket.row } }

// Returns a robot with a new battery, which prefers to charge it to 80%.
pub fn robot_with(
  percent: Percent,
  column: Column = 0,
  caution: Caution = 0,
  generosity: Percent = 0,
) -> Robot {
  temperament = Temperament { caution, generosity, preferred_charge: 80 }
  Robot.new(temperament, Battery.new(percent), tiles_out(column))
}

// Each robot in order asks for a start and a length, and gets the first opening from there.
pub fn schedule_of(turns: [(Int, Length)]) -> Schedule {
  var booked = Schedule.new()
  for id, (start, length) in turns { booked.book(id, booked.opening(id, start, length, length)) }
  booked
}

// Returns a garden with new lettuce beds, which need water, this many tiles out from the socket.
pub fn garden_with(columns: [Column]) -> Garden {
  var planted = Garden.empty(0)
  for column in columns {
    planted.lay(tiles_out(column), :lettuce) catch e { panic("can't lay a bed: {e}") }
  }

  planted
}
