// The greenhouse floor: a grid of tiles, with the socket in the wall on its left.

pub const columns = 24
pub const rows = 7

pub type Column = Int where 0 <= it < columns
pub type Row = Int where 0 <= it < rows

pub data Spot { column: Column, row: Row }

pub const socket = Spot { column: 0, row: 3 }

// Robots straddle the beds and pass each other, so nothing is ever in the way.
pub fn Spot.distance(self, other: Spot) -> Size {
  (@column - other.column).abs() + (@row - other.row).abs()
}

pub fn Spot.step_toward(self, goal: Spot) -> Spot {
  claim result.distance(goal) == max(@distance(goal) - 1, 0)
  claim (result.column - @column).abs() + (result.row - @row).abs()
    == if self == goal { 0 } else { 1 }

  across = goal.column - @column
  down = goal.row - @row
  if across.abs() > down.abs() {
    Spot { ..self, column: @column + across.sign() }
  } else {
    Spot { ..self, row: @row + down.sign() }
  }
}

// Returns none if that would be outside the greenhouse.
pub fn Spot.offset(self, across: Int, down: Int) -> Spot? {
  Spot { column: try Column.of(@column + across), row: try Row.of(@row + down) }
}
