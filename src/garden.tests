const shade = Spot { column: 7, row: 0 }
const sun = Spot { column: 16, row: 6 }

// This is for testing/fixtures, since only this module can set a garden's coins.
pub fn with_coins(garden: Garden, coins: Size) -> Garden { Garden { ..garden, coins } }

test "a bed costs its price, which digging it up refunds" {
  var garden = Garden.empty(50)
  garden.lay(sun, :melon)
  expect garden.coins == 10
  garden.dig_up(sun)
  expect garden == Garden.empty(50)
  expect garden.dig_up(sun) fails :no_bed
}

test "a bed needs a free tile, enough light and enough coins" {
  var garden = Garden.empty(39)
  expect garden.lay(floor.socket, :lettuce) fails :blocks_socket
  expect garden.lay(shade, :tomato) fails :too_shady(:tomato)
  expect garden.lay(sun, :melon) fails :costs(40)
  garden.lay(sun, :tomato)
  expect garden.lay(sun, :lettuce) fails :occupied
}

test "tomatoes grow from 8 tiles out, and melons from 16" {
  (crop, column) = each((Crop.tomato, 8), (Crop.melon, 16))
  var garden = Garden.empty(100)
  expect garden.lay(Spot { column: column - 1, row: 0 }, crop) fails :too_shady(_)
  expect garden.lay(Spot { column, row: 0 }, crop) succeeds
}

test "a bed is moved just as it is, for free" (bed: Bed) {
  other_sun = Spot { ..sun, row: 0 }
  var garden = Garden { beds: Map.of_pairs([(sun, bed)]), coins: 0 }
  garden.move_bed(sun, other_sun)
  expect garden == Garden { beds: Map.of_pairs([(other_sun, bed)]), coins: 0 }
}

test "a move needs a bed, and a free tile with enough light" {
  var garden = Garden.starter()
  tomato = Spot { column: 9, row: 1 }
  expect garden.move_bed(shade, sun) fails :no_bed_to_move
  expect garden.move_bed(tomato, floor.socket) fails :blocks_socket
  expect garden.move_bed(tomato, shade) fails :too_shady(:tomato)
  expect garden.move_bed(tomato, Spot { ..tomato, column: each(9, 10) }) fails :occupied
  expect garden == Garden.starter()
}

test "a harvest is paid for once" {
  var garden = Garden.starter()
  ripe = Spot { column: 4, row: 5 }
  expect garden.tend(ripe, :harvest) == 2
  expect garden.tend(ripe, :harvest) == 0 and garden.coins == 32
}

test "every crop is lost if nobody tends the garden" {
  var garden = Garden.starter(), losses = 0
  for _ in 0..1_440 { losses += garden.grow().size }

  // The bed that starts ripe loses two: one rots, and the next one withers.
  expect losses == garden.beds.size + 1
}
