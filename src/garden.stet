// The beds that the player has laid out, and the coins that they earn.
import bytes { Bytes }
import ./bed { Bed, Chore, Crop, Loss }
import ./floor { Spot }
import ./refusal { Refusal }

pub type Garden { pub readonly beds: Map<Spot, Bed>, pub readonly coins: Size }
pub Garden is Bytes

pub fn Garden.empty(coins: Size) -> Garden { Garden { beds: Map(), coins } }

// Returns the garden that a game begins with. Its beds are at different stages, so that there's
// every kind of chore to watch in the first hours.
pub fn Garden.starter() -> Garden {
  var garden = Garden.empty(30)
  plan: List<(Crop, floor.Column)> = [
    (:lettuce, 3),
    (:lettuce, 4),
    (:lettuce, 5),
    (:tomato, 9),
    (:tomato, 10),
  ]
  for (crop, column) in plan {
    for row in 1..=5 by 4 {
      age = garden.beds.size * 3 % 10
      garden.beds[Spot { column, row }] = Bed {
        crop,
        growth: crop.growing_minutes * (age + 1) / 10,
        water_left: 60 + 25 * age,
        unweeded_for: 60 * garden.beds.size,
      }
    }
  }

  garden
}

pub fn Garden.spend(edit self, price: Size) {
  if @coins < price { fail Refusal.costs(price) }
  @coins -= price
}

fn Garden.check_room(self, spot: Spot, crop: Crop) {
  if spot == floor.socket { fail Refusal.blocks_socket }
  if @beds.has(spot) { fail Refusal.occupied }
  if spot.column < crop.first_column { fail Refusal.too_shady(crop) }
}

pub fn Garden.lay(edit self, spot: Spot, crop: Crop) {
  claim if fails { identical(self, old self) }
  claim if succeeds {
    @coins == old @coins - crop.price and @beds.get(spot)?.crop == crop
  }

  // Lettuce can be laid on any free tile, even with no coins, so nobody is ever left without a way
  // to earn some.
  claim if crop == :lettuce and spot != floor.socket and not (old @beds).has(spot) { succeeds }

  @check_room(spot, crop)
  @spend(crop.price)
  @beds[spot] = Bed { crop }
}

// The price is refunded, so trying another layout only costs what was growing.
pub fn Garden.dig_up(edit self, spot: Spot) {
  removed = @beds.swap_remove(spot) else fail Refusal.no_bed
  @coins += removed.crop.price
}

// Whether the bed has gone from one tile to the other just as it was, and nothing else has changed.
pub spec fn Garden.has_moved_bed(self, from: Spot, to: Spot, before: Garden) -> Bool {
  @beds.get(to) == before.beds.get(from)
    and not @beds.has(from)
    and @beds.size == before.beds.size
    and @coins == before.coins
    and every spot: Spot {
      spot == from or spot == to or @beds.get(spot) == before.beds.get(spot)
    }
}

pub fn Garden.move_bed(edit self, from: Spot, to: Spot) {
  claim if succeeds { @has_moved_bed(from, to, old self) } else { identical(self, old self) }

  moved = @beds.get(from) else fail Refusal.no_bed_to_move
  @check_room(to, moved.crop)
  @beds.swap_remove(from)
  @beds[to] = moved
}

pub fn Garden.is_muddy(self, spot: Spot) -> Bool {
  @beds.get(spot) is some(found) and found.is_muddy()
}

pub spec fn Garden.has_kept_beds(self, before: Garden) -> Bool {
  every spot: Spot { @beds.has(spot) == before.beds.has(spot) }
}

// Lets a minute pass, and returns the crops that were lost in it.
pub fn Garden.grow(edit self) -> List<(Crop, Loss)> {
  claim @has_kept_beds(old self)

  var losses = List<(Crop, Loss)>()
  for _, edit growing in @beds {
    if growing.grow() is some(loss) { losses.push((growing.crop, loss)) }
  }

  losses
}

// Returns the coins that the chore earned.
pub fn Garden.tend(edit self, spot: Spot, chore: Chore) -> Size {
  edit tended = @beds.get(spot) else panic("a bed's chores are dropped when it's dug up")
  earned = tended.tend(chore)
  @coins += earned
  earned
}
