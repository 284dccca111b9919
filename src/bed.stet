// One bed: how its crop grows, and the chores that it needs.

// The wall shades the floor beside it, so the better crops only grow from `first_column` on.
pub table Crop | price: Size | worth: Size | first_column: Int | growing_minutes: Size
    | watered_minutes: Size {
  lettuce | 0  | 2  | 0  | 480 | 400
  tomato  | 15 | 6  | 8  | 600 | 360
  melon   | 40 | 16 | 16 | 780 | 340
}

// `effort` is in joules a minute.
pub table Chore | minutes: Size | effort: Size {
  water         | 4             | 1_400
  weed          | 7             | 1_800
  harvest       | 6             | 1_600
}

// A bed is mud for this long after it's watered, and asks for more this long before it's dry.
const muddy_minutes = 120
const thirsty_minutes = 90

// Minutes after a weeding at which a bed asks for another, and at which it stops growing.
const weedy_after = 600
const choked_after = 780

// A crop is lost if it's left dry, or ripe, for this long.
const grace_minutes = 240

pub type Loss = withered | rotted

// The counters are all in minutes.
pub data Bed {
  crop: Crop,
  growth: Size = 0,
  water_left: Size = thirsty_minutes,
  dry_for: Size = 0,
  unweeded_for: Size = 0,
}

pub fn Bed.is_ripe(self) -> Bool { @growth >= @crop.growing_minutes }

pub fn Bed.is_muddy(self) -> Bool { @water_left > @crop.watered_minutes - muddy_minutes }

pub fn Bed.is_dry(self) -> Bool { @water_left == 0 }

pub fn Bed.is_choked(self) -> Bool { @unweeded_for >= choked_after }

// Returns how many minutes ago the bed began to need the chore, or none if it doesn't.
pub fn Bed.overdue(self, chore: Chore) -> Size? {
  match chore {
    :water => Size.of(thirsty_minutes - @water_left + @dry_for)
    :weed => Size.of(@unweeded_for - weedy_after)
    :harvest => Size.of(@growth - @crop.growing_minutes)
  }
}

pub fn Bed.needs(self, chore: Chore) -> Bool { @overdue(chore) is not none }

// Lets a minute pass. A crop that's lost starts again from seed.
pub fn Bed.grow(edit self) -> Loss? {
  if @is_ripe() or not (@is_dry() or @is_choked()) { @growth += 1 }
  if @is_dry() { @dry_for += 1 } else { @water_left -= 1 }
  @unweeded_for += 1

  loss = try @loss()
  @growth = 0
  loss
}

fn Bed.loss(self) -> Loss? {
  if @overdue(:harvest) is some(ripe_for) {
    return if ripe_for >= grace_minutes { :rotted } else { none }
  }

  if @growth > 0 and @dry_for >= grace_minutes { :withered } else { none }
}

// Returns the coins that the chore earned. A harvested bed is sown again.
pub fn Bed.tend(edit self, chore: Chore) -> Size {
  match chore {
    :water => (@water_left, @dry_for) = (@crop.watered_minutes, 0)
    :weed => @unweeded_for = 0
    :harvest if @is_ripe() => {
      @growth = 0
      return @crop.worth
    }
    :harvest => {}  // It rotted while the robot was on its way.
  }

  0
}
