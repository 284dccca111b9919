// The three dials that the player can turn on each robot.
import ./battery { Percent }

// A reserve is always below the preferred charge, or a robot would have no reason to unplug.
pub type Caution = Int where 0 <= it <= 40
pub type PreferredCharge = Int where 50 <= it <= 100

pub table Dial     | lowest: Percent | highest: Percent | step: Int {
  caution          | 0               | 40               | 5
  generosity       | 0               | 100              | 10
  preferred_charge | 50              | 100              | 5
}

pub data Temperament {
  // The share of its battery that it keeps in reserve, on top of any estimate.
  caution: Caution,
  // The share of its battery that it would spend on a tow, and the minutes by which it would put
  // off its turn for a friend.
  generosity: Percent,
  // It unplugs when its battery is this full.
  preferred_charge: PreferredCharge,
}

pub fn Temperament.level(self, dial: Dial) -> Percent {
  match dial {
    :caution => @caution
    :generosity => @generosity
    :preferred_charge => @preferred_charge
  }
}

// A dial stops at its ends.
pub fn Temperament.turn(edit self, dial: Dial, steps: Int) {
  level = (@level(dial) + steps * dial.step).clamp(dial.lowest, dial.highest)
  match dial {
    :caution => @caution = level
    :generosity => @generosity = level
    :preferred_charge => @preferred_charge = level
  }
}
