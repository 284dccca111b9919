// Setting the robots' dials by the levels that they're to have, directly or by the keys.
import ../app { App }
import ../battery { Percent }
import ../greenhouse { Greenhouse }
import ../schedule { RobotId, robot_count }
import ../temperament { Caution, Dial, PreferredCharge, Temperament }

// A dial that's left out stays as it is. Any other is turned as near to its level as it goes.
pub data Dials {
  caution: Caution? = none,
  generosity: Percent? = none,
  preferred_charge: PreferredCharge? = none,
}

// Too timid for any of a new garden's beds.
pub const timid = Dials { caution: 40, preferred_charge: 50 }

// Soon stranded.
pub const reckless = Dials { caution: 0, preferred_charge: 50 }

pub const acorn: RobotId = 0
pub const basil: RobotId = 1
pub const clover: RobotId = 2
pub const everyone: [RobotId; robot_count] = [acorn, basil, clover]

pub fn set_dials(edit greenhouse: Greenhouse, dials: Dials, robots: [RobotId] = everyone) {
  for id in robots {
    for dial in Dial.all {
      greenhouse.turn_dial(id, dial, dials.steps_from(greenhouse.crew.robots[id].temperament, dial))
    }
  }
}

// Returns the keys that would do the same in this game. They leave the same robot selected.
pub fn keys_to_set(app: App, dials: Dials, robots: [RobotId] = everyone) -> Text {
  var keys = ""
  for tabs in 0..robot_count {
    id = (app.selected + tabs) % robot_count
    if robots.has(id) {
      for dial in Dial.all {
        steps = dials.steps_from(app.greenhouse.crew.robots[id].temperament, dial)
        keys.add(dial_key(dial, is_up: steps > 0).repeat(steps.abs()))
      }
    }

    keys.add("\t")
  }

  keys
}

pub table dial_key(dial: Dial, is_up: Bool) -> Str {
  :caution          | false => "c"
  :caution          | true  => "C"
  :generosity       | false => "g"
  :generosity       | true  => "G"
  :preferred_charge | false => "p"
  :preferred_charge | true  => "P"
}

fn Dials.steps_from(self, temperament: Temperament, dial: Dial) -> Int {
  wanted: Int? = match dial {
    :caution => @caution
    :generosity => @generosity
    :preferred_charge => @preferred_charge
  }

  level = wanted else return 0
  (level - temperament.level(dial)) / dial.step
}
