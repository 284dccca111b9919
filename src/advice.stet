// What the player could change to keep a robot from running flat again.
import ./robot { Robot }
import ./temperament { Dial }

// Below this, a battery's age matters more than the robot's caution.
const worn_health = 60

pub type Advice = new_battery | more_caution

pub fn after_stranding(robot: Robot) -> Advice? {
  // It's never for something that the player can't do.
  claim if result == :new_battery { robot.battery.health() < 100 }
  claim if result == :more_caution { robot.temperament.caution < 40 }

  if robot.battery.health() < worn_health { return :new_battery }
  if robot.temperament.caution < Dial.caution.highest { :more_caution } else { none }
}
