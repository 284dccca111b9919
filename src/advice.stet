// What the player could change to keep a robot from running flat again.
import ./robot { Robot }
import ./temperament { Dial }

pub type Advice = new_battery | more_caution

pub fn after_stranding(robot: Robot) -> Advice? {
  // It's never for something that the player can't do.
  claim if result == :new_battery { robot.battery.health() < 100 }
  claim if result == :more_caution { robot.temperament.caution < 40 }

  if robot.battery.is_worth_replacing() { return :new_battery }
  if robot.temperament.caution < Dial.caution.highest { :more_caution } else { none }
}
