// Things that happen in the greenhouse which the player would want to hear about.
import ./bed { Crop, Loss }
import ./schedule { RobotId }

pub type Event =
  | earned(coins: Size)
  | lost(Crop, Loss)
  | traded(asker: RobotId, giver: RobotId)
  | stranded(RobotId)
  | towed_home(helper: RobotId, friend: RobotId)
  | wheeled_home(RobotId)
