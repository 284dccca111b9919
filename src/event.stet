// Things that happen in the greenhouse which the player would want to hear about.
import ./advice { Advice }
import ./bed { Crop, Loss }
import ./schedule { RobotId }

pub type Event =
  | earned(coins: Size)
  | lost(Crop, Loss)
  | traded(asker: RobotId, giver: RobotId)
  | ran_flat(RobotId, Advice?)
  | stranded(RobotId)  // how earlier versions saved `ran_flat`
  | towed_home(helper: RobotId, friend: RobotId)
  | wheeled_home(RobotId)
  | gave_up(RobotId)
