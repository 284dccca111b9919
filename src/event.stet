// Things that happen in the greenhouse, and which of them are news.
import ./advice { Advice }
import ./bed { Crop, Loss }
import ./schedule { RobotId }

// What the journal is told of. These cases are part of the save's format.
pub type Event =
  | earned(coins: Size)
  | lost(Crop, Loss)
  | traded(asker: RobotId, giver: RobotId)
  | ran_flat(RobotId, Advice?)
  | stranded(RobotId)
  | towed_home(helper: RobotId, friend: RobotId)
  | wheeled_home(RobotId)
  | gave_up(RobotId)

// What the player is told of. It's never saved.
pub type Story =
  | loss(Crop, Loss)
  | trade(asker: RobotId, giver: RobotId)
  | stranding(RobotId, Advice?)
  | tow(helper: RobotId, friend: RobotId)
  | wheeling_home(RobotId)
  | giving_up(RobotId)

// Returns none if the event isn't news.
pub fn Event.story(self) -> Story? {
  match self {
    :earned(_) => none  // It only counts toward the score.
    :lost(crop, loss) => :loss(crop, loss)
    :traded(asker, giver) => :trade(asker, giver)
    :ran_flat(id, advice) => :stranding(id, advice)
    :stranded(id) => :stranding(id, none)  // Only earlier versions made this, and saved it.
    :towed_home(helper, friend) => :tow(helper, friend)
    :wheeled_home(id) => :wheeling_home(id)
    :gave_up(id) => :giving_up(id)
  }
}
