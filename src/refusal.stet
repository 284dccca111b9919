// Why the player can't do what they asked.
import ./bed { Crop }

pub type Refusal =
  | blocks_socket
  | occupied
  | too_shady(Crop)
  | no_bed
  | no_bed_to_move
  | costs(Size)
  | battery_is_new
