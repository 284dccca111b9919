// How the game's state is put into words.
import ./advice { Advice }
import ./bed { Bed, Crop }
import ./clock
import ./event { Story }
import ./floor { Spot }
import ./greenhouse { Greenhouse }
import ./journal { Journal }
import ./rank
import ./reach
import ./refusal { Refusal }
import ./robot { Robot }
import ./schedule { RobotId }

pub table name(id: RobotId) -> Str {
  0 => "Acorn"
  1 => "Basil"
  2 => "Clover"
}

pub fn initial(id: RobotId) -> Str { name(id).first_bytes(1) }

pub fn time_of_day(minute: Int) -> Text {
  of_day = clock.since_midnight(minute)
  "{(of_day / 60).zero_pad(2)}:{(of_day % 60).zero_pad(2)}"
}

pub fn day_and_time(minute: Int) -> Text { "Day {clock.day(minute)} {time_of_day(minute)}" }

pub fn excuse(reason: Refusal) -> Text {
  match reason {
    :blocks_socket => "The robots need this ramp to reach the socket."
    :occupied => "There's a bed here already. Press x to dig it up."
    :too_shady(crop) => "A {crop.name} needs more sun. Try farther from the wall."
    :no_bed => "There's no bed here to dig up."
    :no_bed_to_move => "There's no bed here to move."
    :costs(price) => "That costs {price} coins."
    :battery_is_new => "That battery is as good as new."
  }
}

pub const move_prompt = "Press m to move the »marked« bed to the cursor, or Esc to cancel"

// What the player is told of a tile. The ramp takes no bed, so it's never called too far.
type Place = ramp | in_reach | too_far

fn place_of(greenhouse: Greenhouse, spot: Spot) -> Place {
  if spot == floor.socket { return :ramp }
  if reach.is_too_far(greenhouse.crew.robots, spot) { :too_far } else { :in_reach }
}

// Returns what to add to a refusal, which hides the line about the tile.
pub fn too_far_note(greenhouse: Greenhouse, spot: Spot) -> Str {
  if place_of(greenhouse, spot) is :too_far { " This tile is also too far." } else { "" }
}

// The longest of these lines take all of the screen's 80 columns.
pub fn tile(greenhouse: Greenhouse, spot: Spot) -> Text {
  place = place_of(greenhouse, spot)
  if place is :ramp { return "The ramp to the socket." }

  is_too_far = place is :too_far
  if greenhouse.garden.beds.get(spot) is some(planted) { return bed_report(planted, is_too_far) }

  distance_note = if is_too_far { "from socket, too far" } else { "from the socket" }
  choices = Crop.all
    .filter(crop => crop.first_column <= spot.column)
    .map(crop => "{crop.name} ({if crop.price == 0 { "free" } else { "{crop.price}" }})")
  "{spot.distance(floor.socket)} min {distance_note}. Room for: {choices.join(", ")}"
}

fn bed_report(planted: Bed, is_too_far: Bool) -> Text {
  stage = if planted.is_ripe() {
    "ripe"
  } else {
    "{planted.growth * 100 / planted.crop.growing_minutes}% grown"
  }

  var report = "A {planted.crop.name} bed, worth {planted.crop.worth} a harvest: {stage}"
  if planted.is_muddy() { report.add(", muddy") }
  if planted.needs(:water) {
    report.add(if planted.is_dry() { ", dried out" } else { ", thirsty" })
  }

  if planted.needs(:weed) {
    report.add(if planted.is_choked() { ", choked by weeds" } else { ", weedy" })
  }

  if is_too_far { report.add(", too far") }
  report
}

pub const save_warning =
  "The last save failed. The game tries again each morning, and when you leave."

pub fn too_far_warning(beds: Size) -> Text {
  subject = beds.with_noun("bed is", "beds are")
  "{subject} too far: try less caution, more preferred charge or a new battery."
}

pub fn doing(greenhouse: Greenhouse, id: RobotId) -> Text {
  robots = greenhouse.crew.robots
  match greenhouse.activity(id) {
    :working => errand(robots[id])
    :charging => "charging"
    :queuing => "waiting for its turn"
    :resting => "resting"
    :stranded if robots.any(helper => helper.towed_friend() == id) => "being towed"
    :stranded => "stranded!"
  }
}

fn errand(robot: Robot) -> Text {
  job = robot.job() else return "heading home"
  has_arrived = job.spot == robot.spot
  match job.work {
    :chore(chore) => if has_arrived { "{chore.name}ing" } else { "off to {chore.name}" }
    :tow(friend) => if has_arrived { "towing {name(friend)}" } else { "off to tow {name(friend)}" }
  }
}

pub fn headline(story: Story) -> Text {
  match story {
    :loss(crop, :withered) => "A {crop.name} withered for lack of water."
    :loss(crop, :rotted) => "A {crop.name} rotted before anyone picked it."
    :trade(asker, giver) => "{name(giver)} traded turns to let {name(asker)} charge first."
    :stranding(id, none) => "{name(id)} ran flat and is stranded."
    :stranding(id, some(advice)) =>
      "{name(id)} ran flat and is stranded. {remedy(advice)} would help."
    :tow(helper, friend) => "{name(helper)} towed {name(friend)} home."
    :wheeling_home(id) => "No friend could fetch {name(id)}, so you wheeled it home."
    :giving_up(id) => "{name(id)} couldn't afford to follow its bed, and gave up."
  }
}

table remedy(advice: Advice) -> Str {
  :new_battery  => "A new battery"
  :more_caution => "More caution"
}

pub fn scoreboard(record: Journal) -> Text {
  lost = record.losses_in_last_day().with_noun("crop", "crops")
  goal = if rank.next(record.best_day) is some(next) {
    "next rank at {next.coins}"
  } else {
    "top rank!"
  }

  "Last 24 h: {record.coins_in_last_day()} coins, {lost} lost · best {record.best_day} · {goal}"
}
