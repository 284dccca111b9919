// The pages that explain the game.
import ./battery { deep_percent }
import ./bed { Crop }

pub type Page = first | second

pub fn Page.other(self) -> Page {
  if self is :first { :second } else { :first }
}

pub fn text(page: Page) -> Text {
  match page {
    :first => basics
    :second => "{Crop.all.map(crop_line).join("\n")}\n\n{moving}\n\n{diary_and_saving}"
  }
}

fn crop_line(crop: Crop) -> Text {
  "A {crop.name} is worth {crop.worth} coins, and grows in {crop.growing_minutes / 60} hours."
}

const basics = """
  Your best 24 hours earn your rank. Better crops grow farther from the
  wall, but too many beds leave them all thirsty. Digging refunds a bed.
  To move one for free, press m on it, and then m on another tile.

  Caution     The reserve kept on top of every estimate. Mud, cold nights
              and old batteries all cost more than a robot expects.
  Generosity  The minutes it will put its turn off for an emptier friend,
              and the share of its battery that it will spend on a tow.
  Prefers     Where it unplugs. Charging slows past half full, so topping
              right up hogs the socket, but far beds need the range.
  Too far     Out of reach: no robot can get there, do the hardest chore
              and get back on its preferred charge, less its reserve.
  Health      Time spent below {deep_percent}% eats a battery's health.

  Beds   . sown   v ψ ω growing   ♣ ● ◉ ripe   ~ thirsty   ! dry   # weeds
  Soil   blue: freshly watered, and muddy   brown: damp   tan: dry
  Robots [2] »3«: that many share the tile under the cursor or the mark
  Strip  ▁▃▅▇ charge so far   × stranded   ░▒ booked   · socket free

  Everyone waiting? Prefer less charge. Socket idle? Lay more beds in reach.
  """

const moving = """
  Moving  m marks a bed, and m again moves it, crop and all. Esc cancels.
          A robot follows its bed, unless it can't afford the new trip.
  """

const diary_and_saving = """
  Diary   Press d to compare the last seven mornings. Each is the garden
          as it was at 06:00. Select one and press Enter to go back to it.
          Everything since is lost, except your best 24 hours and rank.

  Saving  The garden is saved each morning, when you go back and when you
          leave. It reopens paused, just as you left it. To keep another
          garden, start the game with a name after it, such as plot2.
  """
