// The page that explains the game.
import ./battery { deep_percent }

pub const text = """
  Your best 24 hours earn your rank. Better crops grow farther from the
  wall, but too many beds leave them all thirsty. Digging refunds a bed.

  Caution     The reserve kept on top of every estimate. Mud, cold nights
              and old batteries all cost more than a robot expects.
  Generosity  The minutes it will put its turn off for an emptier friend,
              and the share of its battery that it will spend on a tow.
  Prefers     Where it unplugs. Charging slows past half full, so topping
              right up hogs the socket, but far beds need the range.
  Too far     Out of reach: no robot can get there, do the hardest chore
              and get back on its preferred charge, less its reserve.

  Time spent below {deep_percent}% eats a battery's health.

  Beds   . sown   v ψ ω growing   ♣ ● ◉ ripe   ~ thirsty   ! dry   # weeds
  Soil   blue: freshly watered, and muddy   brown: damp   tan: dry
  Strip  ▁▃▅▇ charge so far   × stranded   ░▒ booked   · socket free

  Everyone waiting? Prefer less charge. Socket idle? Lay more beds in reach.
  """
