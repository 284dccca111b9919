// Naming a minute, and playing on to it.
import ../app { App }
import ../clock { minutes_per_day }
import ../greenhouse { Greenhouse }

pub fn at(day: Int, hour: Int, minute: Int = 0) -> Int {
  (day - 1) * minutes_per_day + hour * 60 + minute
}

// At more than normal speed, this may go a few minutes past.
pub fn run_to(edit app: App, minute: Int) {
  while app.greenhouse.now < minute { app.beat() }
}

pub fn run_for(edit greenhouse: Greenhouse, minutes: Size) {
  for _ in 0..minutes { greenhouse.tick() }
}
