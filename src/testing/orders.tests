// The orders that drawn tests give. The game may refuse them.
import ../app { App }
import ../bed { Crop }
import ../floor { Spot }
import ../greenhouse { Greenhouse }
import ../schedule { RobotId }
import ../temperament { Dial }

// A drawn tile seldom has a bed, and a drawn bed seldom has a robot, so beds are named in two ways.
pub type Order =
  | lay(Spot, Crop)
  | dig_up(nth: u8)
  | move_bed(nth: u8, to: Spot)
  | move_tended_bed(tended_by: RobotId, to: Spot)
  | turn_dial(RobotId, Dial, steps: i8)
  | buy_battery(RobotId)
  | wait(minutes: u8)

pub type Orders = List<Order> where it.size <= 12

pub fn nth_bed(greenhouse: Greenhouse, nth: u8) -> Spot? {
  spots = greenhouse.garden.beds.keys()
  if spots.is_empty() { none } else { spots[nth % spots.size] }
}

// Gives the orders by way of the cursor, the mark and the selected robot. The game has to be at
// normal speed.
pub fn give(edit app: App, orders: [Order]) {
  for order in orders {
    match order {
      :lay(spot, crop) => {
        app.cursor = spot
        app.lay(crop)
      }
      :dig_up(nth) => {
        app.cursor = nth_bed(app.greenhouse, nth) else app.cursor
        app.dig_up()
      }
      :move_bed(nth, to) => move_bed(edit app, nth_bed(app.greenhouse, nth), to)
      :move_tended_bed(id, to) => move_bed(edit app, app.greenhouse.crew.robots[id].job()?.spot, to)
      :turn_dial(id, dial, steps) => {
        select(edit app, id)
        app.turn_dial(dial, steps)
      }
      :buy_battery(id) => {
        select(edit app, id)
        app.buy_battery()
      }
      :wait(minutes) => for _ in 0..minutes { app.beat() }
    }
  }
}

// With no such bed, it presses m twice at `to`. An order mustn't depend on where the cursor was
// left, since two games that are given the same orders may differ in that.
fn move_bed(edit app: App, from: Spot?, to: Spot) {
  app.cursor = from else to
  app.clear_mark()
  app.mark_or_move()
  app.cursor = to
  app.mark_or_move()
}

fn select(edit app: App, id: RobotId) {
  while app.selected != id { app.select_next_robot() }
}
