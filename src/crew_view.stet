// The table of robots: their batteries, their dials and what they're doing.
import extra/tui { Frame, Style }
import ./battery { Battery }
import ./greenhouse { Greenhouse }
import ./palette
import ./schedule { RobotId, robot_count }
import ./wording

pub const height = robot_count + 1

const gauge_width = 6
const headings = "         charge      health caution generous prefers  doing"

pub fn draw(edit frame: Frame, greenhouse: Greenhouse, selected: RobotId) {
  frame.put(0, 0, headings, palette.muted)
  for id, robot in greenhouse.crew.robots {
    frame.put(0, id + 1, if id == selected { "▸" } else { " " }, palette.strong)
    frame.append(wording.name(id).pad_end(8), Style { color: palette.robot_color(id), bold: true })
    append_battery(edit frame, robot.battery)

    dials = if id == selected { palette.robot_badge(id) } else { palette.plain }
    frame.append("{robot.temperament.caution}%".pad_start(7), dials)
    frame.append("{robot.temperament.generosity}%".pad_start(9), dials)
    frame.append("{robot.temperament.preferred_charge}% ".pad_start(9), dials)

    style = if robot.state is :stranded(_) { palette.alarm } else { palette.plain }
    frame.append(" {wording.doing(greenhouse, id)}", style)
  }
}

// The gauge is half a row high, so that it doesn't touch the ones above and below it.
fn append_battery(edit frame: Frame, battery: Battery) {
  level = Style { color: if battery.is_deeply_drained() { :red } else { :green } }
  halves = (battery.percent() * gauge_width * 2).ceil_div(100)
  frame.append("▄".repeat(halves / 2) + "▖".repeat(halves % 2), level)
  frame.append("▁".repeat(gauge_width - halves.ceil_div(2)), palette.muted)
  frame.append("{battery.percent()}%".pad_start(5), level)

  health = if battery.has_poor_health() { palette.alarm } else { palette.plain }
  frame.append("{battery.health()}% ".pad_start(8), health)
}
