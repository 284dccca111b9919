// The booking strip. Left of now, each robot's lane plots its charge. Right of now, it shows the
// turn that the robot holds. The socket's lane puts all of their turns together.
import extra/tui { Frame, Run, Style }
import ./battery
import ./clock { minutes_per_day }
import ./greenhouse { Greenhouse }
import ./journal { Reading }
import ./palette
import ./schedule { RobotId, robot_count }
import ./wording

pub const height = robot_count + 2

const minutes_per_cell = 5
const future_cells = 30
const label_width = 8
const share_width = 11
const bars = ["▁", "▂", "▃", "▄", "▅", "▆", "▇"]

// The columns that the labels, the line for now, the future and the shares take. The rest are past.
const fixed_width = label_width + 1 + future_cells + share_width

// At this width it shows all that the journal remembers.
pub const max_width = fixed_width + minutes_per_day / minutes_per_cell

pub fn draw(edit frame: Frame, greenhouse: Greenhouse) {
  draw_ruler(edit frame, greenhouse.now)
  for id in 0..robot_count {
    frame.put(1, id + 1, wording.name(id), Style { color: palette.robot_color(id) })
    draw_lane(edit frame, id + 1, greenhouse.now, minutes => robot_cell(greenhouse, id, minutes))
    append_share(edit frame, "waits", greenhouse.journal.queuing_percent(id))
  }

  frame.put(1, height - 1, "Socket", palette.gold)
  draw_lane(edit frame, height - 1, greenhouse.now, minutes => socket_cell(greenhouse, minutes))
  append_share(edit frame, "busy ", greenhouse.journal.socket_percent())
}

// Returns the minute that a cell is named for. Cell 0 is the first that isn't in the past. They're
// on round minutes, so that the strip slides along without flickering.
fn minute_of(cell: Int, now: Int) -> Int {
  now.round_up(minutes_per_cell) + cell * minutes_per_cell
}

// Returns all the minutes that a cell stands for. The past ends at now, where cell 0 takes over.
fn minutes_of(cell: Int, now: Int) -> List<Int> {
  start = if cell == 0 { now } else { minute_of(cell, now) }
  end = if cell == -1 { now } else { minute_of(cell + 1, now) }
  List.filled_by(end - start, offset => start + offset)
}

fn past_cells(frame: Frame) -> Int { frame.columns - fixed_width }

fn column_of_now(frame: Frame) -> Int { label_width + past_cells(frame) }

fn column_of(frame: Frame, cell: Int) -> Int {
  column_of_now(frame) + cell + (if cell >= 0 { 1 } else { 0 })
}

fn draw_ruler(edit frame: Frame, now: Int) {
  frame.put(0, 0, "─".repeat(frame.columns), palette.muted)
  frame.put(0, 0, " Turns ", palette.strong)
  for cell in -past_cells(frame)..future_cells {
    minute = minute_of(cell, now)
    is_clear_of_now = not (-8 < cell < 2)
    if minute % 60 == 0 and is_clear_of_now {
      frame.put(column_of(frame, cell), 0, "┬{wording.time_of_day(minute)}", palette.muted)
    }
  }

  frame.put(column_of_now(frame) - 1, 0, "now", palette.strong)
}

fn draw_lane(edit frame: Frame, row: Int, now: Int, cell_for: fn([Int]) -> Run) {
  frame.put(column_of_now(frame), row, "┃", palette.strong)
  for cell in -past_cells(frame)..future_cells {
    run = cell_for(minutes_of(cell, now))
    frame.put(column_of(frame, cell), row, run.text, run.style)
  }
}

fn append_share(edit frame: Frame, label: Str, percent: Int) {
  frame.append(" {label}", palette.muted)
  frame.append("{percent}%".pad_start(5), palette.plain)
}

fn robot_cell(greenhouse: Greenhouse, id: RobotId, minutes: [Int]) -> Run {
  if minutes[0] >= greenhouse.now {
    // Two robots can share a cell, so the darker mark is only for one that has all of it.
    held = minutes.count(minute => greenhouse.crew.schedule.holder(minute) == id)
    return Run {
      text: if held == minutes.size { "▒" } else if held > 0 { "░" } else { " " },
      style: Style { color: palette.robot_color(id) },
    }
  }

  readings = minutes.filter_map(minute => greenhouse.journal.reading(id, greenhouse.now - minute))
  stranding = readings.first_where(reading => reading.activity is :stranded)
  shown = (stranding else readings.first()) else return Run { text: " " }
  charge_cell(id, shown)
}

fn charge_cell(id: RobotId, reading: Reading) -> Run {
  bar = bars[reading.percent * bars.size / 101]
  match reading.activity {
    :stranded => Run { text: "×", style: palette.alarm }
    _ if reading.percent < battery.deep_percent => Run { text: bar, style: palette.alarm }
    :queuing | :resting => Run { text: bar, style: palette.muted }
    :working | :charging => Run { text: bar, style: Style { color: palette.robot_color(id) } }
  }
}

// Shows the first robot that has the socket in these minutes.
fn socket_cell(greenhouse: Greenhouse, minutes: [Int]) -> Run {
  users = minutes.filter_map(minute => socket_user(greenhouse, minute))
  id = users.first() else return Run { text: "·", style: palette.muted }
  Run { text: wording.initial(id), style: palette.robot_badge(id) }
}

fn socket_user(greenhouse: Greenhouse, minute: Int) -> RobotId? {
  if minute >= greenhouse.now {
    greenhouse.crew.schedule.holder(minute)
  } else {
    greenhouse.journal.charging_robot(greenhouse.now - minute)
  }
}
