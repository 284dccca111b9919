// The greenhouse from above: the wall and its socket, the beds and the robots.
import extra/tui { Color, Frame, Style }
import ./bed { Bed, Chore, Crop }
import ./floor { Spot }
import ./greenhouse { Greenhouse }
import ./palette
import ./robot { Robot }
import ./schedule { RobotId }
import ./wording

const tile_width = 3

// The wall, the cable and the robots' parking bays are to the left of the floor.
const floor_left = 7
const bay_left = floor_left - tile_width

pub const width = floor_left + floor.columns * tile_width + 1
pub const height = floor.rows + 2

// A crop's glyphs as a seed, as it grows and when it's ripe.
table crop_glyphs(crop: Crop) -> [Str; 3] {
  :lettuce => [".", "v", "♣"]
  :tomato  => [".", "ψ", "●"]
  :melon   => [".", "ω", "◉"]
}

table ripe_color(crop: Crop) -> Color {
  :lettuce => :numbered(156)
  :tomato  => :numbered(203)
  :melon   => :numbered(227)
}

// The help calls these blue, tan and brown.
fn soil_color(planted: Bed) -> Color {
  :numbered(if planted.is_muddy() { 24 } else if planted.is_dry() { 137 } else { 94 })
}

table chore_glyph(chore: Chore) -> Str {
  :water   => "~"
  :weed    => "#"
  :harvest => "$"
}

pub fn draw(edit frame: Frame, greenhouse: Greenhouse, cursor: Spot, marked: Spot?) {
  draw_glass(edit frame)

  // With both warnings up, 24 rows leave none for a line of its own.
  if marked is none {
    draw_crop_labels(edit frame)
  } else {
    frame.put(floor_left, height - 1, " {wording.move_prompt} ", palette.gold)
  }

  frame.put(floor_left, 0, " {wording.scoreboard(greenhouse.journal)} ", palette.plain)
  for row in 0..floor.rows {
    for column in 0..floor.columns {
      ground = Style { color: :numbered(242), background: light(column, greenhouse.is_night()) }
      put_on(edit frame, Spot { column, row }, 0, " · ", ground)
    }
  }

  for spot, planted in greenhouse.garden.beds { draw_bed(edit frame, spot, planted) }
  draw_dock(edit frame, greenhouse)
  robots = greenhouse.crew.robots
  draw_robots(edit frame, robots)
  bracket(edit frame, robots, cursor, "[", "]", Style { reverse: true, bold: true })
  if marked is some(spot) {
    bracket(edit frame, robots, spot, "»", "«", Style { ..palette.gold, reverse: spot == cursor })
  }
}

// Returns the robots that are drawn on a tile. Those at the ramp are drawn in their bays instead.
fn robots_on(robots: [Robot], spot: Spot) -> List<RobotId> {
  var ids = List<RobotId>()
  for id, robot in robots {
    if robot.spot == spot and spot != floor.socket { ids.push(id) }
  }

  ids
}

// Brackets leave room for just one robot, so any more are counted.
fn bracket(edit frame: Frame, robots: [Robot], spot: Spot, left: Str, right: Str, style: Style) {
  put_on(edit frame, spot, 0, left, style)
  put_on(edit frame, spot, 2, right, style)
  sharing = robots_on(robots, spot).size
  if sharing > 1 { put_on(edit frame, spot, 1, "{sharing}", style) }
}

fn put_on(edit frame: Frame, spot: Spot, offset: Int, text: Str, style: Style) {
  frame.put(floor_left + spot.column * tile_width + offset, spot.row + 1, text, style)
}

// The floor is a shade brighter for each crop that can grow on it.
fn light(column: Int, is_night: Bool) -> Color {
  grays: [u8; 3] = if is_night { [232, 233, 234] } else { [235, 237, 239] }
  :numbered(grays[Crop.all.count(crop => crop.first_column <= column) - 1])
}

fn draw_glass(edit frame: Frame) {
  frame.put(1, 0, "{"─".repeat(width - 2)}╮", palette.muted)
  frame.put(1, height - 1, "{"─".repeat(width - 2)}╯", palette.muted)
  for row in 1..=floor.rows { frame.put(width - 1, row, "│", palette.muted) }
  for row in 0..height { frame.put(0, row, "▓", Style { color: :numbered(131) }) }
}

fn draw_crop_labels(edit frame: Frame) {
  for key, crop in Crop.all {
    frame.put(floor_left + crop.first_column * tile_width, height - 1, "┴ ", palette.muted)
    frame.append("{key + 1} ", palette.strong)
    frame.append("{crop.name} from here ", palette.muted)
  }
}

fn draw_bed(edit frame: Frame, spot: Spot, planted: Bed) {
  soil = Style { background: soil_color(planted) }
  put_on(edit frame, spot, 0, "   ", soil)
  if planted.needs(:water) {
    put_on(edit frame, spot, 0, if planted.is_dry() { "!" } else { chore_glyph(:water) }, Style {
      ..soil,
      color: :numbered(123),
    })
  }

  stage = if planted.is_ripe() {
    2
  } else if planted.growth * 4 >= planted.crop.growing_minutes {
    1
  } else {
    0
  }

  color = if planted.is_ripe() { ripe_color(planted.crop) } else { :numbered(77) }
  put_on(edit frame, spot, 1, crop_glyphs(planted.crop)[stage], Style { ..soil, color, bold: true })
  if planted.needs(:weed) {
    put_on(edit frame, spot, 2, chore_glyph(:weed), Style { ..soil, color: :numbered(148) })
  }
}

// Each robot has a bay, and the one cable runs to the bay of whoever is charging.
fn draw_dock(edit frame: Frame, greenhouse: Greenhouse) {
  socket_row = floor.socket.row + 1
  frame.put(1, socket_row, "◘", palette.gold)
  put_on(edit frame, floor.socket, 0, "≡≡≡", palette.muted)
  for id, robot in greenhouse.crew.robots {
    bay_row = socket_row - 1 + id
    if robot.spot == floor.socket {
      frame.put(bay_left, bay_row, " {wording.initial(id)} ", palette.robot_badge(id))
    } else {
      frame.put(bay_left, bay_row, " _ ", palette.muted)
    }

    if greenhouse.activity(id) is :charging {
      frame.put(2, socket_row, ["┛", "━", "┓"][id], palette.gold)
      frame.put(2, bay_row, ["┏━", "━━", "┗━"][id], palette.gold)
    }
  }
}

// A robot fills its tile, unless it's sharing it, when each gets a column.
fn draw_robots(edit frame: Frame, robots: [Robot; schedule.robot_count]) {
  for id, robot in robots {
    sharing = robots_on(robots, robot.spot)
    place = sharing.find(id) else continue
    text = if sharing.size == 1 { sprite(id, robot) } else { wording.initial(id) }
    put_on(edit frame, robot.spot, place, text, palette.robot_badge(id))
  }
}

fn sprite(id: RobotId, robot: Robot) -> Text {
  letter = wording.initial(id)
  match robot.state {
    :stranded(_) => "×{letter}×"
    :busy(job) if job.spot == robot.spot and job.work is :chore(chore) =>
      " {letter}{chore_glyph(chore)}"
    else => " {letter} "
  }
}
