import ./testing/dials { timid }
import ./testing/fixtures { robot_with, tile, tiles_out, without_beds }
import ./testing/player { Player }
import ./testing/screens { crew_row }
import ./testing/times { at, run_to }

test "beds show their crops, and robots their chores" {
  var player = Player.new()
  _ = player.skip_to(at(1, 6, 1))
  expect player.tile_at(tile(3, 1)) == "~. " and player.tile_at(tile(4, 5)) == " ♣ "

  chores = [
    (at(1, 6, 5), tile(3, 1), " A~", "Acorn", "watering"),
    (at(1, 6, 6), tile(4, 5), " B$", "Basil", "harvesting"),
    (at(1, 7, 27), tile(10, 5), " B#", "Basil", "weeding"),
  ]
  for (minute, spot, shown, robot, doing) in chores {
    screen = player.skip_to(minute)
    expect player.tile_at(spot) == shown and crew_row(screen, robot).ends_with(" {doing}")
  }
}

test "neglected beds show that they're thirsty, dry and weedy" {
  var player = Player.new()
  _ = player.set_dials(timid)
  _ = player.skip_to(at(1, 16, 36))
  expect player.tile_at(tile(3, 1)) == "~♣#" and player.tile_at(tile(9, 1)) == "!.#"
}

test "the cable runs to whoever is charging" {
  (minute, dock) = each(
    (at(1, 6, 0), ["▓    A ", "▓◘   B ", "▓    C "]),
    (at(1, 6, 14), ["▓ ┏━ A ", "▓◘┛  _ ", "▓    _ "]),
    (at(1, 6, 38), ["▓    A ", "▓◘━━ B ", "▓    C "]),
    (at(1, 7, 15), ["▓    _ ", "▓◘┓  B ", "▓ ┗━ C "]),
  )
  var player = Player.new()
  screen = player.skip_to(minute)
  for row, start in dock { expect screen.lines()[4 + row].starts_with(start) }
}

test "a bed's soil is blue once it's watered, and dries through brown to tan" {
  var planted = Bed { crop: each(Crop.all) }, colors = List<Color>()
  _ = planted.tend(:water)
  for _ in 0..=planted.crop.watered_minutes {
    var frame = Frame.new((width, height))
    draw_bed(edit frame, Spot { column: 0, row: 0 }, planted)
    colors += frame.runs()[1].map(run => run.style.background).filter(color => color != :usual)
    _ = planted.grow()
  }

  colors.dedup()
  expect colors == [:numbered(24), :numbered(94), :numbered(137)]
}

test "three robots on one tile show as a count under the cursor" {
  var player = Player.new()
  _ = player.watch(1)
  expect player.tile_at(tile(1, 3)) == "ABC"
  _ = player.press("h".repeat(7))
  expect player.tile_at(tile(1, 3)) == "[3]"
}

test "two robots on one bed show as a count under the cursor or the mark" {
  var player = Player.new()
  run_to(edit player.app, at(1, 11, 47))
  _ = player.press("hhhkk")
  (keys, shown) = each(("", "[2]"), ("m", "»2«"), ("ml", "»2«"), ("l", "BC"))
  _ = player.press(keys)
  expect player.tile_at(tile(5, 1)).starts_with(shown)
}

// The ramp and the three tiles beside it, which are few enough that things often share one.
type NearColumn = Int where 0 <= it <= 3

test "wherever the robots, the cursor and the mark are, each robot is shown or counted" (
  columns: [NearColumn; 3],
) {
  var player = Player.new()
  var robots = [robot_with(80); 3]
  for id, column in columns { robots[id] = robot_with(80, column) }
  player.app.greenhouse = without_beds(robots)
  for cursor in 0..=3 {
    for marked in [none, some(1), some(2), some(3)] {
      (player.app.cursor, player.app.marked) = (tiles_out(cursor), marked.map(at => tiles_out(at)))
      for column in 0..=3 {
        here = [0, 1, 2].filter(id => columns[id] == column).map(id => Text(wording.initial(id)))
        plain = match here {
          _ if column == 0 => "≡≡≡"
          [] => " · "
          [alone] => " {alone} "
          else => here.join("").pad_end(3)
        }

        middle = if column > 0 and here.size > 1 { "{here.size}" } else { "{plain.char_list()[1]}" }
        expect player.tile_at(tiles_out(column))
          == if marked == column {
            "»{middle}«"
          } else if cursor == column {
            "[{middle}]"
          } else {
            plain
          }
      }
    }
  }
}
