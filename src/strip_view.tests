import ./floor { Spot }
import ./temperament { Temperament }
import ./testing/dials { Dials, acorn, set_dials }
import ./testing/player { Player }
import ./testing/times { run_for }

// Where the line for now is at 80 columns.
const now_column = 38

fn strip(greenhouse: Greenhouse) -> Text {
  var frame = Frame.new((80, height))
  draw(edit frame, greenhouse)
  frame.text()
}

fn strip_after(minutes: Size) -> Text {
  var greenhouse = Greenhouse.new()
  run_for(edit greenhouse, minutes)
  strip(greenhouse)
}

// Returns a robot's row of the strip. The socket's comes after theirs.
fn lane(greenhouse: Greenhouse, nth: Int) -> List<Char> {
  drawn = strip(greenhouse)
  drawn.lines()[nth + 1].char_list()
}

test "the socket's lane shows who really charged" {
  var greenhouse = Greenhouse.new()
  for _ in 0..600 {
    before = greenhouse.crew.robots
    greenhouse.tick()
    var expected = "·"
    for id, robot in greenhouse.crew.robots {
      if robot.battery.charge > before[id].battery.charge { expected = wording.initial(id) }
    }

    expect socket_cell(greenhouse, [greenhouse.now - 1]).text == expected
  }
}

test "the strip has charge to the left of now, and bookings to the right" {
  expect strip_after(400).lines() == [
    " Turns ───────────┬11:00──────┬12:00─now───┬13:00──────┬14:00──────┬15:00───────",
    " Acorn  ▅▅▅▅▅▅▅▅▅▅▄▄▃▃▃▃▂▃▄▅▅▅▄▄▄▄▃▃▃▃┃  ░▒▒░                         waits  13%",
    " Basil  ▇▇▇▇▇▇▇▇▇▆▆▆▆▇▇▇▇▇▇▇▇▆▆▆▆▅▅▅▆▆┃▒▒░                            waits   3%",
    " Clover ▄▄▃▃▃▄▅▆▆▇▇▆▆▆▆▅▅▅▅▅▅▄▄▅▆▆▇▇▇▇┃            ░▒▒▒▒▒▒░           waits  22%",
    " Socket A··CCCCCCCBBBBBBAAA··CCCCCBBBB┃BBBAAA······CCCCCCCC·········· busy   73%",
  ]
}

test "a turn of a few minutes is on the strip" {
  // With these dials, Acorn only ever needs four minutes or so.
  var greenhouse = Greenhouse.new()
  set_dials(edit greenhouse, Dials { caution: 40, preferred_charge: 50 }, [acorn])
  for _ in 0..120 {
    greenhouse.tick()
    turn = greenhouse.crew.schedule.turns[0] else panic("Acorn has no turn")
    if turn.end() > greenhouse.now {
      expect not lane(greenhouse, 0)[now_column + 1..][..future_cells].all(mark => mark == ' ')
    }
  }
}

// Returns the column that a minute belongs in. Each has five minutes, from a round one, except that
// the two beside the line for now meet exactly at now.
fn column_for(minute: Int, now: Int) -> Int {
  cell = minute.floor_div(5) - now.ceil_div(5)
  if minute < now { now_column + cell } else { now_column + 1 + max(cell, 0) }
}

// Whether just these minutes have a mark, in the half of a lane that starts at column `first`.
fn shows_just(marks: List<Bool>, first: Int, minutes: [Int], now: Int) -> Bool {
  columns = minutes.map(minute => column_for(minute, now))
  List.filled_by(30, cell => first + cell).all(column => marks[column] == columns.has(column))
}

// Returns a new game, with each dial turned as near as it goes to these.
fn game_with(dials: [Temperament; robot_count]) -> Greenhouse {
  var greenhouse = Greenhouse.new()
  for id, wanted in dials {
    Temperament { caution, generosity, preferred_charge } = wanted
    set_dials(edit greenhouse, Dials { caution, generosity, preferred_charge }, [id])
  }

  greenhouse
}

test "every minute that's booked is on the strip, and no minute looks booked twice" (
  dials: [Temperament; robot_count],
  minutes: u8,
) {
  var greenhouse = game_with(dials)
  run_for(edit greenhouse, minutes)

  now = greenhouse.now
  lanes = [0, 1, 2, 3].map(nth => lane(greenhouse, nth))
  ahead = List.filled_by(160, minute => now + minute)
  for id in 0..robot_count {
    held = ahead.filter(minute => greenhouse.crew.schedule.holder(minute) == id)
    expect shows_just(lanes[id].map(mark => mark != ' '), now_column + 1, held, now)
  }

  booked = ahead.filter(minute => greenhouse.crew.schedule.holder(minute) is not none)
  expect shows_just(lanes[3].map(mark => mark != '·'), now_column + 1, booked, now)
  for column in 0..80 { expect lanes.count(marks => marks[column] == '▒') <= 1 }
}

// Plays a busy garden, and compares the strip with what happened, after each rescue and at the end.
// Returns how many rescues there were.
fn check_past(dials: [Temperament; robot_count], minutes: Size) -> Int {
  var greenhouse = game_with(dials), rescues = 0
  for bed in 0..21 {
    greenhouse.lay(Spot { column: 6 + bed / 7, row: bed % 7 }, :lettuce)
  }

  var charged = List<Int>(), stranded = List.filled(robot_count, List<Int>())
  for _ in 0..minutes {
    (before, minute) = (greenhouse.crew.robots, greenhouse.now)
    greenhouse.tick()
    for id, robot in greenhouse.crew.robots {
      if robot.battery.charge > before[id].battery.charge { charged.push(minute) }
      if before[id].state is :stranded(_) { stranded[id].push(minute) }
    }

    if [0, 1, 2].any(
      id => stranded[id].last() == minute and greenhouse.crew.robots[id].is_docked()
    ) {
      rescues += 1
      expect_past(greenhouse, charged, stranded)
    }
  }

  expect_past(greenhouse, charged, stranded)
  rescues
}

fn expect_past(greenhouse: Greenhouse, charged: [Int], stranded: [List<Int>]) {
  now = greenhouse.now
  expect shows_just(lane(greenhouse, 3).map(mark => mark != '·'), label_width, charged, now)
  for id in 0..robot_count {
    expect shows_just(lane(greenhouse, id).map(mark => mark == '×'), label_width, stranded[id], now)
  }
}

test "every minute that a robot charged or lay stranded is on the strip" (
  dials: [Temperament; robot_count],
  minutes: u8,
) {
  _ = check_past(dials, 8 * Int(minutes))
}

test "that holds for a reckless crew, which keeps getting stranded" {
  bold_and_generous = Temperament { caution: 0, generosity: 100, preferred_charge: 70 }
  expect check_past([bold_and_generous; 3], 3 * 24 * 60) >= 5
}

// Returns the past and the future of the socket's lane.
fn socket_lane(screen: Str) -> (Text, Text) {
  line = screen.lines().first_where(row => row.starts_with(" Socket ")) else panic("no strip")
  (past, some(rest)) = line.trim_prefix(" Socket ").cut_text("┃") else panic("no line for now")
  (past, rest.cut_text(" busy").0)
}

test "each column beyond 80 goes to the strip's past, up to 24 hours" {
  var player = Player.new()
  for _ in 0..400 { player.app.beat() }
  narrow = player.screen()
  for (columns, cells) in [(80, 30), (81, 31), (120, 70), (338, 288), (339, 288), (400, 288)] {
    wide = player.resize((columns, 24))
    (past, future) = socket_lane(wide)
    expect past.char_count() == cells and past.ends_with(socket_lane(narrow).0)
    expect future.char_count() == 30 and future == socket_lane(narrow).1
    expect wide.lines()[..15] == narrow.lines()[..15]
  }
}

test "the widest strip shows who charged in each of the last 24 hours" {
  var player = Player.new(), users = ""
  for _ in 0..25 * 12 {
    var user: Str? = none
    for _ in 0..5 {
      before = player.app.greenhouse.crew.robots
      player.app.beat()
      for id, robot in player.app.greenhouse.crew.robots {
        if robot.battery.charge > before[id].battery.charge { user = user else wording.initial(id) }
      }
    }

    users.add(user else "·")
  }

  expect socket_lane(player.resize((400, 24))).0.char_list() == users.char_list()[12..]
}
