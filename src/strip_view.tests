fn strip(greenhouse: Greenhouse) -> Text {
  var frame = Frame.new((80, height))
  draw(edit frame, greenhouse)
  frame.text()
}

fn strip_after(minutes: Size) -> Text {
  var greenhouse = Greenhouse.new()
  for _ in 0..minutes { greenhouse.tick() }
  strip(greenhouse)
}

// Returns a robot's row of the strip. The socket's comes after theirs.
fn lane(greenhouse: Greenhouse, nth: Int) -> List<Char> {
  drawn = strip(greenhouse)
  drawn.lines()[nth + 1].char_list()
}

test "the socket's lane shows who really charged" {
  var greenhouse = Greenhouse.new()
  for _ in 0..600 {
    before = greenhouse.crew.robots
    greenhouse.tick()
    var expected = "·"
    for id, robot in greenhouse.crew.robots {
      if robot.battery.charge > before[id].battery.charge { expected = wording.initial(id) }
    }

    expect socket_cell(greenhouse, greenhouse.now - 1).text == expected
  }
}

test "the strip has charge to the left of now, and bookings to the right" {
  expect strip_after(400).lines() == [
    " Turns ───────────┬11:00──────┬12:00─now───┬13:00──────┬14:00──────┬15:00───────",
    " Acorn  ▅▅▅▅▅▅▅▅▅▅▄▄▃▃▃▃▂▃▄▅▅▅▄▄▄▄▃▃▃▃┃   ▒▒▒                         waits  13%",
    " Basil  ▇▇▇▇▇▇▇▇▇▆▆▆▆▇▇▇▇▇▇▇▇▆▆▆▆▅▅▅▆▆┃▒▒▒                            waits   3%",
    " Clover ▄▄▃▃▃▄▅▆▆▇▇▆▆▆▆▅▅▅▅▅▅▄▄▅▆▆▇▇▇▇┃             ▒▒▒▒▒▒▒           waits  22%",
    " Socket A···CCCCCC·BBBBB·AA···CCCC·BBB┃BBBAAA·······CCCCCCC·········· busy   73%",
  ]
}

test "a turn of a few minutes is on the strip" {
  // With these dials, Acorn only ever needs four minutes or so.
  var greenhouse = Greenhouse.new()
  greenhouse.turn_dial(0, :caution, 7)
  greenhouse.turn_dial(0, :preferred_charge, -4)
  for _ in 0..120 {
    greenhouse.tick()
    turn = greenhouse.crew.schedule.turns[0] else panic("Acorn has no turn")
    if turn.end() > greenhouse.now {
      expect not lane(greenhouse, 0)[now_column + 1..][..future_cells].all(mark => mark == ' ')
    }
  }
}
