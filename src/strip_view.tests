fn strip_after(minutes: Size) -> Text {
  var greenhouse = Greenhouse.new(), frame = Frame.new((80, height))
  for _ in 0..minutes { greenhouse.tick() }
  draw(edit frame, greenhouse)
  frame.text()
}

test "the socket's lane shows who really charged" {
  var greenhouse = Greenhouse.new()
  for _ in 0..600 {
    before = greenhouse.crew.robots
    greenhouse.tick()
    var expected = "·"
    for id, robot in greenhouse.crew.robots {
      if robot.battery.charge > before[id].battery.charge { expected = wording.initial(id) }
    }

    expect socket_cell(greenhouse, greenhouse.now - 1).text == expected
  }
}

test "the strip has charge to the left of now, and bookings to the right" {
  expect strip_after(400).lines() == [
    " Turns ───────────┬11:00──────┬12:00─now───┬13:00──────┬14:00──────┬15:00───────",
    " Acorn  ▅▅▅▅▅▅▅▅▅▅▄▄▃▃▃▃▂▃▄▅▅▅▄▄▄▄▃▃▃▃┃   ▒▒▒                         waits  13%",
    " Basil  ▇▇▇▇▇▇▇▇▇▆▆▆▆▇▇▇▇▇▇▇▇▆▆▆▆▅▅▅▆▆┃▒▒▒                            waits   3%",
    " Clover ▄▄▃▃▃▄▅▆▆▇▇▆▆▆▆▅▅▅▅▅▅▄▄▅▆▆▇▇▇▇┃             ▒▒▒▒▒▒▒           waits  22%",
    " Socket A···CCCCCC·BBBBB·AA···CCCC·BBB┃BBBAAA·······CCCCCCC·········· busy   73%",
  ]
}
