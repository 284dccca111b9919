import ./journal { minutes_per_day }

pub fn at(day: Int, hour: Int, minute: Int = 0) -> Int {
  (day - 1) * minutes_per_day + hour * 60 + minute
}

// At more than normal speed, this may go a few minutes past.
pub fn run_to(edit app: App, minute: Int) {
  while app.greenhouse.now < minute { app.beat() }
}

test "a morning is the garden at 06:00 exactly, at any speed" {
  var app = App.new(), expected = Greenhouse.new()
  run_to(edit app, at(1, 6, 5))
  app.speed = each(Speed.all)
  run_to(edit app, at(2, 7))
  for _ in 0..minutes_per_day { expected.tick() }
  expect app.diary.mornings.map(morning => morning.value) == [expected, Greenhouse.new()]
}

test "an order at 06:00 is no part of that morning" {
  var app = App.new()
  run_to(edit app, at(each(1, 2), 6))
  untouched = app.greenhouse
  app.lay(:tomato)
  app.beat()
  expect app.greenhouse.garden.beds.size == 11 and app.diary.mornings[0].value == untouched
}

test "the last seven mornings are kept, newest first" {
  var app = App.new()
  run_to(edit app, at(9, 6))
  expect app.diary.mornings.map(morning => Int(morning.now))
    == [9, 8, 7, 6, 5, 4, 3].map(day => at(day, 6))
}
