import ./clock { minutes_per_day }
import ./testing/orders { Orders, give }
import ./testing/times { at, run_for, run_to }

test "a morning is the garden at 06:00 exactly, at any speed" {
  var app = App.new(), expected = Greenhouse.new()
  run_to(edit app, at(1, 6, 5))
  app.speed = each(Speed.all)
  run_to(edit app, at(2, 7))
  run_for(edit expected, minutes_per_day)
  expect app.diary.mornings.map(morning => morning.value) == [expected, Greenhouse.new()]
}

test "an order at 06:00 is no part of that morning" {
  var app = App.new()
  run_to(edit app, at(each(1, 2), 6))
  untouched = app.greenhouse
  app.lay(:tomato)
  app.beat()
  expect app.greenhouse.garden.beds.size == 11 and app.diary.mornings[0].value == untouched
}

test "the last seven mornings are kept, newest first" {
  var app = App.new()
  run_to(edit app, at(9, 6))
  expect app.diary.mornings.map(morning => Int(morning.now))
    == [9, 8, 7, 6, 5, 4, 3].map(day => at(day, 6))
}

test "a morning that's gone back to plays on as it would have, apart from its best 24 hours" (
  earlier: Orders,
  undone: Orders,
  later: Orders,
) {
  set_time_limit(120s)
  var app = App.new()
  give(edit app, earlier)
  run_to(edit app, app.diary.mornings[0].now + minutes_per_day)
  var straight = copy app

  give(edit app, undone)
  best_day = app.greenhouse.journal.best_day
  app.go_back(app.diary.mornings.size - straight.diary.mornings.size)
  expect app.greenhouse.journal.best_day == best_day and app.diary == straight.diary

  straight.selected = app.selected
  give(edit app, later)
  give(edit straight, later)
  straight.greenhouse.raise_best_day(best_day)
  expect app.greenhouse == straight.greenhouse
}
