const resting = Reading { activity: :resting, percent: 80 }

test "earnings and losses drop out after a day, but the best day stays" {
  var journal = Journal.new()
  journal.record(0, [resting; 3], [:earned(6), :earned(2), :lost(:melon, :rotted)])
  for minute in 1..1_440 { journal.record(minute, [resting; 3], []) }
  expect journal.coins_in_last_day() == 8 and journal.losses_in_last_day() == 1

  journal.record(1_440, [resting; 3], [])
  expect journal.coins_in_last_day() == 0 and journal.losses_in_last_day() == 0
  expect journal.best_day == 8
}

test "shares are of the minutes so far" {
  var journal = Journal.new()
  expect journal.socket_percent() == 0

  charging = Reading { activity: :charging, percent: 30 }
  journal.record(0, [charging, Reading { activity: :queuing, percent: 9 }, resting], [])
  for minute in 1..4 { journal.record(minute, [resting; 3], []) }
  expect journal.socket_percent() == 25
  expect journal.queuing_percent(0) == 0 and journal.queuing_percent(1) == 25
  expect journal.reading(0, 4) == charging and journal.reading(0, 5) is none
}

test "earnings aren't news, and any other event is" (event: Event) {
  var journal = Journal.new()
  journal.add_news(0, [event])
  expect journal.news.is_empty() == (event is :earned(_))
}

test "only the latest news is kept" {
  var journal = Journal.new()
  for minute in 0..50 { journal.record(minute, [resting; 3], [:ran_flat(0, none)]) }
  expect journal.news.size == 20 and journal.news.last()?.minute == 49
}

test "each stranding counts for a day, even once it's out of the news" {
  var journal = Journal.new()
  journal.record(0, [resting; 3], [:ran_flat(0, none), :ran_flat(1, none)])
  for minute in 1..1_440 { journal.record(minute, [resting; 3], [:traded(0, 1)]) }
  expect journal.strandings_in_last_day() == 2

  journal.record(1_440, [resting; 3], [])
  expect journal.strandings_in_last_day() == 0
}
