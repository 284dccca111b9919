fn Greenhouse.run(edit self, minutes: Size) {
  for _ in 0..minutes { @tick() }
}

test "the robots keep the starting garden alive on their own" {
  var greenhouse = Greenhouse.new()
  for _ in 0..3 {
    greenhouse.run(minutes_per_day)
    expect greenhouse.journal.losses_in_last_day() == 0
    expect greenhouse.journal.coins_in_last_day() >= 75
  }
}

test "night lasts from nine to six" {
  nights = [359, 360, 1_259, 1_260, 1_799, 1_800].map(
    now => Greenhouse { ..Greenhouse.new(), now }.is_night()
  )
  expect nights == [true, false, false, true, true, false]
}
