test "the day changes at midnight" {
  expect day_and_time(1_439) == "Day 1 23:59" and day_and_time(1_440) == "Day 2 00:00"
}

test "the news of a trade says who gave way to whom" {
  (asker, giver) = (0, 2)
  expect headline(:trade(asker, giver)) == "Clover traded turns to let Acorn charge first."
}

test "a bed that's too far is still described in full, in 80 columns" {
  crop = each(Crop.all)
  planted = Bed {
    crop,
    growth: each(0, crop.growing_minutes - 1, crop.growing_minutes),
    water_left: each(0, 1, crop.watered_minutes),
    unweeded_for: each(0, 600, 780),
  }

  report = bed_report(planted, is_too_far: true)
  expect report == bed_report(planted, is_too_far: false) + ", too far"
  expect report.char_count() <= 80
}
