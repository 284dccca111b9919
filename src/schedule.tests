import ./testing/fixtures { schedule_of }

// Draws the first 20 minutes, with a digit for each one's holder.
fn strip(schedule: Schedule) -> Text {
  var text = ""
  for minute in 0..20 {
    text.add(if schedule.holder(minute) is some(id) { "{id}" } else { "." })
  }

  text
}

test "robots that want the same minute get turns back to back" {
  expect strip(schedule_of([(2, 3), (2, 4), (2, 5)])) == "..000111122222......"
}

test "a turn goes in a gap only if it fits" {
  expect strip(schedule_of([(0, 3), (7, 3), (0, 4)])) == "0002222111.........."
  expect strip(schedule_of([(0, 3), (7, 3), (0, 5)])) == "000....11122222....."
}

test "a robot can settle for a shorter turn that's sooner" {
  expect schedule_of([(0, 3), (7, 3)]).opening(2, 0, 3, 6) == Turn { start: 3, length: 4 }
}

test "a new booking replaces the old one, and may overlap it" {
  var schedule = schedule_of([(4, 6)])
  schedule.book(0, schedule.opening(0, 2, 4, 4))
  expect strip(schedule) == "..0000.............."
}

test "a released turn is free again" {
  var schedule = schedule_of([(0, 3), (3, 3)])
  schedule.release(0)
  expect strip(schedule) == "...111.............."
}

test "neighbors that trade keep their own lengths" {
  expect schedule_of([(0, 2), (2, 6), (8, 3)]).traded(1, 0).map(strip) == "11111100222........."
}

test "a long turn that's traded into a short one stops at the third robot's" {
  expect schedule_of([(0, 2), (2, 3), (5, 6)]).traded(2, 0).map(strip) == "2211100............."
}

test "a robot can't trade with itself, for a later turn or with no turn" {
  (asker, giver) = each((0, 0), (0, 1), (2, 0), (0, 2))
  expect schedule_of([(0, 2), (2, 3)]).traded(asker, giver) is none
}
