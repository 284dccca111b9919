import ./save { decode }
import ./testing/forgery { Breach, forged, second_morning }
import ./testing/times { at }

test "an otherwise sound save is refused if its garden or a morning breaks a rule" {
  set_time_limit(120s)
  var raw = second_morning()
  raw.greenhouse.arrange()
  raw.diary.mornings[0].value.arrange()
  expect decode(forged(raw)) succeeds

  edit broken = if each(true, false) { raw.greenhouse } else { raw.diary.mornings[0].value }
  broken.commit(each(Breach.all))
  expect decode(forged(raw)) fails :unsound
}

test "a save is refused if its diary doesn't lead up to its garden" {
  var raw = second_morning()
  expect decode(forged(raw)) succeeds

  edit mornings = raw.diary.mornings
  match each("empty", "out of order", "out of date", "not at 06:00", "later", "better") {
    "empty" => mornings.clear()
    "out of order" => mornings.reverse()
    "out of date" => mornings.remove(0)
    "not at 06:00" => mornings[1].value.now -= 1
    "later" => mornings[0].value.now = at(3, 6)
    else => mornings[0].value.journal.best_day += 1
  }

  expect decode(forged(raw)) fails :unsound
}

test "a minute can have earned what three melons are worth, and no more" {
  var raw = second_morning()
  raw.greenhouse.journal.best_day = 1_000
  raw.greenhouse.journal.day[0].coins = 48
  expect decode(forged(raw)) succeeds

  raw.greenhouse.journal.day[0].coins = each(-1, 49)
  expect decode(forged(raw)) fails :unsound
}
