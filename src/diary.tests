import ./greenhouse { new_greenhouse_at }
import ./journal { minutes_per_day }

// Returns seven mornings, without the time that it takes to play them.
pub fn full_diary() -> Diary {
  var diary = Diary.new(Greenhouse.new())
  for day in 1..7 { diary.add(new_greenhouse_at(day * minutes_per_day + 6 * 60)) }
  diary
}
