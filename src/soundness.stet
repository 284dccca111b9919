// What has to be true of a saved garden, beyond its types' claims. Playing keeps all of it true.
import ./bed { Crop }
import ./clock { minutes_per_day }
import ./diary { Diary }
import ./floor
import ./garden { Garden }
import ./greenhouse { Greenhouse }
import ./journal { Entry, Journal }
import ./robot { Robot }
import ./schedule { Schedule, robot_count }

// In one minute, each robot can finish one harvest at most. With this bound, adding up a day's
// coins can't overflow.
const best_harvest = Crop.all.map(crop => crop.worth).max() else panic("there are no crops")
const most_coins_in_a_minute = robot_count * best_harvest

pub fn is_sound(present: Greenhouse, diary: Diary) -> Bool {
  for ago, morning in diary.mornings {
    if not (is_playable(morning.value) and leads_up_to(morning.value, ago, present)) {
      return false
    }
  }

  is_playable(present)
}

fn leads_up_to(morning: Greenhouse, ago: Int, present: Greenhouse) -> Bool {
  (present.now - morning.now).floor_div(minutes_per_day) == ago
    and morning.journal.best_day <= present.journal.best_day
}

pub fn is_playable(greenhouse: Greenhouse) -> Bool {
  are_beds_allowed(greenhouse.garden)
    and not is_job_shared(greenhouse.crew.robots)
    and are_turns_near(greenhouse.crew.schedule, greenhouse.now)
    and is_journal_possible(greenhouse.journal, greenhouse.now)
}

fn are_beds_allowed(garden: Garden) -> Bool {
  garden.beds.all((spot, bed) => spot != floor.socket and spot.column >= bed.crop.first_column)
}

fn is_job_shared(robots: [Robot]) -> Bool {
  jobs = robots.filter_map(robot => robot.job())
  jobs.any(job => jobs.count(other => other.work == job.work and other.spot == job.spot) > 1)
}

// Robots only book hours ahead. An endless turn would hang the search for a gap after it.
fn are_turns_near(schedule: Schedule, now: Size) -> Bool {
  (earliest, latest) = (now - minutes_per_day, now + minutes_per_day)
  schedule.turns.all(held => {
    turn = held else return true
    earliest <= turn.start and turn.length <= latest - turn.start
  })
}

// Whether the journal could have been kept up to `now`. That minute hasn't been played, so its only
// news is what the player's orders have made.
fn is_journal_possible(journal: Journal, now: Int) -> Bool {
  journal.day.size <= minutes_per_day
    and journal.day.all(entry => is_minute_possible(entry))
    and journal.best_day >= journal.coins_in_last_day()
    and journal.news.all(
      item => 0 <= item.minute < now or (item.minute == now and item.event is :gave_up(_))
    )
}

fn is_minute_possible(entry: Entry) -> Bool {
  entry.readings.count(reading => reading.activity is :charging) <= 1
    and entry.readings.all(reading => 0 <= reading.percent <= 100)
    and 0 <= entry.coins <= most_coins_in_a_minute
    and 0 <= entry.losses <= floor.columns * floor.rows
    and 0 <= entry.strandings <= robot_count
}
