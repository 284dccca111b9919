// What has to be true of a saved garden, beyond its types' claims. Playing keeps all of it true.
import ./clock { minutes_per_day }
import ./diary { Diary }
import ./floor
import ./garden { Garden }
import ./greenhouse { Greenhouse }
import ./robot { Robot }
import ./schedule { Schedule }

pub fn is_sound(present: Greenhouse, diary: Diary) -> Bool {
  for ago, morning in diary.mornings {
    if not (is_playable(morning.value) and leads_up_to(morning.value, ago, present)) {
      return false
    }
  }

  is_playable(present)
}

fn leads_up_to(morning: Greenhouse, ago: Int, present: Greenhouse) -> Bool {
  (present.now - morning.now).floor_div(minutes_per_day) == ago
    and morning.journal.best_day <= present.journal.best_day
}

pub fn is_playable(greenhouse: Greenhouse) -> Bool {
  are_beds_allowed(greenhouse.garden)
    and not is_job_shared(greenhouse.crew.robots)
    and are_turns_near(greenhouse.crew.schedule, greenhouse.now)
    and greenhouse.journal.is_sound(greenhouse.now)
}

fn are_beds_allowed(garden: Garden) -> Bool {
  garden.beds.all((spot, bed) => spot != floor.socket and spot.column >= bed.crop.first_column)
}

fn is_job_shared(robots: [Robot]) -> Bool {
  jobs = robots.filter_map(robot => robot.job())
  jobs.any(job => jobs.count(other => other.work == job.work and other.spot == job.spot) > 1)
}

// Robots only book hours ahead. An endless turn would hang the search for a gap after it.
fn are_turns_near(schedule: Schedule, now: Size) -> Bool {
  (earliest, latest) = (now - minutes_per_day, now + minutes_per_day)
  schedule.turns.all(held => {
    turn = held else return true
    earliest <= turn.start and turn.length <= latest - turn.start
  })
}
