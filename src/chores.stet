// Which chore a robot would most like to do next.
import ./bed { Chore }
import ./floor { Spot }
import ./garden { Garden }
import ./robot { Job }

// A robot will drive one more tile for a chore that has waited this many minutes longer. So it
// finishes a patch before it moves on, and yet the far beds aren't put off forever.
const minutes_per_tile = 15

// Returns the chores that need doing, apart from those that are `taken`, with the best first.
pub fn ranked(garden: Garden, from: Spot, taken: [Job]) -> List<Job> {
  claim every job in result { job.work is :chore(_) and job == job.whole() }
  claim every job in result { garden.beds.has(job.spot) }

  var scored = List<(Int, Job)>()
  for spot, planted in garden.beds {
    for chore in Chore.all {
      overdue = planted.overdue(chore) else continue
      if taken.any(job => job.spot == spot and job.work == :chore(chore)) { continue }
      scored.push((from.distance(spot) * minutes_per_tile - overdue, Job.chore(chore, spot)))
    }
  }

  scored.sort_by(((score, _)) => score)
  scored.map(((_, job)) => job)
}
