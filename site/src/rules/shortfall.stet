// Whether the edges that did just the same work contradict a go-ahead. This asks nothing of the
// curves, and counts in whole hundredths of a minute, so a tie is exact.
import ./evidence { Trial }
import ./logbook { Caution, Job }

// Of `all` the edges that it's compared with, `short` wore out or broke sooner.
pub data Shortfall { short: Int, all: Int }

fn is_same_work(job: Job, part: Job) -> Bool {
  job.material == part.material and job.speed == part.speed
}

// How long some jobs cut a part's material at its speed.
pub fn time_on(part: Job, jobs: [Job]) -> Int {
  jobs.sum(job => if is_same_work(job, part) { job.minutes.units * job.parts } else { 0 })
}

// For an edge that would cut the part's work for this `time`. Returns none unless two or more of
// the trials fell short, and that's over twice the share that the setting allows.
pub fn Shortfall.among(trials: [Trial], part: Job, time: Int, caution: Caution) -> Shortfall? {
  spec same = trials.filter(trial => every job in trial.jobs { is_same_work(job, part) })
  spec sooner =
    same.count(trial => trial.lesson == :whole_life and time_on(part, trial.jobs) < time)

  // It tells of just the edges that wore out sooner, and leaves out none that reached its end.
  claim if result is some(found) {
    found.short == sooner >= 2
      and same.count(trial => trial.lesson == :whole_life) <= found.all <= same.size
      and 100 * found.short > 2 * caution.percent * found.all
  }

  // It's never silent if too many fell short even with every good edge counted against them.
  claim if sooner >= 2 and 100 * sooner > 2 * caution.percent * same.size { result is not none }

  alike = trials.filter(trial => trial.jobs.all(job => is_same_work(job, part)))
  short = alike.filter(trial => trial.lesson == :whole_life and time_on(part, trial.jobs) < time)
  longest = try short.map(trial => time_on(part, trial.jobs)).max()

  // A good edge that came out sooner than that might have fallen short too.
  all = alike.count(trial => trial.lesson == :whole_life or time_on(part, trial.jobs) >= longest)
  if short.size < 2 or 100 * short.size <= 2 * caution.percent * all { return none }
  Shortfall { short: short.size, all }
}
