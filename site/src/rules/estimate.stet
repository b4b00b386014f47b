// From trials to curves: which materials get one, and how a logged job becomes a cut on them.
import ./career { Career, Reading, read_edges }
import ./evidence { Trial }
import ./fitting
import ./logbook { Grade, Job, Name }
import ./taylor { Cut }

// A material that has a curve. Speeds are measured from the one at which most of its wear was
// seen, since that's where its life is known best.
pub data Learned { material: Name, ln_reference_speed: F64 }

// The curves that best explain some trials. They're in the order of `learned`.
pub data Estimate { learned: List<Learned>, reading: Reading }

pub fn Estimate.curves(self) -> [F64] { @reading.fit.curves }

pub fn estimate(trials: [Trial], grade: Grade) -> Estimate {
  // A material has a curve just if an edge that cut it reached the end of its life.
  claim every known in result.learned {
    any trial in trials { trial.lesson == :whole_life and trial.cuts(known.material) }
  }

  claim every trial in trials {
    trial.lesson == :at_least or every job in trial.jobs { has_curve(result.learned, job.material) }
  }

  claim identical(
    result.reading,
    read_edges(
      careers_of(result.learned, trials),
      fitting.usual_curves(result.learned.size, grade.usual_exponent),
    ),
  )

  learned = evidence.worn_materials(trials)
    .map(material => Learned { material, ln_reference_speed: ln_usual_speed(trials, material) })
  usual = fitting.usual_curves(learned.size, grade.usual_exponent)
  Estimate { learned, reading: read_edges(careers_of(learned, trials), usual) }
}

pub spec fn has_curve(learned: [Learned], material: Str) -> Bool {
  any known in learned { known.material == material }
}

// A good edge may have cut materials that have no curve. It lasted at least the rest of its jobs.
fn careers_of(learned: [Learned], trials: [Trial]) -> List<Career> {
  // Each trial that cut a material with a curve is there once, with its own jobs and lesson.
  spec usable = trials.filter(trial => any job in trial.jobs { has_curve(learned, job.material) })
  claim result.size == usable.size
  claim every i, trial in usable {
    result[i].lesson == trial.lesson
      and identical(some(result[i]), Career.of(cuts_of(learned, trial.jobs), trial.lesson))
  }

  trials.filter_map(trial => Career.of(cuts_of(learned, trial.jobs), trial.lesson))
}

fn ln_usual_speed(trials: [Trial], material: Str) -> F64 {
  worn = trials.filter(trial => trial.lesson == :whole_life)
  jobs = worn.flat_map(trial => logbook.merged(trial.jobs)).filter(job => job.material == material)
  jobs.sum(job => job.total_minutes() * F64(job.speed).ln()) / jobs.sum(job => job.total_minutes())
}

pub fn cut_of(learned: [Learned], material: Str, speed: Int, minutes: F64) -> Cut? {
  position = try learned.find_where(known => known.material == material)
  ln_speed = F64(speed).ln() - learned[position].ln_reference_speed
  Cut { material: position, ln_speed, minutes }
}

pub fn cuts_of(learned: [Learned], jobs: [Job]) -> List<Cut> {
  // Each job in a material with a curve is there once, in order, with all of its minutes.
  spec known = jobs.filter(job => has_curve(learned, job.material))
  claim result.size == known.size
  claim every i, job in known {
    learned.get(result[i].material)?.material == job.material
      and identical(result[i].minutes, job.total_minutes())
  }

  jobs.filter_map(job => cut_of(learned, job.material, job.speed, job.total_minutes()))
}
