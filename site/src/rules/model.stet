// What's been learned about one tool: how long it lasts in each material, and how sure that is.
import ./evidence { Trial }
import ./fitting { Fit, Sample }
import ./logbook { Caution, Grade, Job, Name }
import ./rivals { rivals_of }
import ./taylor { Cut }
import ./wear { Wear }

// A material that has a curve. Speeds are measured from the one at which most of its wear was
// seen, since that's where its life is known best.
data Learned { material: Name, ln_reference_speed: F64 }

pub type Model {
  pub readonly trials: List<Trial>,
  learned: List<Learned>,
  fit: Fit,
  rivals: List<List<F64>>,
}

pub fn learn(trials: [Trial], grade: Grade) -> Model {
  claim result.trials == trials
  claim every known in result.learned {
    any trial in trials { trial.lesson == :whole_life and trial.cuts(known.material) }
  }

  learned = evidence.worn_materials(trials)
    .map(material => Learned { material, ln_reference_speed: ln_usual_speed(trials, material) })

  // A good edge may have cut materials that have no curve. It lasted at least the rest of its jobs.
  samples = trials
    .map(trial => Sample { cuts: cuts_of(learned, trial.jobs), lesson: trial.lesson })
    .filter(sample => not sample.cuts.is_empty())

  fit = fitting.fit(samples, learned.size, grade.usual_exponent)
  Model { trials, learned, fit, rivals: rivals_of(fit, samples) }
}

fn ln_usual_speed(trials: [Trial], material: Str) -> F64 {
  worn = trials.filter(trial => trial.lesson == :whole_life)
  jobs = worn.flat_map(trial => trial.jobs).filter(job => job.material == material)
  jobs.sum(job => job.total_minutes() * F64(job.speed).ln()) / jobs.sum(job => job.total_minutes())
}

fn cut_of(learned: [Learned], material: Str, speed: Int, minutes: F64) -> Cut? {
  position = try learned.find_where(known => known.material == material)
  ln_speed = F64(speed).ln() - learned[position].ln_reference_speed
  Cut { material: position, ln_speed, minutes }
}

fn cuts_of(learned: [Learned], jobs: [Job]) -> List<Cut> {
  jobs.filter_map(job => cut_of(learned, job.material, job.speed, job.total_minutes()))
}

pub fn Model.materials(self) -> List<Name> { @learned.map(known => known.material) }

pub fn Model.knows(self, material: Str) -> Bool {
  @learned.any(known => known.material == material)
}

// Adds up the jobs' shares of a typical edge's life, apart from those in unknown materials.
pub fn Model.share_of(self, jobs: [Job]) -> F64 {
  taylor.share_of(@fit.curves, cuts_of(@learned, jobs))
}

pub fn Model.share(self, job: Job) -> F64? {
  if @knows(job.material) { @share_of([job]) } else { none }
}

// The same sum, with all that's in doubt about it.
pub fn Model.wear(self, jobs: [Job]) -> Wear { @wear_of(cuts_of(@learned, jobs)) }

fn Model.wear_of(self, cuts: [Cut]) -> Wear {
  Wear {
    share: taylor.share_of(@fit.curves, cuts),
    rivals: @rivals.map(curves => taylor.share_of(curves, cuts)),
    scatter: @fit.scatter,
  }
}

// Minutes at one speed in one material. Half of all edges outlast `typical`.
pub type Life { pub readonly typical: F64, minute: Wear, caution: Caution }

pub fn Model.life(self, material: Str, speed: Int, caution: Caution) -> Life? {
  minute = @wear_of([try cut_of(@learned, material, speed, 1.0)])
  Life { typical: 1.0 / minute.share, minute, caution }
}

// When the page says to change an edge.
pub fn Life.usable(self) -> F64 { @typical * @minute.limit(@caution) }

// As few edges pass this as fall short of the usable life.
pub fn Life.lucky(self) -> F64 { @typical * @minute.share_at(@caution.deviations) }

// The n of Taylor's equation, V·Tⁿ = C.
pub fn Model.exponent(self, material: Str) -> F64? {
  1.0 / taylor.power(@fit.curves, try @learned.find_where(known => known.material == material))
}
