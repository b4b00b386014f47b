// What's been learned about one tool: how long it lasts in each material, and how sure that is.
import ./career { Career, Reading, read_edges }
import ./evidence { Trial }
import ./fitting { Fit }
import ./life { Life }
import ./logbook { Caution, Edge, Grade, Job, Name }
import ./rivals { rivals_of }
import ./taylor { Cut }
import ./wear { Wear }

// A break before this share of a typical life is taken for a flawed edge, and not for wear. It's
// half to the nearest percent, so that the fit's last digits can't make an exact half early.
const early_share = 0.495

// Equal work adds up a little differently by how it was logged, but by far less than this fraction.
const rounding = 1e-9

// A material that has a curve. Speeds are measured from the one at which most of its wear was
// seen, since that's where its life is known best.
data Learned { material: Name, ln_reference_speed: F64 }

// The curves that best explain some trials, and the most that one of them cut of each material.
data Estimate { learned: List<Learned>, reading: Reading, most_cut: Map<Name, F64> }

// Curves that put a material's speeds on a par, and the most that one edge cut by that measure.
data Yardstick { curves: List<F64>, most_cut: Map<Name, F64> }

// `trials` are those that it learned from, which leaves out the early breaks.
pub type Model {
  pub readonly trials: List<Trial>,
  pub readonly early_breaks: List<Trial>,
  learned: List<Learned>,
  fit: Fit,
  rivals: List<List<F64>>,
  yardsticks: List<Yardstick>,
}

pub fn learn(trials: [Trial], grade: Grade) -> Model {
  // Every trial is either learned from or owned up to, and only a break is ever left out.
  claim is_permutation(result.trials + result.early_breaks, trials)
  claim every trial in result.early_breaks { trial.is_break }
  claim identical(result.trials, counted_by(judge_among(trials, grade), trials))
  claim every known in result.learned {
    any trial in result.trials { trial.lesson == :whole_life and trial.cuts(known.material) }
  }

  claim every trial in result.trials {
    trial.lesson == :at_least or every job in trial.jobs { has_curve(result.learned, job.material) }
  }

  // No break is early that got further in its last material than every sound edge did.
  claim every trial in result.early_breaks {
    was_matched(trial, trials, judge_among(trials, grade))
  }

  // The curves, their rivals and the most that's been cut come from just those trials.
  spec meant = estimate(result.trials, grade)
  claim identical(result.learned, meant.learned) and identical(result.fit, meant.reading.fit)
  claim identical(result.rivals, rivals_of(meant.reading))
  claim identical(result.yardsticks, yardsticks_of(result.trials, meant, grade))

  judge = judge_among(trials, grade)
  prove every material, most in judge.most_cut {
    any other in trials {
      not other.is_break
        and identical(
          most,
          amount_cut(judge.learned, judge.reading.fit.curves, other.jobs, material),
        )
    }
  }

  prove every trial in trials {
    if judge.finds_early(trial) { was_matched(trial, trials, judge) }
  }

  counted = trials.filter(trial => not judge.finds_early(trial))
  best = if counted.any(trial => trial.is_break) { estimate(counted, grade) } else { judge }
  prove identical(best, estimate(counted, grade))
  Model {
    trials: counted,
    early_breaks: trials.filter(trial => judge.finds_early(trial)),
    learned: best.learned,
    fit: best.reading.fit,
    rivals: rivals_of(best.reading),
    yardsticks: yardsticks_of(counted, best, grade),
  }
}

// A log that can't settle the split may give a curve that's far too steep, by which no amount seems
// much. So the handbook's n measures amounts too.
fn yardsticks_of(trials: [Trial], best: Estimate, grade: Grade) -> List<Yardstick> {
  usual = fitting.usual_curves(best.learned.size, grade.usual_exponent)
  [
    Yardstick { curves: best.reading.fit.curves, most_cut: best.most_cut },
    Yardstick { curves: usual, most_cut: most_cut_by(trials, best.learned, usual) },
  ]
}

// No break has a say in whether it or another was early.
fn judge_among(trials: [Trial], grade: Grade) -> Estimate {
  estimate(trials.filter(trial => not trial.is_break), grade)
}

fn Estimate.finds_early(self, trial: Trial) -> Bool {
  if not trial.is_break { return false }
  (curves, cuts) = (@reading.fit.curves, cuts_of(@learned, trial.jobs))
  is_short = cuts.size == trial.jobs.size and taylor.share_of(curves, cuts) < early_share

  // Beyond what any edge has cut, the curve is a guess, and the break may be all of a short life.
  is_short
    and trial.jobs.last() is some(last)
    and @most_cut.get(last.material) is some(most)
    and not is_more(amount_cut(@learned, curves, trial.jobs, last.material), most)
}

// How much of one material some jobs cut. It's a share of a life, which puts all speeds on a par.
fn amount_cut(learned: [Learned], curves: [F64], jobs: [Job], material: Str) -> F64 {
  taylor.share_of(curves, cuts_of(learned, jobs.filter(job => job.material == material)))
}

fn is_more(amount: F64, other: F64) -> Bool { amount > other * (1.0 + rounding) }

// Whether an edge that didn't break cut as much of the material that this one ended in.
spec fn was_matched(trial: Trial, trials: [Trial], judge: Estimate) -> Bool {
  last = trial.jobs.last() else return false
  any other in trials {
    not other.is_break
      and not is_more(
        amount_cut(judge.learned, judge.reading.fit.curves, trial.jobs, last.material),
        amount_cut(judge.learned, judge.reading.fit.curves, other.jobs, last.material),
      )
  }
}

spec fn counted_by(judge: Estimate, trials: [Trial]) -> [Trial] {
  trials.filter(trial => not judge.finds_early(trial))
}

// Wherever an early break comes in the log, the model differs only in owning up to it.
pub proof fn an_early_break_changes_nothing(
  before: [Trial],
  chipped: Trial,
  after: [Trial],
  grade: Grade,
) {
  require before.size + after.size < Size.max_items()
  require judge_among(before + after, grade).finds_early(chipped)

  claim if learn(before + [chipped] + after, grade) returns whole
      and learn(before + after, grade) returns plain {
    identical(whole, Model { ..plain, early_breaks: whole.early_breaks })
  }

  // The judge is the same with it as without, and so leaves out the same other trials.
  spec judge = judge_among(before + after, grade)
  spec counted = counted_by(judge, before + after)
  prove identical(judge_among(before + [chipped] + after, grade), judge)
  prove identical(counted_by(judge, before + [chipped] + after), counted)
  prove if learn(before + after, grade) returns plain { identical(plain.trials, counted) }
  prove if learn(before + [chipped] + after, grade) returns whole {
    identical(whole.trials, counted)
  }
}

fn estimate(trials: [Trial], grade: Grade) -> Estimate {
  // A material has a curve just if an edge that cut it reached the end of its life.
  claim every known in result.learned {
    any trial in trials { trial.lesson == :whole_life and trial.cuts(known.material) }
  }

  claim every trial in trials {
    trial.lesson == :at_least or every job in trial.jobs { has_curve(result.learned, job.material) }
  }

  claim identical(
    result.reading,
    read_edges(
      careers_of(result.learned, trials),
      fitting.usual_curves(result.learned.size, grade.usual_exponent),
    ),
  )

  claim identical(result.most_cut, most_cut_by(trials, result.learned, result.reading.fit.curves))

  learned = evidence.worn_materials(trials)
    .map(material => Learned { material, ln_reference_speed: ln_usual_speed(trials, material) })
  usual = fitting.usual_curves(learned.size, grade.usual_exponent)
  reading = read_edges(careers_of(learned, trials), usual)
  Estimate { learned, reading, most_cut: most_cut_by(trials, learned, reading.fit.curves) }
}

fn most_cut_by(trials: [Trial], learned: [Learned], curves: [F64]) -> Map<Name, F64> {
  // Each amount is one that an edge really cut.
  claim every material, most in result {
    any trial in trials {
      identical(most, amount_cut(learned, curves, trial.jobs, material))
    }
  }

  Map.of(learned, known => {
    amounts = trials.map(trial => amount_cut(learned, curves, trial.jobs, known.material))
    (known.material, amounts.max() else panic("an edge wore out in it"))
  })
}

spec fn has_curve(learned: [Learned], material: Str) -> Bool {
  any known in learned { known.material == material }
}

// A good edge may have cut materials that have no curve. It lasted at least the rest of its jobs.
fn careers_of(learned: [Learned], trials: [Trial]) -> List<Career> {
  // Each trial that cut a material with a curve is there once, with its own jobs and lesson.
  spec usable = trials.filter(trial => any job in trial.jobs { has_curve(learned, job.material) })
  claim result.size == usable.size
  claim every i, trial in usable {
    result[i].lesson == trial.lesson
      and identical(some(result[i]), Career.of(cuts_of(learned, trial.jobs), trial.lesson))
  }

  trials.filter_map(trial => Career.of(cuts_of(learned, trial.jobs), trial.lesson))
}

fn ln_usual_speed(trials: [Trial], material: Str) -> F64 {
  worn = trials.filter(trial => trial.lesson == :whole_life)
  jobs = worn.flat_map(trial => logbook.merged(trial.jobs)).filter(job => job.material == material)
  jobs.sum(job => job.total_minutes() * F64(job.speed).ln()) / jobs.sum(job => job.total_minutes())
}

fn cut_of(learned: [Learned], material: Str, speed: Int, minutes: F64) -> Cut? {
  position = try learned.find_where(known => known.material == material)
  ln_speed = F64(speed).ln() - learned[position].ln_reference_speed
  Cut { material: position, ln_speed, minutes }
}

fn cuts_of(learned: [Learned], jobs: [Job]) -> List<Cut> {
  // Each job in a material with a curve is there once, in order, with all of its minutes.
  spec known = jobs.filter(job => has_curve(learned, job.material))
  claim result.size == known.size
  claim every i, job in known {
    learned.get(result[i].material)?.material == job.material
      and identical(result[i].minutes, job.total_minutes())
  }

  jobs.filter_map(job => cut_of(learned, job.material, job.speed, job.total_minutes()))
}

pub fn Model.materials(self) -> List<Name> { @learned.map(known => known.material) }

pub fn Model.knows(self, material: Str) -> Bool {
  claim result == has_curve(@learned, material)

  @learned.any(known => known.material == material)
}

// An edge is judged by its jobs alone, so they're enough to find it by.
pub fn Model.broke_early(self, edge: Edge) -> Bool {
  edge.outcome == :broke and @early_breaks.any(trial => trial.jobs == edge.jobs)
}

pub fn Model.counts(self, edge: Edge) -> Bool {
  edge.outcome != :collision and not @broke_early(edge)
}

// Of the finished edges that cut a material and didn't collide, how many broke early.
pub data BreakCount { early: Int, all: Int }

pub fn Model.breaks_in(self, material: Str) -> BreakCount {
  early = @early_breaks.count(trial => trial.cuts(material))
  BreakCount { early, all: early + @trials.count(trial => trial.cuts(material)) }
}

// The most of a material that an edge that was learned from has cut, in minutes at this speed. It's
// by the yardstick that makes it least.
fn Model.record(self, material: Str, speed: Int) -> F64? {
  minute = try cut_of(@learned, material, speed, 1.0)
  @yardsticks
    .filter_map(it => (try it.most_cut.get(material)) / taylor.share_of(it.curves, [minute]))
    .min()
}

// Returns that record if these jobs pass it by either yardstick.
pub fn Model.record_passed_by(self, jobs: [Job], material: Str, speed: Int) -> F64? {
  is_passed = @yardsticks.any(it => {
    it.most_cut.get(material) is some(most)
      and is_more(amount_cut(@learned, it.curves, jobs, material), most)
  })

  if is_passed { @record(material, speed) } else { none }
}

// The same for a fresh edge that cuts for this long.
pub fn Model.record_passed_in(self, minutes: F64, material: Str, speed: Int) -> F64? {
  most = try @record(material, speed)
  if is_more(minutes, most) { most } else { none }
}

// Adds up the jobs' shares of a typical edge's life, apart from those in unknown materials.
pub fn Model.share_of(self, jobs: [Job]) -> F64 {
  taylor.share_of(@fit.curves, cuts_of(@learned, jobs))
}

pub fn Model.share(self, job: Job) -> F64? {
  if @knows(job.material) { @share_of([job]) } else { none }
}

// The same sum, with all that's in doubt about it.
pub fn Model.wear(self, jobs: [Job]) -> Wear { @wear_of(cuts_of(@learned, jobs)) }

fn Model.wear_of(self, cuts: [Cut]) -> Wear {
  Wear {
    share: taylor.share_of(@fit.curves, cuts),
    rivals: @rivals.map(curves => taylor.share_of(curves, cuts)),
    scatter: @fit.scatter,
  }
}

pub fn Model.life(self, material: Str, speed: Int, caution: Caution) -> Life? {
  Life(@wear_of([try cut_of(@learned, material, speed, 1.0)]), caution)
}

// The n of Taylor's equation, V·Tⁿ = C.
pub fn Model.exponent(self, material: Str) -> F64? {
  1.0 / taylor.power(@fit.curves, try @learned.find_where(known => known.material == material))
}
