// What's been learned about one tool: how long it lasts in each material, and how sure that is.
import ./breaks { counted_by, judge_among, was_matched }
import ./estimate { Learned, cut_of, cuts_of, estimate, has_curve }
import ./evidence { Trial }
import ./fitting { Fit }
import ./life { Life }
import ./logbook { Caution, Edge, Grade, Job, Name }
import ./record { Record }
import ./rivals { rivals_of }
import ./taylor { Cut }
import ./wear { Wear }

// `trials` are those that it learned from, which leaves out the early breaks.
pub type Model {
  pub readonly trials: List<Trial>,
  pub readonly early_breaks: List<Trial>,
  pub readonly record: Record,
  learned: List<Learned>,
  fit: Fit,
  rivals: List<List<F64>>,
}

pub fn learn(trials: [Trial], grade: Grade) -> Model {
  // Every trial is either learned from or owned up to, and only a break is ever left out.
  claim is_permutation(result.trials + result.early_breaks, trials)
  claim every trial in result.early_breaks { trial.is_break }
  claim identical(result.trials, counted_by(judge_among(trials, grade), trials))
  claim every known in result.learned {
    any trial in result.trials { trial.lesson == :whole_life and trial.cuts(known.material) }
  }

  claim every trial in result.trials {
    trial.lesson == :at_least or every job in trial.jobs { has_curve(result.learned, job.material) }
  }

  // No break is early that got further in its last material than every sound edge did.
  claim every trial in result.early_breaks {
    was_matched(trial, trials, judge_among(trials, grade))
  }

  // The curves, their rivals and the most that's been cut come from just those trials.
  spec meant = estimate(result.trials, grade)
  claim identical(result.learned, meant.learned) and identical(result.fit, meant.reading.fit)
  claim identical(result.rivals, rivals_of(meant.reading))
  claim identical(result.record, Record.of(result.trials, meant, grade))

  judge = judge_among(trials, grade)
  counted = trials.filter(trial => not judge.finds_early(trial))
  prove identical(counted, counted_by(judge, trials))

  // Unless a break is counted, the judge has already fitted just these trials.
  prove counted.any(it => it.is_break) or identical(counted, trials.filter(it => not it.is_break))
  best = if counted.any(it => it.is_break) { estimate(counted, grade) } else { judge.estimate }
  prove identical(best, estimate(counted, grade))
  Model {
    trials: counted,
    early_breaks: trials.filter(trial => judge.finds_early(trial)),
    record: Record.of(counted, best, grade),
    learned: best.learned,
    fit: best.reading.fit,
    rivals: rivals_of(best.reading),
  }
}

// Wherever an early break comes in the log, the model differs only in owning up to it.
pub proof fn an_early_break_changes_nothing(
  before: [Trial],
  chipped: Trial,
  after: [Trial],
  grade: Grade,
) {
  require before.size + after.size < Size.max_items()
  require judge_among(before + after, grade).finds_early(chipped)

  claim if learn(before + [chipped] + after, grade) returns whole
      and learn(before + after, grade) returns plain {
    identical(whole, Model { ..plain, early_breaks: whole.early_breaks })
  }

  // The judge is the same with it as without, and so leaves out the same other trials.
  spec judge = judge_among(before + after, grade)
  spec counted = counted_by(judge, before + after)
  prove identical(judge_among(before + [chipped] + after, grade), judge)
  prove identical(counted_by(judge, before + [chipped] + after), counted)
  prove if learn(before + after, grade) returns plain { identical(plain.trials, counted) }
  prove if learn(before + [chipped] + after, grade) returns whole {
    identical(whole.trials, counted)
  }
}

pub fn Model.materials(self) -> List<Name> { @learned.map(known => known.material) }

pub fn Model.knows(self, material: Str) -> Bool {
  claim result == has_curve(@learned, material)

  @learned.any(known => known.material == material)
}

// An edge is judged by its jobs alone, so they're enough to find it by.
pub fn Model.broke_early(self, edge: Edge) -> Bool {
  edge.outcome == :broke and @early_breaks.any(trial => trial.jobs == edge.jobs)
}

pub fn Model.counts(self, edge: Edge) -> Bool {
  edge.outcome != :collision and not @broke_early(edge)
}

// Adds up the jobs' shares of a typical edge's life, apart from those in unknown materials.
pub fn Model.share_of(self, jobs: [Job]) -> F64 {
  taylor.share_of(@fit.curves, cuts_of(@learned, jobs))
}

pub fn Model.share(self, job: Job) -> F64? {
  if @knows(job.material) { @share_of([job]) } else { none }
}

// The same sum, with all that's in doubt about it.
pub fn Model.wear(self, jobs: [Job]) -> Wear { @wear_of(cuts_of(@learned, jobs)) }

fn Model.wear_of(self, cuts: [Cut]) -> Wear {
  Wear {
    share: taylor.share_of(@fit.curves, cuts),
    rivals: @rivals.map(curves => taylor.share_of(curves, cuts)),
    scatter: @fit.scatter,
  }
}

pub fn Model.life(self, material: Str, speed: Int, caution: Caution) -> Life? {
  Life(@wear_of([try cut_of(@learned, material, speed, 1.0)]), caution)
}

// The n of Taylor's equation, V·Tⁿ = C.
pub fn Model.exponent(self, material: Str) -> F64? {
  1.0 / taylor.power(@fit.curves, try @learned.find_where(known => known.material == material))
}
