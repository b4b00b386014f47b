// Which warnings go with a piece of advice. None of them changes a verdict, a figure or a plan.
import ./advice { Adviser }
import ./logbook { Caution, Job, Name }
import ./model { Model }
import ./record { is_more }
import ./shortfall { Shortfall, time_on }
import ./study { Study }

// Past this spread, an edge's life isn't known to within about a factor of two.
const thin_spread = 0.5

// The advice goes further in a material than any edge has, which is `most` minutes at its speed.
// `parts` are those that the edge is good for, if it takes more than the next to pass the record.
pub data RecordLine { most: F64, parts: Int? = none }

// Of `all` the finished edges that cut a material and didn't collide, how many broke early.
pub data BreakCount { early: Int, all: Int }

pub data Warnings {
  material: Name,
  record: RecordLine? = none,
  shortfall: Shortfall? = none,
  // The log says little about this work.
  is_thin: Bool = false,
  breaks: BreakCount? = none,
}

// What's said of a material whatever the advice is, and even if there's none.
pub fn Warnings.for_material(model: Model, material: Name) -> Warnings {
  early = model.early_breaks.count(trial => trial.cuts(material))
  all = early + model.trials.count(trial => trial.cuts(material))
  Warnings { material, breaks: if early > 0 { some(BreakCount { early, all }) } else { none } }
}

pub fn Warnings.for_verdict(adviser: Adviser, part: Job) -> Warnings {
  claim result.record is none or adviser.verdict(part) == :run
  claim result.shortfall is none or adviser.verdict(part) == :run

  model = adviser.model
  is_thin = model.knows(part.material) and adviser.outlook([part]).wear.spread() > thin_spread
  if adviser.verdict(part) != :run {
    return Warnings { ..Warnings.for_material(model, part.material), is_thin }
  }

  next = Warnings.for_work(model, adviser.caution, part, [work_of(adviser.jobs, part, 1)])
  Warnings { ..next, record: next.record else line_for_parts_left(adviser, part), is_thin }
}

fn line_for_parts_left(adviser: Adviser, part: Job) -> RecordLine? {
  parts = adviser.parts_left(part)
  line = try line_for(adviser.model, part, [work_of(adviser.jobs, part, parts)])
  RecordLine { ..line, parts }
}

// For a go-ahead that has some edges cut a part. `edges` has all that each of them will have cut,
// and the shortfall goes by the one with the most of the part's work.
pub fn Warnings.for_work(
  model: Model,
  caution: Caution,
  part: Job,
  edges: [List<Job>],
) -> Warnings {
  longest = edges.map(jobs => time_on(part, jobs)).max() else 0
  Warnings {
    ..Warnings.for_material(model, part.material),
    record: line_for(model, part, edges),
    shortfall: Shortfall.among(model.trials, part, longest, caution),
  }
}

// All that an edge will have cut, after its `jobs` and so many of a part. One that makes no part
// has no go-ahead to warn of, whatever it has done.
pub fn work_of(jobs: [Job], part: Job, count: Int) -> List<Job> {
  if count == 0 { [] } else { jobs + [Job { ..part, parts: count * part.parts }] }
}

fn line_for(model: Model, part: Job, edges: [List<Job>]) -> RecordLine? {
  if not edges.any(jobs => model.record.is_passed_by(jobs, part.material)) { return none }
  RecordLine { most: try model.record.minutes_at(part.material, part.speed) }
}

// For a fresh edge that cuts at this speed until it's time to change it.
pub fn Warnings.for_change_after(study: Study, speed: Int) -> Warnings {
  material = study.part.material
  most = study.model.record.minutes_at(material, speed) else panic("a study has a curve")
  if not is_more(study.life(speed).usable(), most) { return Warnings { material } }
  Warnings { material, record: RecordLine { most } }
}
