// Whether the edge in the machine should finish the next part.
//
// The test is on the edge's whole history, and not on the risk of one more part. That risk is
// always small if the parts are, so going by it would run every edge until it failed.
import ./evidence { tried_speeds, was_tried }
import ./logbook { Caution, Job, Speed, SpeedStep }
import ./model { Model }
import ./wear { Wear }

pub const most_parts_counted = 999

pub type Verdict =
  | run
  | change_first
  | too_long          // Even a fresh edge would pass its limit.
  | untried_speed     // It would finish, but only by a curve that's carried past the logged speeds.
  | unknown_material  // No edge has worn out on the part's material.
  | unknown_history   // The same is true of something that this edge has already cut.

// The figures are shares of a typical life. `used` leaves out unknown materials, and `wear` is
// all the edge's work, with the part included.
pub data Outlook { used: F64, needed: F64, wear: Wear, caution: Caution }

pub fn Outlook.total(self) -> F64 { @used + @needed }

pub fn Outlook.limit(self) -> F64 { @wear.limit(@caution) }

pub fn Outlook.fits(self) -> Bool { @wear.is_tolerable(@caution) }

// How many edges, as a fraction, would be worn out by the end of the part.
pub fn Outlook.chance_worn(self) -> F64 { @wear.chance_worn() }

// The edge in the machine, as the model sees it.
pub type Adviser {
  pub readonly model: read Model,
  pub readonly jobs: [Job],
  pub readonly caution: Caution,
  used: Wear,
}
  // `used` is only kept to save working it out for each part.
  claim identical(@used, @model.wear(@jobs))

pub fn Adviser.new(model: Model, jobs: [Job], caution: Caution) -> Adviser {
  claim identical(result.model, model) and result.jobs == jobs and result.caution == caution

  Adviser { model, jobs, caution, used: model.wear(jobs) }
}

// With no jobs to come, this is how the edge stands now.
pub fn Adviser.outlook(self, coming: [Job]) -> Outlook {
  // The outlook covers all that the edge has cut, and goes by the tool's own setting.
  claim identical(result.wear, @model.wear(@jobs).plus(@model.wear(coming)))
  claim result.caution == @caution

  @outlook_after(@model.wear(coming))
}

fn Adviser.outlook_after(self, needed: Wear) -> Outlook {
  Outlook { used: @used.share, needed: needed.share, wear: @used.plus(needed), caution: @caution }
}

pub fn Adviser.knows_history(self) -> Bool { @jobs.all(job => @model.knows(job.material)) }

fn Adviser.has_tried(self, part: Job) -> Bool {
  claim result == is_between_tried(@model, part.material, part.speed)

  tried_speeds(@model.trials, part.material) is some(range) and range.has(part.speed)
}

// Whether a speed lies between two that the trials ran in this material.
pub spec fn is_between_tried(model: Model, material: Str, speed: Int) -> Bool {
  (any slower: Int {
    slower <= speed and was_tried(model.trials, material, slower)
  })
    and (any faster: Int {
      faster >= speed and was_tried(model.trials, material, faster)
    })
}

pub fn Adviser.verdict(self, part: Job) -> Verdict {
  spec is_known = @model.knows(part.material) and every job in @jobs { @model.knows(job.material) }
  claim (result == :run) == (is_known and @has_tried(part) and @outlook([part]).fits())

  // Nobody is told to change an edge that would finish, or to fit a fresh one that wouldn't.
  spec would_fit_fresh = Adviser(@model, [], @caution).outlook([part]).fits()
  claim (result == :change_first) == (not @outlook([part]).fits() and would_fit_fresh)
  claim (result == :too_long) == (not @outlook([part]).fits() and not would_fit_fresh)

  if not @outlook([part]).fits() {
    fresh = Adviser(@model, [], @caution)
    return if fresh.outlook([part]).fits() { :change_first } else { :too_long }
  }

  if not @model.knows(part.material) { return :unknown_material }
  if not @knows_history() { return :unknown_history }
  if @has_tried(part) { :run } else { :untried_speed }
}

// Whether the edge would still be within its limit after this many more of a part.
pub spec fn Adviser.would_last(self, part: Job, count: Int) -> Bool {
  @model.wear(@jobs).plus(@model.wear([part]), F64(count)).is_tolerable(@caution)
}

// How many of these parts the edge can finish before its limit, up to `most`.
pub fn Adviser.parts_left(self, part: Job, most: Size = most_parts_counted) -> Size {
  require most >= 1
  claim result <= most and (result > 0) == @outlook([part]).fits()
  claim result == 0 or @would_last(part, result)
  claim result == most or not @would_last(part, result + 1)

  one = @model.wear([part])
  first = @outlook_after(one)
  if not first.fits() { return 0 }

  // More work only raises the chance, so the search can close in from both sides. It steps out from
  // a guess by the limit, which is seldom more than a part off.
  var enough: Int = 1, too_many: Int = most + 1, step: Int = 1
  var guess = ((first.limit() - first.used) / first.needed).to_int_clamped(2, too_many)
  while too_many - enough > 1 {
    // The answer is at least `enough`, and short of `too_many`.
    invariant 1 <= enough < too_many <= most + 1 and @would_last(part, enough)
    invariant too_many == most + 1 or not @would_last(part, too_many)

    count = if enough < guess < too_many { guess } else { (enough + too_many) / 2 }
    if @used.plus(one, F64(count)).is_tolerable(@caution) {
      (enough, guess) = (count, count + step)
    } else {
      (too_many, guess) = (count, count - step)
    }

    step = min(2 * step, most)
  }

  enough
}

// Returns the part at the fastest round speed below its own that would get the go-ahead.
pub fn Adviser.slowed_to_finish(self, part: Job, step: SpeedStep) -> Job? {
  claim if result is some(slowed) {
    slowed.material == part.material
      and slowed.speed < part.speed
      and slowed.speed % step == 0
      and @verdict(slowed) == :run
      and is_between_tried(@model, part.material, slowed.speed)
  }

  // It's the same cut, and no faster round speed below the part's own would get the go-ahead.
  claim if result is some(slowed) { slowed == part.at_speed(slowed.speed) }
  claim every speed: Speed {
    if (result?.speed else 0) < speed < part.speed
        and speed % step == 0
        and part.at_speed(speed) is some(other)
        and @verdict(other) returns verdict {
      verdict != :run
    }
  }

  if not @model.knows(part.material) or not @knows_history() { return none }
  range = try tried_speeds(@model.trials, part.material)
  for speed in reverse range.slowest..min(range.fastest + 1, part.speed) {
    invariant every faster in speed..min(range.fastest + 1, part.speed) {
      faster % step != 0
        or (part.at_speed(Speed(faster)) is some(other) and not @outlook([other]).fits())
    }

    if speed % step != 0 { continue }
    slowed = try part.at_speed(Speed(speed))
    if @outlook([slowed]).fits() { return slowed }
  }

  none
}
