// What the finished edges say about wear. The model learns from these trials and from nothing
// else, so this is where it's decided what each way of ending means.
import ./logbook { Edge, Job, Name, Outcome, Speed, materials_of }

pub type Lesson =
  | whole_life  // The jobs added up to the edge's whole life.
  | at_least    // Its life was at least as long as the jobs.

// `is_break` marks an edge that broke in the cut, which the model leaves out if it broke early.
pub data Trial { jobs: List<Job>, lesson: Lesson, is_break: Bool }

// A collision says nothing about wear, and leaves no edge to inspect, so it teaches nothing.
pub table lesson_of(outcome: Outcome) -> Lesson? {
  :worn or :broke => :whole_life
  :still_good     => :at_least
  :collision      => none
}

fn trial_of(edge: Edge) -> Trial? {
  Trial { jobs: edge.jobs, lesson: try lesson_of(edge.outcome), is_break: edge.outcome == :broke }
}

// What an edge that didn't collide has to be taken for. It's worded apart from `lesson_of`, so that
// a slip in that table can't change both.
pub spec fn as_meant(edge: Edge) -> Trial {
  Trial {
    jobs: edge.jobs,
    lesson: if edge.outcome == :still_good { :at_least } else { :whole_life },
    is_break: edge.outcome == :broke,
  }
}

pub fn trials_of(edges: [Edge]) -> List<Trial> {
  // Each edge that didn't collide is there once, in its place.
  claim result == edges.filter(edge => edge.outcome != :collision).map(as_meant)

  edges.filter_map(trial_of)
}

// Wherever a collision comes in the log, and whatever that edge cut, the evidence is the same.
pub proof fn a_collision_changes_nothing(before: [Edge], crashed: Edge, after: [Edge]) {
  require crashed.outcome == :collision, before.size + after.size < Size.max_items()
  claim trials_of(before + [crashed] + after) == trials_of(before + after)
}

pub fn Trial.cuts(self, material: Str) -> Bool {
  claim result == any job in @jobs { job.material == material }

  @jobs.any(job => job.material == material)
}

// A material has a life to learn only once an edge that cut it has reached the end of its own.
pub fn worn_materials(trials: [Trial]) -> List<Name> {
  claim every material in result {
    any trial in trials { trial.lesson == :whole_life and trial.cuts(material) }
  }

  claim every trial in trials {
    trial.lesson == :at_least or every job in trial.jobs { result.has(job.material) }
  }

  claim every i in 0..result.size { not result[..i].has(result[i]) }

  materials_of(trials.filter(trial => trial.lesson == :whole_life).flat_map(trial => trial.jobs))
}

pub data SpeedRange { slowest: Speed, fastest: Speed } where slowest <= fastest

pub fn SpeedRange.has(self, speed: Int) -> Bool { @slowest <= speed <= @fastest }

pub fn SpeedRange.is_one_speed(self) -> Bool { @slowest == @fastest }

pub spec fn was_tried(trials: [Trial], material: Str, speed: Int) -> Bool {
  any trial in trials {
    any job in trial.jobs { job.material == material and job.speed == speed }
  }
}

// Returns the slowest and the fastest that the trials cut a material, or none if they never did.
pub fn tried_speeds(trials: [Trial], material: Str) -> SpeedRange? {
  claim if result is some(range) {
    was_tried(trials, material, range.slowest) and was_tried(trials, material, range.fastest)
  }

  claim every trial in trials {
    every job in trial.jobs {
      job.material != material or (result is some(range) and range.has(job.speed))
    }
  }

  jobs = trials.flat_map(trial => trial.jobs).filter(job => job.material == material)
  speeds = jobs.map(job => job.speed)
  SpeedRange { slowest: try speeds.min(), fastest: try speeds.max() }
}

// The longest that any one edge cut a material at one speed, and was still good.
pub data Survival { speed: Speed, minutes: F64 }

pub fn longest_survived(trials: [Trial], material: Str) -> Survival? {
  var longest: Survival? = none
  for trial in trials.filter(trial => trial.lesson == :at_least) {
    var totals = Map<Speed, F64>()
    for job in trial.jobs.filter(job => job.material == material) {
      totals.get_or_insert(job.speed, 0.0) += job.total_minutes()
    }

    for speed, minutes in totals {
      if minutes > (longest?.minutes else 0.0) { longest = Survival { speed, minutes } }
    }
  }

  longest
}
