// Where finished edges go on a material's chart of life against speed.
import ./evidence { Lesson, Trial }
import ./logbook { Speed }
import ./model { Model }

// `minutes` is how long the edge would have cut if all its wear had come from this material at this
// speed, and `weight` is how much of its wear really did, from 0 to 1.
pub data Sighting { speed: Speed, minutes: F64, weight: F64, lesson: Lesson }

pub fn sightings(model: Model, material: Str) -> List<Sighting> {
  if not model.knows(material) { return [] }
  model.trials.flat_map(trial => sightings_in(model, trial, material))
}

fn sightings_in(model: Model, trial: Trial, material: Str) -> List<Sighting> {
  jobs = trial.jobs.filter(job => job.material == material)
  whole = model.share_of(trial.jobs)
  var found = List<Sighting>()
  for speed in Set.of(jobs.map(job => job.speed)) {
    at_speed = jobs.filter(job => job.speed == speed)
    weight = model.share_of(at_speed) / whole
    minutes = at_speed.sum(job => job.total_minutes()) / weight
    found.push(Sighting { speed, minutes, weight, lesson: trial.lesson })
  }

  found
}
