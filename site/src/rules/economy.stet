// What a part costs at each speed. Going faster saves machine time and spends edges.
import ./advice { is_between_tried }
import ./evidence { SpeedRange, tried_speeds, was_tried }
import ./logbook { Job, Setup, Speed, as_float }
import ./model { Model }

// `edges` covers both their price and the machine's time while they're changed.
pub data Cost { machine: F64, edges: F64 }

pub fn Cost.total(self) -> F64 { @machine + @edges }

// The cost of one such part at another speed, with the same feed and depth. Each edge is costed
// up to the point where the page would say to change it.
pub fn cost_at(model: Model, setup: Setup, part: Job, speed: Int) -> Cost? {
  life = try model.life(part.material, speed, setup.caution)
  minutes = as_float(part.minutes) * F64(part.speed) / F64(speed)
  per_minute = as_float(setup.hourly_rate) / 60.0
  per_edge = as_float(setup.edge_price) + as_float(setup.change_minutes) * per_minute
  Cost { machine: minutes * per_minute, edges: per_edge * minutes / life.usable() }
}

fn total_at(model: Model, setup: Setup, part: Job, speed: Int) -> F64 {
  cost_at(model, setup, part, speed)?.total() else F64.infinity()
}

// Returns the logged range's cheapest whole speed, or none if the material has no curve yet.
pub fn cheapest_speed(model: Model, setup: Setup, part: Job) -> Speed? {
  claim (result is none)
    == (not model.knows(part.material) or tried_speeds(model.trials, part.material) is none)
  claim if result is some(best) { is_between_tried(model, part.material, best) }
  claim if result is some(best) and tried_speeds(model.trials, part.material) is some(range) {
    every speed in range.slowest..=range.fastest {
      not (total_at(model, setup, part, speed) < total_at(model, setup, part, best))
    }
  }

  if not model.knows(part.material) { return none }
  range = try tried_speeds(model.trials, part.material)
  var best = range.slowest
  var least = total_at(model, setup, part, best)
  for speed in range.slowest..=range.fastest {
    invariant identical(least, total_at(model, setup, part, best)) and range.has(best)
    invariant every slower in range.slowest..speed {
      not (total_at(model, setup, part, slower) < least)
    }

    total = total_at(model, setup, part, speed)
    if total < least { (best, least) = (Speed(speed), total) }
  }

  best
}
