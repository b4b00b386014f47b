// What a part costs at each speed. Going faster saves machine time and spends edges.
import ./advice { is_between_tried }
import ./evidence { tried_speeds }
import ./logbook { Job, Setup, Speed, as_float }
import ./model { Model }

// `edges` covers both their price and the machine's time while they're changed.
pub data Cost { machine: F64, edges: F64 }

pub fn Cost.total(self) -> F64 { @machine + @edges }

// The cost of one such part at another speed, with the same feed and depth. Each edge is costed
// up to the point where the page would say to change it.
pub fn cost_at(model: Model, setup: Setup, part: Job, speed: Int) -> Cost? {
  life = try model.life(part.material, speed, setup.caution)
  minutes = as_float(part.minutes) * F64(part.speed) / F64(speed)
  per_minute = as_float(setup.hourly_rate) / 60.0
  per_edge = as_float(setup.edge_price) + as_float(setup.change_minutes) * per_minute
  Cost { machine: minutes * per_minute, edges: per_edge * minutes / life.usable() }
}

fn total_at(model: Model, setup: Setup, part: Job, speed: Int) -> F64 {
  cost_at(model, setup, part, speed)?.total() else F64.infinity()
}

// Returns the logged range's cheapest round speed, or the slowest of those that tie. It's none if
// the material has no curve yet, or if no round speed lies in the range.
pub fn cheapest_speed(model: Model, setup: Setup, part: Job) -> Speed? {
  claim if result is some(best) {
    model.knows(part.material)
      and best % setup.speed_step == 0
      and is_between_tried(model, part.material, best)
  }

  claim if model.knows(part.material) and tried_speeds(model.trials, part.material) is some(range) {
    every speed in range.slowest..=range.fastest {
      speed % setup.speed_step != 0
        or (result is some(best) and not beats(model, setup, part, speed, best))
    }
  }

  if not model.knows(part.material) { return none }
  range = try tried_speeds(model.trials, part.material)
  var best: Speed? = none
  var least = F64.infinity()
  for speed in range.slowest..=range.fastest {
    invariant if best is some(found) {
      range.slowest <= found < speed
        and found % setup.speed_step == 0
        and identical(least, total_at(model, setup, part, found))
    }

    invariant every slower in range.slowest..speed {
      slower % setup.speed_step != 0
        or (best is some(found) and not beats(model, setup, part, slower, found))
    }

    if speed % setup.speed_step != 0 { continue }
    total = total_at(model, setup, part, speed)
    if best is none or total < least { (best, least) = (Speed(speed), total) }
  }

  best
}

spec fn beats(model: Model, setup: Setup, part: Job, speed: Int, other: Int) -> Bool {
  (cost, other_cost) = (total_at(model, setup, part, speed), total_at(model, setup, part, other))
  cost < other_cost or (cost == other_cost and speed < other)
}
