// What a part costs when edges are changed only between whole parts, as they are in an order.
import ./advice { Adviser, is_between_tried }
import ./evidence { tried_speeds }
import ./logbook { Job, Setup, Speed }
import ./model { Model }

// A float can't count much further, and an edge that finishes this many costs a part next to
// nothing.
pub const most_per_edge = 1_000_000_000_000_000

// A fresh edge finishes `per_edge` of the part, and each costs `cost`.
pub data Quote { part: Job, per_edge: Size, cost: F64 } where per_edge >= 1

// Returns none unless a fresh edge would get the go-ahead for the part.
pub fn Quote.of(model: Model, setup: Setup, part: Job) -> Quote? {
  spec fresh = Adviser(model, [], setup.caution)
  claim (result is not none) == (fresh.verdict(part) == :run)
  claim if result is some(quote) {
    quote.part == part
      and fresh.would_last(part, quote.per_edge)
      and (quote.per_edge == most_per_edge or not fresh.would_last(part, quote.per_edge + 1))
      and identical(quote.cost, cost_of(setup, part, quote.per_edge))
  }

  if Adviser(model, [], setup.caution).verdict(part) != :run { return none }
  quote_by_curve(model, setup, part)
}

// The same, without asking whether the log vouches for the material and the speed.
fn quote_by_curve(model: Model, setup: Setup, part: Job) -> Quote? {
  claim (result is not none) == Adviser(model, [], setup.caution).outlook([part]).fits()
  claim if result is some(quote) { quote.part == part }

  per_edge = Adviser(model, [], setup.caution).parts_left(part, most_per_edge)
  if per_edge == 0 { return none }
  Quote { part, per_edge, cost: cost_of(setup, part, per_edge) }
}

// Its machine time, and its share of an edge's price and changing time. The sums are of whole
// hundredths, and there's only one division, so that equal costs come out equal.
fn cost_of(setup: Setup, part: Job, per_edge: Int) -> F64 {
  minutes = F64(part.minutes.units) * F64(per_edge) + F64(setup.change_minutes.units)
  (minutes * F64(setup.hourly_rate.units) + 6_000.0 * F64(setup.edge_price.units))
    / (600_000.0 * F64(per_edge))
}

// The quote for the same cut at another speed.
pub fn Quote.at_speed(model: Model, setup: Setup, part: Job, speed: Speed) -> Quote? {
  Quote.of(model, setup, try part.at_speed(speed))
}

// Returns the quote at the cheapest speed that has one, of the `own` speed and the round ones. Ties
// go to the own speed, and then to the slower.
pub fn cheapest_quote(model: Model, setup: Setup, part: Job, own: Speed) -> Quote? {
  claim if result is some(best) { is_between_tried(model, part.material, best.part.speed) }
  claim if result is some(best) { is_open(best.part.speed, setup, own) }
  claim if result is some(best)
      and Quote.at_speed(model, setup, part, best.part.speed) returns quote {
    identical(result, quote)
  }

  claim every speed: Speed {
    if is_open(speed, setup, own)
        and Quote.at_speed(model, setup, part, speed) returns some(other) {
      result is some(best) and not beats(other, best, own)
    }
  }

  if not model.knows(part.material) { return none }
  range = try tried_speeds(model.trials, part.material)
  var best: Quote? = none
  for speed in range.slowest..=range.fastest {
    invariant if best is some(found) {
      range.has(found.part.speed)
        and found.part.speed < speed
        and is_open(found.part.speed, setup, own)
        and part.at_speed(found.part.speed) == found.part
        and identical(best, quote_by_curve(model, setup, found.part))
    }

    invariant every slower in range.slowest..speed {
      if is_open(slower, setup, own)
          and part.at_speed(Speed(slower)) is some(job)
          and quote_by_curve(model, setup, job) returns some(other) {
        best is some(found) and not beats(other, found, own)
      }
    }

    if speed != own and speed % setup.speed_step != 0 { continue }
    converted = part.at_speed(Speed(speed)) else continue
    quote = quote_by_curve(model, setup, converted) else continue
    if best is some(found)
        and not (quote.cost < found.cost or (speed == own and quote.cost == found.cost)) {
      continue
    }

    best = quote
  }

  best
}

// An order may stay at its own speed, or move to a round one.
spec fn is_open(speed: Int, setup: Setup, own: Speed) -> Bool {
  speed == own or speed % setup.speed_step == 0
}

spec fn beats(quote: Quote, other: Quote, own: Speed) -> Bool {
  (speed, other_speed) = (quote.part.speed, other.part.speed)
  quote.cost < other.cost
    or (quote.cost == other.cost and other_speed != own and (speed == own or speed < other_speed))
}
