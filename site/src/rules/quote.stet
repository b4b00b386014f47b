// What a part costs when edges are changed only between whole parts, as they are in an order.
import ./advice { Adviser }
import ./logbook { Job, Setup }
import ./model { Model }

// A float can't count much further, and an edge that finishes this many costs a part next to nothing.
pub const most_per_edge = 1_000_000_000_000_000

// A fresh edge finishes `per_edge` of the part, and each costs `cost`.
pub data Quote { part: Job, per_edge: Size, cost: F64 } where per_edge >= 1

// Returns none unless a fresh edge would get the go-ahead for the part.
pub fn Quote.of(model: Model, setup: Setup, part: Job) -> Quote? {
  spec fresh = Adviser(model, [], setup.caution)
  claim (result is not none) == (fresh.verdict(part) == :run)
  claim if result is some(quote) {
    quote.part == part
      and fresh.would_last(part, quote.per_edge)
      and (quote.per_edge == most_per_edge or not fresh.would_last(part, quote.per_edge + 1))
      and identical(quote.cost, cost_of(setup, part, quote.per_edge))
  }

  if Adviser(model, [], setup.caution).verdict(part) != :run { return none }
  quote_by_curve(model, setup, part)
}

// The same, without asking whether the log vouches for the material and the speed.
fn quote_by_curve(model: Model, setup: Setup, part: Job) -> Quote? {
  per_edge = Adviser(model, [], setup.caution).parts_left(part, most_per_edge)
  if per_edge == 0 { return none }
  Quote { part, per_edge, cost: cost_of(setup, part, per_edge) }
}

// Its machine time, and its share of an edge's price and changing time. The sums are of whole
// hundredths, and there's only one division, so that equal costs come out equal.
fn cost_of(setup: Setup, part: Job, per_edge: Int) -> F64 {
  minutes = F64(part.minutes.units) * F64(per_edge) + F64(setup.change_minutes.units)
  (minutes * F64(setup.hourly_rate.units) + 6_000.0 * F64(setup.edge_price.units))
    / (600_000.0 * F64(per_edge))
}
