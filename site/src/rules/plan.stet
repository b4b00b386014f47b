// How to get through the rest of an order: when to change edges, and the time and the cost.
import ./advice { Adviser }
import ./logbook { Job, Order, Setup, as_float }
import ./model { Model }
import ./quote { Quote }
import ./warnings { Warnings, work_of }

// The edge in the machine makes `on_this_edge` parts, which is 0 if it has to be changed first.
pub type Plan {
  pub readonly order: Order,
  pub readonly quote: Quote,
  pub readonly on_this_edge: Size,
  pub readonly warnings: Warnings,
}
  claim @on_this_edge <= @order.left()

// `jobs` are those on the edge in the machine. Returns none if the order is done, or if a fresh
// edge wouldn't get the go-ahead for its part.
pub fn Plan.of(model: Model, setup: Setup, jobs: [Job], order: Order) -> Plan? {
  spec now = Adviser(model, jobs, setup.caution)
  claim (result is not none)
    == (not order.is_done() and Adviser(model, [], setup.caution).verdict(order.part()) == :run)
  claim if result is some(plan) {
    plan.order == order and identical(some(plan.quote), Quote.of(model, setup, order.part()))
  }

  // This edge isn't kept past its limit, and isn't changed while it could take another part.
  claim if result is some(plan) {
    (plan.on_this_edge > 0) == (now.verdict(order.part()) == :run)
  }

  claim if result is some(plan) and plan.on_this_edge > 0 {
    now.would_last(order.part(), plan.on_this_edge)
      and (plan.on_this_edge == order.left()
        or not now.would_last(order.part(), plan.on_this_edge + 1))
  }

  if order.is_done() { return none }
  part = order.part()
  quote = try Quote.of(model, setup, part)
  adviser = Adviser(model, jobs, setup.caution)
  on_this_edge = if adviser.verdict(part) == :run {
    adviser.parts_left(part, order.left())
  } else {
    0
  }

  // No fresh edge cuts more than the first of them.
  on_next_edge = min(quote.per_edge, order.left() - on_this_edge)
  edges = [work_of(jobs, part, on_this_edge), work_of([], part, on_next_edge)]
  warnings = Warnings.for_work(model, setup.caution, part, edges)
  Plan { order, quote, on_this_edge, warnings }
}

// The number, in the whole order, of the part that comes just before a change. The first is 0.
pub fn Plan.part_before_change(self, change: Int) -> Int {
  @order.made + @on_this_edge + change * @quote.per_edge
}

// There's one for each change.
pub fn Plan.fresh_edges(self) -> Size {
  // They're enough to finish the order, and none is fitted after its last part.
  claim @part_before_change(result) >= @order.total
  claim result == 0 or @part_before_change(result - 1) < @order.total

  (@order.left() - @on_this_edge).ceil_div(@quote.per_edge)
}

pub fn Plan.minutes(self, setup: Setup) -> F64 {
  F64(@order.left()) * as_float(@quote.part.minutes)
    + F64(@fresh_edges()) * as_float(setup.change_minutes)
}

pub fn Plan.cost(self) -> F64 { F64(@order.left()) * @quote.cost }
