import ./logbook { Caution, Edge, Hundredths }
import ./samples { broke_after, edge, job, job_shop, model_of, steel_parts, three_speed_log }

fn offer_for(part: Job) -> Text? {
  best = try cheapest_quote(model_of(three_speed_log()), job_shop(), part, part.speed)
  "{best.part.minutes} min at {best.part.speed}, {best.per_edge} an edge, {best.cost.to_fixed(2)}"
}

test "a part costs its machine time, and a share of an edge by the whole parts that one finishes" {
  learned = model_of(three_speed_log())
  expect Quote.of(learned, job_shop(), job("4140", 200, 10.0))?.cost == 10.0 * 1.25 + 7.0 / 2.0
  at_charts = Quote.at_speed(learned, job_shop(), job("4140", 200, 10.0), 228)
  expect at_charts?.per_edge == 1 and at_charts?.cost == 17.975
  expect Quote.at_speed(learned, job_shop(), job("4140", 200, 10.0), 175)?.cost.to_fixed(2)
    == "16.04"
}

test "the cheapest speed goes by whole parts, and is offered where the part's own won't do" {
  expect offer_for(job("4140", 200, 10.0)) == "8.97 min at 223, 2 an edge, 14.71"
  expect offer_for(job("4140", 200, 30.0)) == "30.93 min at 194, 1 an edge, 45.66"
  expect offer_for(job("4140", 150, 12.0)) == "7.80 min at 231, 2 an edge, 13.25"
  expect offer_for(job("4140", 200, 60.0)) is none and offer_for(job("Brass", 200, 1.0)) is none
}

test "ties go to the order's own speed, and then to the slower, and breaks don't widen the range" {
  setup = Setup { ..job_shop(), edge_price: 0, change_minutes: 0 }
  mishaps: List<Edge> = [edge(:collision, [job("4140", 400, 1.0)]), broke_after(0.1, speed: 400)]
  learned = model_of(three_speed_log() + mishaps[..each(0, 2)])
  for (own, cheapest) in [(200, 269), (269, 269), (270, 270), (400, 269)] {
    expect cheapest_quote(learned, setup, steel_parts(1), own)?.part.speed == cheapest
  }
}

test "an order's own speed wins a tie with a round one, and loses to one that's cheaper" {
  setup = Setup { ..job_shop(), edge_price: 0, change_minutes: 0, speed_step: 10 }
  learned = model_of(three_speed_log())
  for (own, cheapest) in [(268, 270), (269, 269), (271, 270)] {
    expect cheapest_quote(learned, setup, steel_parts(1), own)?.part.speed == cheapest
  }
}

test "costs that are equal on paper are equal, however they're made up" (hundredths: u16) {
  // At $1.25 a minute, 2.8 minutes cost as much as half a $7 edge.
  minutes = 0.01 + F64(hundredths) / 100.0
  expect cost_of(job_shop(), job("4140", 200, minutes), 1)
    == cost_of(job_shop(), job("4140", 200, minutes + 2.8), 2)
}

// A cost as an exact fraction of a cent, with the edge's parts counted one by one.
fn slow_cost(learned: Model, setup: Setup, part: Job) -> (Int, Int)? {
  fresh = Adviser(learned, [], setup.caution)
  if fresh.verdict(part) != :run { return none }
  var count = 1
  while fresh.outlook([Job { ..part, parts: count + 1 }]).fits() { count += 1 }
  machine = part.minutes.units * setup.hourly_rate.units
  an_edge = 6_000 * setup.edge_price.units + setup.change_minutes.units * setup.hourly_rate.units
  (machine * count + an_edge, 6_000 * count)
}

test "the cheapest speed is the one that trying each in turn finds" (
  lives: (u8, u8),
  tenths: u8,
  own: u8,
  prices: (u8, u8, u8),
  caution: Caution,
  step: u8,
) {
  learned = model_of([
    edge(:worn, [job("Steel", 40, 20.0 + F64(lives.0) / 8.0)]),
    edge(:worn, [job("Steel", 60, 4.0 + F64(lives.1) / 16.0)]),
  ])
  speed_step = each(1, 2 + Int(step % 34))
  setup = Setup {
    ..job_shop(),
    caution,
    speed_step,
    edge_price: Hundredths.units(5 * Int(prices.0)),
    hourly_rate: Hundredths.units(50 * Int(prices.1)),
    change_minutes: Hundredths.units(prices.2),
  }

  (part, own_speed) = (job("Steel", 50, 0.5 + F64(tenths) / 10.0), 35 + Int(own % 30))

  var best: (Int, Int, Int)? = none
  for speed in [own_speed] + List.filled_by(70 / speed_step, i => (i + 1) * speed_step) {
    converted = part.at_speed(speed) else panic("it's short")
    (cents, over) = slow_cost(learned, setup, converted) else continue
    if best is some((_, least, under)) and least * over <= cents * under { continue }
    best = (speed, cents, over)
  }

  found = cheapest_quote(learned, setup, part, own_speed)
  expect found.map(quote => Int(quote.part.speed)) == best?.0
  if found is some(quote) and best is some((_, cents, over)) {
    expect quote.cost.is_near(F64(cents) / F64(100 * over), 1e-9)
  }
}
