import ./logbook { Edge }
import ./samples { edge, job, model_of }

// Steel lasts 20 minutes at 200, and falls with the fourth power of speed.
fn steel_at(speeds: [Int]) -> List<Edge> {
  speeds.map(speed => edge(:worn, [job("Steel", speed, 20.0 * (200.0 / F64(speed)).powi(4))]))
}

fn cheapest(edges: [Edge], setup: Setup = Setup { name: "Rougher" }) -> Speed? {
  cheapest_speed(model_of(edges), setup, job("Steel", 200, 2.0))
}

test "a part costs its machine time and its share of an edge" {
  learned = model_of(steel_at([160, 200, 250]))
  setup = Setup { name: "Rougher", hourly_rate: 90, edge_price: 5, change_minutes: 4 }
  usable = learned.life("Steel", 250, :general)?.usable() else 0.0
  cost = cost_at(learned, setup, job("Steel", 200, 2.5, parts: 7), 250) else panic("it's known")
  expect cost.machine.is_near(2.0 * 1.5, 1e-9)
  expect cost.edges.is_near((5.0 + 6.0) * 2.0 / usable, 1e-9)
}

test "with plenty of edges, it agrees with the textbook's economic life" {
  // That's (1/n - 1)·(change time + price / rate) = 3·(2 + 4) = 18 minutes, which is had at 205.
  // Edges this alike are changed at about 96% of their life, which makes it 203.
  many = List.filled(40, steel_at([150, 200, 260])).flat_map(edges => edges)
  expect cheapest(many) == 203
}

test "it stops at the ends of the logged range" {
  expect cheapest(steel_at([100, 120])) == 120
  expect cheapest(steel_at([280, 320])) == 280
  expect cheapest(steel_at([90])) == 90
}

test "a round speed is within the logged range too, so there may be none" {
  tens = Setup { name: "Rougher", speed_step: 10 }
  expect cheapest(steel_at([100, 129]), tens) == 120
  expect cheapest(steel_at([281, 320]), tens) == 290
  expect cheapest(steel_at([90]), tens) == 90
  expect cheapest(steel_at([191, 199]), tens) is none and cheapest(steel_at([97]), tens) is none
}

test "ties go to the slower round speed" {
  free = Setup { name: "Free", edge_price: 0, hourly_rate: 0, speed_step: 25 }
  expect cheapest(steel_at([160, 250]), free) == 175
}

test "neither a collision nor another material widens the range" {
  others = [edge(:collision, [job("Steel", 200, 3.0)]), edge(:worn, [job("Iron", 200, 30.0)])]
  expect cheapest(steel_at([100, 120]) + others) == 120
}

test "dearer edges call for a slower speed" {
  edges = steel_at([100, 200, 300])
  expect (cheapest(edges, Setup { name: "Dear", edge_price: 30 }) else 999)
    < (cheapest(edges) else 0)
}

test "there's no advice until an edge has worn out" {
  expect cheapest([]) is none
  expect cheapest([edge(:still_good, [job("Steel", 200, 3.0)])]) is none
}
