// A made-up shop, so that the first visit has something to show.
import time
import ./logbook { Edge, Job, Jobs, Minutes, Name, Order, Outcome, Parts, Setup, Speed, Tool }

const steel = "4140 steel"
const stainless = "304 stainless"
const iron = "Gray iron"
const mild = "1018 steel"
const tool_steel = "A2 tool steel"

pub fn tools() -> List<Tool> { [rougher(), end_mill()] }

fn rougher() -> Tool {
  setup = Setup { name: "CNMG 432 rougher", edge_price: 4.50, hourly_rate: 75 }
  edges = [
    edge(4, :worn, [job(steel, 200, 2.0, 17)]),
    edge(10, :worn, [job(steel, 240, 1.6, 8), job(stainless, 150, 1.3, 9)]),
    edge(16, :worn, [job(stainless, 170, 1.1, 13)]),
    edge(18, :still_good, [job(steel, 180, 2.2, 8), job(iron, 240, 2.4, 5)], "Before a night run"),
    edge(24, :worn, [job(steel, 280, 1.4, 8)]),
    edge(27, :collision, [job(steel, 320, 1.2, 1)], "Wrong offset, hit the jaws"),
    edge(33, :worn, [job(iron, 280, 2.0, 9), job(steel, 220, 1.8, 4)]),
    edge(39, :worn, [job(stainless, 130, 1.5, 24), job(steel, 260, 1.5, 3)]),
    edge(42, :worn, [job(steel, 170, 2.3, 23)]),
    edge(45, :broke, [job(stainless, 200, 1.0, 9)], "Notched, then chipped"),
    edge(51, :worn, [job(iron, 220, 2.6, 20)]),
    edge(56, :still_good, [job(steel, 250, 1.6, 6)]),
    edge(58, :worn, [job(steel, 300, 1.3, 5), job(iron, 260, 2.2, 3)]),
    edge(61, :worn, [job(steel, 230, 1.7, 3), job(stainless, 160, 1.2, 4), job(iron, 320, 1.8, 2)]),
  ]

  var made = tool(setup, edges, [job(stainless, 160, 1.2, 4), job(iron, 260, 2.2, 2)])
  batch = job(steel, 200, 2.0, 4)
  _ = made.change_order(none, Order(batch, 40))
  made.log(batch)
  made
}

fn end_mill() -> Tool {
  setup = Setup {
    name: "12 mm end mill",
    caution: :finishing,
    edge_price: 48,
    hourly_rate: 75,
    change_minutes: 5,
  }

  edges = [
    edge(47, :worn, [job(mild, 120, 4.7, 22)]),
    edge(54, :worn, [job(mild, 140, 4.0, 8), job(tool_steel, 70, 3.4, 8)]),
    edge(59, :worn, [job(tool_steel, 90, 2.7, 7)]),
    edge(62, :still_good, [job(mild, 130, 4.3, 9)], "Sent for regrinding"),
    edge(64, :worn, [job(mild, 160, 3.5, 11)]),
  ]

  tool(setup, edges, [job(tool_steel, 80, 3.0, 3), job(mild, 155, 3.6, 4)])
}

fn tool(setup: Setup, edges: [Edge], current: [Job]) -> Tool {
  var made = Tool(setup)
  made.is_example = true
  for finished in edges { made.add_edge(finished) }
  for logged in current { made.log(logged) }
  made
}

fn job(material: Name, speed: Speed, minutes: Minutes, parts: Parts) -> Job {
  Job { material, speed, minutes, parts }
}

fn edge(days_in: Int, outcome: Outcome, jobs: Jobs, note: Str = "") -> Edge {
  first_day = time.Date.of(2026, 10, 15) else panic("that's a date")
  Edge {
    jobs,
    outcome,
    note,
    day: first_day.plus_days(days_in) else panic("it's only weeks later"),
  }
}
