// Short ways to write a log in a test.
import random
import time
import ./evidence
import ./logbook { Edge, Grade, Hundredths, Job, Order, Outcome, Setup, Tool }
import ./model { Model }

pub fn day() -> time.Date { time.Date.of(2026, 3, 9) else panic("that's a date") }

pub fn job(material: Str, speed: Int, minutes: F64, parts: Int = 1) -> Job {
  rounded = Hundredths.from_float(minutes, :half_even) else panic("too many minutes")
  Job { material, speed, minutes: rounded, parts }
}

pub fn edge(outcome: Outcome, jobs: [Job]) -> Edge { Edge { jobs, outcome, day: day() } }

pub fn model_of(edges: [Edge], grade: Grade = :carbide) -> Model {
  model.learn(evidence.trials_of(edges), grade)
}

pub fn tool_with(edges: [Edge], current: [Job] = []) -> Tool {
  var tool = Tool(Setup { name: "Rougher" })
  for finished in edges { tool.add_edge(finished) }
  for logged in current { tool.log(logged) }
  tool
}

// Steel lasts 20 minutes at 200, and falls with the fourth power of speed. Iron lasts 60 at 100.
pub fn known_tool(current: [Job] = []) -> Tool {
  lives = [
    job("Steel", 160, 48.83), job("Steel", 200, 20.0), job("Steel", 250, 8.19),
    job("Iron", 100, 60.0),
  ]
  tool_with(lives.map(only => edge(:worn, [only])), current: current)
}

pub fn with_setup(take tool: Tool, setup: Setup) -> Tool {
  var changed = tool
  _ = changed.change_setup(copy changed.setup, setup)
  changed
}

pub fn with_order(take tool: Tool, order: Order) -> Tool {
  var changed = tool
  _ = changed.change_order(copy changed.order, order)
  changed
}

pub fn steel_parts(count: Int) -> Job { job("4140", 200, 2.0, parts: count) }

pub fn stainless_parts(count: Int) -> Job { job("304", 150, 1.5, parts: count) }

// Edges that all did the same two jobs, so nothing says how their wear was split.
pub fn mixed_edges(count: Size) -> List<Edge> {
  List.filled(count, edge(:worn, [steel_parts(8), stainless_parts(8)]))
}

// Each of these cut 8 steel parts, and then wore out on stainless ones.
pub fn batch_six() -> List<Edge> {
  [5, 7, 8, 8, 9, 11].map(count => edge(:worn, [steel_parts(8), stainless_parts(count)]))
}

pub fn five_times(edges: [Edge]) -> List<Edge> { edges.flat_map(it => List.filled(5, it)) }

// By its one edge of steel alone, this log promises more stainless than the 16.5 minutes it has.
pub fn hopeful_log() -> List<Edge> { five_times(batch_six()) + [edge(:worn, [steel_parts(10)])] }

// The same work, with each part logged as a job of its own.
pub fn singly(jobs: [Job]) -> List<Job> {
  jobs.flat_map(it => List.filled(it.parts, Job { ..it, parts: 1 }))
}

pub fn part_by_part(whole: Edge) -> Edge { edge(whole.outcome, singly(whole.jobs)) }

// Generated names seldom repeat and generated numbers are mostly wild, so these stand in for a job.
pub data Sketch { is_steel: Bool, speed: u8, minutes: u8 }

pub fn Sketch.job(self) -> Job {
  job(if @is_steel { "Steel" } else { "Iron" }, 60 + Int(@speed), 0.1 + F64(@minutes) / 8.0)
}

pub fn edges_of(sketches: [(Outcome, Sketch, Sketch?)]) -> List<Edge> {
  sketches[..min(sketches.size, 10)].map(((outcome, first, second)) => {
    edge(outcome, [some(first), second].filter_map(it => it?.job()))
  })
}

// One material at one speed, where a typical life is 32 minutes and an edge is good for 13 parts.
pub fn plain_six() -> List<Edge> {
  [14, 15, 16, 16, 17, 18].map(count => edge(:worn, [steel_parts(count)]))
}

pub fn broke_after(minutes: F64, speed: Int = 200) -> Edge {
  edge(:broke, [job("4140", speed, minutes)])
}

pub fn titanium(minutes: F64, speed: Int = 60) -> Job { job("Titanium", speed, minutes) }

// Beside the plain six, one edge only touched titanium, so that material's curve is a guess.
pub fn touched_titanium_log() -> List<Edge> {
  plain_six() + [edge(:worn, [titanium(0.5), steel_parts(15)])]
}

// Up to three short cuts in titanium, and perhaps some steel before or between them.
pub fn random_touches(edit rng: random.Rng) -> List<Job> {
  var jobs = List<Job>()
  for _ in 0..1 + rng.below(3) {
    if rng.below(3) == 0 { jobs.push(steel_parts(1)) }
    jobs.push(titanium(0.1 * F64(1 + rng.below(5)), speed: [60, 60, 50, 75][rng.below(4)]))
  }

  jobs
}

pub fn broke_in_titanium(count: Size) -> List<Edge> {
  List.filled(count, edge(:broke, [titanium(1.0)]))
}

// The plain six, and edges at a slower and a faster speed, so that there are speeds to choose from.
pub fn three_speed_log() -> List<Edge> {
  slow = [55.0, 61.0, 68.0].map(minutes => edge(:worn, [job("4140", 170, minutes)]))
  fast = [9.0, 10.0, 11.0].map(minutes => edge(:worn, [job("4140", 270, minutes)]))
  plain_six() + slow + fast
}

pub fn job_shop() -> Setup { Setup { name: "Rougher", edge_price: 4.50, hourly_rate: 75 } }

pub fn shop_tool(edges: [Edge], current: [Job] = []) -> Tool {
  with_setup(tool_with(edges, current: current), job_shop())
}

pub fn with_step(take tool: Tool, speed_step: Int) -> Tool {
  setup = Setup { ..tool.setup, speed_step }
  with_setup(tool, setup)
}

// Each part is a roughing cut and a short, faster pass, so every edge wore out in a pass.
pub fn finishing_log() -> List<Edge> {
  part = [steel_parts(1), job("4140", 250, 0.25)]
  five_times([14, 15, 16, 16, 17, 18].map(count => {
    edge(:worn, List.filled(count, part).flat_map(it => it))
  }))
}

// Half of these wore out at the end of their batch, and the rest went on to a few of another part.
pub fn batch_end_log(other: Job) -> List<Edge> {
  batch = job("4140", 250, 2.0, parts: 6)
  five_times([0, 0, 0, 1, 2, 3].map(count => edge(:worn, [batch] + List.filled(count, other))))
}

pub fn casting(minutes: F64, parts: Int = 1) -> Job { job("Casting", 150, minutes, parts: parts) }

// Sixty steady edges make the ten erratic ones look steady too.
pub fn erratic_log() -> List<Edge> {
  lives = [8.0, 10.0, 12.0, 15.0, 20.0, 20.0, 27.0, 33.0, 40.0, 50.0]
  five_times(plain_six() + plain_six()) + lives.map(minutes => edge(:worn, [casting(minutes)]))
}

// Adding up parts and multiplying by their count round differently, in the last digit or two.
pub fn is_same_figure(a: F64, b: F64) -> Bool { a.is_near(b, 1e-9 * b) }

// For `job_using`, steel lasts 20 minutes at 200 with n = 1/3, and iron 60 at 100 with n = 1/5.
fn true_life(material: Str, speed: Int) -> F64 {
  if material == "Steel" {
    20.0 * (200.0 / F64(speed)).powi(3)
  } else {
    60.0 * (100.0 / F64(speed)).powi(5)
  }
}

pub fn job_using(share: F64, material: Str, speed: Int) -> Job {
  job(material, speed, share * true_life(material, speed))
}

pub fn steel_edges() -> List<Edge> {
  [150, 175, 200, 225, 250, 300].map(speed => edge(:worn, [job_using(1.0, "Steel", speed)]))
}
