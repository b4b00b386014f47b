import ./advice { Adviser }
import ./example
import ./logbook { Caution, Edge, Grade, Outcome, SpeedStep }
import ./samples {
  Sketch, edge, edges_of, is_same_figure, job, known_tool, model_of, part_by_part, singly,
}

test "whatever the log, advice keeps to its speeds and stops short of a typical life" (
  sketches: List<(Outcome, Sketch, Sketch?)>,
  done: Sketch,
  next: Sketch,
  grade: Grade,
  caution: Caution,
  step: SpeedStep,
) {
  (edges, jobs, part) = (edges_of(sketches), [done.job()], next.job())
  learned = model_of(edges, grade)
  adviser = Adviser(learned, jobs, caution)

  var logged = List<Int>()
  for finished in edges.filter(it => it.outcome != :collision) {
    for cut in finished.jobs.filter(it => it.material == part.material) { logged.push(cut.speed) }
  }

  for speed_step in [1, step] {
    study = Study.of(learned, Setup { name: "Any", grade, caution, speed_step }, part)
    slowed = adviser.slowed_to_finish(part, speed_step)
    for speed in [study?.cheapest, slowed?.speed].filter_map(it => it) {
      expect logged.any(it => it <= speed) and logged.any(it => it >= speed)
      expect speed % speed_step == 0
    }
  }

  if adviser.verdict(part) == :run {
    expect learned.wear(jobs + [part]).share < 1.0
    expect adviser.outlook([]).fits() and adviser.parts_left(part) >= 1
  }
}

// All that the page would say of a part on a fresh edge.
pub fn advice_from(edges: [Edge], part: Job, grade: Grade) -> Text {
  learned = model_of(edges, grade)
  adviser = Adviser(learned, [], :general)
  outlook = adviser.outlook([part])
  study = Study.of(learned, Setup { name: "Any", grade }, part) else return "There's no curve."
  (life, cost) = (study.life(part.speed), study.cost(part.speed))
  """
    {adviser.verdict(part).name} {outlook.needed} {outlook.limit()} {outlook.chance_worn()}
    {life.typical} {life.usable()} {cost.total()} {adviser.slowed_to_finish(part, 1)?.speed else 0}
    {study.cheapest else panic("every speed is round")} in {study.range.slowest} to {study.range.fastest}
    """
}

test "parts that are logged one at a time give the same advice as a batch" (
  sketches: List<(Outcome, Sketch, Sketch?)>,
  count: u8,
  next: Sketch,
  grade: Grade,
) {
  batched = edges_of(sketches).map(finished => {
    edge(finished.outcome, finished.jobs.map(it => Job { ..it, parts: 2 + Int(count) % 9 }))
  })

  expect advice_from(batched.map(part_by_part), next.job(), grade)
    == advice_from(batched, next.job(), grade)
}

test "parts that are logged one at a time on the edge in the machine count as a batch does" (
  sketches: List<(Outcome, Sketch, Sketch?)>,
  done: (Sketch, Sketch),
  count: u8,
  next: Sketch,
  caution: Caution,
) {
  // The known tool's edges give both materials a curve, so that every job counts.
  edges = known_tool().finished.values() + edges_of(sketches)
  learned = model_of(edges)

  // Each job takes up to half a life, so that the edge may be on either side of its limit.
  parts = 2 + Int(count) % 9
  jobs = [done.0, done.1].map(sketch => {
    cut = sketch.job()
    life = learned.life(cut.material, cut.speed, caution) else panic("it's known")
    minutes = life.typical * F64(sketch.minutes) / 510.0 / F64(parts)
    job(cut.material, cut.speed, minutes.clamp(0.01, 1000.0), parts: parts)
  })

  part = next.job()
  (batch, single) = (Adviser(learned, jobs, caution), Adviser(learned, singly(jobs), caution))
  expect single.verdict(part) == batch.verdict(part)
  expect single.parts_left(part) == batch.parts_left(part)
  expect single.slowed_to_finish(part, 1) == batch.slowed_to_finish(part, 1)

  (found, meant) = (single.outlook([part]), batch.outlook([part]))
  expect meant.used > 0.0 and is_same_figure(found.used, meant.used)
  expect is_same_figure(found.limit(), meant.limit())
  expect is_same_figure(found.chance_worn(), meant.chance_worn())
}

// These come from a separate implementation, which searches a grid and has no derivatives.
test "the example shop's mixed and unfinished edges give the reference figures" {
  tool = example.tools()[0]
  learned = model_of(tool.finished.values())
  now = Adviser(learned, tool.current, :general).outlook([])
  expect now.used.is_near(0.6380, 0.001) and now.wear.spread().is_near(0.1796, 0.002)
  exponents = learned.materials().filter_map(name => learned.exponent(name))
  for i, expected in [0.3121, 0.2418, 0.2307] { expect exponents[i].is_near(expected, 0.001) }
}
