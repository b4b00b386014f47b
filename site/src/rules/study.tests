import random
import ./advice { Adviser }
import ./example
import ./logbook { Caution, Edge, Grade, Outcome, SpeedStep }
import ./samples {
  Sketch, edge, edges_of, is_same_figure, job, known_tool, model_of, part_by_part, plain_six,
  random_touches, singly, steel_parts, titanium,
}

test "whatever the log, advice keeps to its speeds and stops short of a typical life" (
  sketches: List<(Outcome, Sketch, Sketch?)>,
  done: Sketch,
  next: Sketch,
  grade: Grade,
  caution: Caution,
  step: SpeedStep,
) {
  (edges, jobs, part) = (edges_of(sketches), [done.job()], next.job())
  learned = model_of(edges, grade)
  adviser = Adviser(learned, jobs, caution)

  var logged = List<Int>()
  for finished in edges.filter(it => it.outcome != :collision) {
    for cut in finished.jobs.filter(it => it.material == part.material) { logged.push(cut.speed) }
  }

  for speed_step in [1, step] {
    study = Study.of(learned, Setup { name: "Any", grade, caution, speed_step }, part)
    slowed = adviser.slowed_to_finish(part, speed_step)
    for speed in [study?.cheapest, slowed?.speed].filter_map(it => it) {
      expect logged.any(it => it <= speed) and logged.any(it => it >= speed)
      expect speed % speed_step == 0
    }
  }

  if adviser.verdict(part) == :run {
    expect learned.wear(jobs + [part]).share < 1.0
    expect adviser.outlook([]).fits() and adviser.parts_left(part) >= 1
  }
}

// All that the page would say of a part on a fresh edge.
fn advice_from(edges: [Edge], part: Job, grade: Grade) -> Text {
  learned = model_of(edges, grade)
  adviser = Adviser(learned, [], :general)
  outlook = adviser.outlook([part])
  study = Study.of(learned, Setup { name: "Any", grade }, part) else return "There's no curve."
  (life, cost) = (study.life(part.speed), study.cost(part.speed))
  """
    {adviser.verdict(part).name} {outlook.needed} {outlook.limit()} {outlook.chance_worn()}
    {life.typical} {life.usable()} {cost.total()} {adviser.slowed_to_finish(part, 1)?.speed else 0}
    {study.cheapest else panic("every speed is round")} in {study.range.slowest} to {study.range.fastest}
    """
}

// An edge's minutes in a material, as they'd be at 100 by Taylor's equation.
fn minutes_at_100(n: F64, finished: Edge, material: Str) -> F64 {
  finished.jobs
    .filter(it => it.material == material)
    .sum(it => it.total_minutes() * (F64(it.speed) / 100.0).pow(1.0 / n))
}

// Whether an edge cut more of its last job's material than each of the others, by the curve.
fn got_furthest(judge: Model, finished: Edge, others: [Edge]) -> Bool {
  material = finished.jobs[finished.jobs.size - 1].material
  got_furthest_by(judge.exponent(material) else panic("it has no curve"), finished, others)
}

fn got_furthest_by(n: F64, finished: Edge, others: [Edge]) -> Bool {
  material = finished.jobs[finished.jobs.size - 1].material
  own = minutes_at_100(n, finished, material)
  others
    .map(it => minutes_at_100(n, it, material))
    .all(other => own > other and not is_same_figure(own, other))
}

test "a break is a whole life, unless it's before half of one and a sound edge got as far" (
  sketches: List<(Outcome, Sketch, Sketch?)>,
  next: Sketch,
  grade: Grade,
) {
  (edges, part) = (edges_of(sketches), next.job())
  sound = edges.filter(it => it.outcome is :worn | :still_good)
  judge = model_of(sound, grade)

  // This is the log as it should be read, with no breaks left to judge.
  var as_meant = List<Edge>()
  for finished in edges {
    used = finished.jobs.sum(it => judge.share(it) else F64.infinity())
    if finished.outcome != :broke {
      as_meant.push(finished)
    } else if (100.0 * used).round() >= 50.0 or got_furthest(judge, finished, sound) {
      as_meant.push(Edge { ..finished, outcome: :worn })
    }
  }

  expect advice_from(edges, part, grade) == advice_from(as_meant, part, grade)
}

// Here the curve is a guess, by which nearly every break is far short of half a life.
test "no break is called early that got further in its material than every sound edge" (seed: Int) {
  var rng = random.new(seed), sound = plain_six(), others = List<Edge>()
  sound.push(edge(:worn, random_touches(edit rng) + [steel_parts(15)]))
  for _ in 0..rng.below(3) { sound.push(edge(:still_good, random_touches(edit rng))) }
  for _ in 0..rng.below(2) { others.push(edge(:collision, [titanium(60.0)])) }
  for _ in 0..1 + rng.below(6) { others.push(edge(:broke, random_touches(edit rng))) }

  judge = model_of(sound)
  learned = model_of(others + sound)
  for chipped in others.filter(it => it.outcome == :broke) {
    is_short = (100.0 * judge.share_of(chipped.jobs)).round() < 50.0
    expect learned.broke_early(chipped) == (is_short and not got_furthest(judge, chipped, sound))
  }
}

test "a material in which edges keep breaking isn't run for twice as long as any lasted" (
  seed: Int,
) {
  var rng = random.new(seed), edges = plain_six()
  (touch, life) = (0.01 + 0.5 * rng.float(), 0.7 + 5.0 * rng.float())
  edges.push(edge(:worn, [titanium(touch), steel_parts(12 + rng.below(6))]))
  for _ in 0..1 + rng.below(10) {
    edges.push(edge(:broke, [titanium(life * (0.8 + 0.2 * rng.float()))]))
  }

  learned = model_of(edges)
  expect Adviser(learned, [], :general).verdict(titanium(2.0 * life)) == :too_long
}

test "parts that are logged one at a time give the same advice as a batch" (
  sketches: List<(Outcome, Sketch, Sketch?)>,
  count: u8,
  next: Sketch,
  grade: Grade,
) {
  batched = edges_of(sketches).map(finished => {
    edge(finished.outcome, finished.jobs.map(it => Job { ..it, parts: 2 + Int(count) % 9 }))
  })

  expect advice_from(batched.map(part_by_part), next.job(), grade)
    == advice_from(batched, next.job(), grade)
}

test "parts that are logged one at a time on the edge in the machine count as a batch does" (
  sketches: List<(Outcome, Sketch, Sketch?)>,
  done: (Sketch, Sketch),
  count: u8,
  next: Sketch,
  caution: Caution,
) {
  // The known tool's edges give both materials a curve, so that every job counts.
  edges = known_tool().finished.values() + edges_of(sketches)
  learned = model_of(edges)

  // Each job takes up to half a life, so that the edge may be on either side of its limit.
  parts = 2 + Int(count) % 9
  jobs = [done.0, done.1].map(sketch => {
    cut = sketch.job()
    life = learned.life(cut.material, cut.speed, caution) else panic("it's known")
    minutes = life.typical * F64(sketch.minutes) / 510.0 / F64(parts)
    job(cut.material, cut.speed, minutes.clamp(0.01, 1000.0), parts: parts)
  })

  part = next.job()
  (batch, single) = (Adviser(learned, jobs, caution), Adviser(learned, singly(jobs), caution))
  expect single.verdict(part) == batch.verdict(part)
  expect single.parts_left(part) == batch.parts_left(part)
  expect single.slowed_to_finish(part, 1) == batch.slowed_to_finish(part, 1)

  (found, meant) = (single.outlook([part]), batch.outlook([part]))
  expect meant.used > 0.0 and is_same_figure(found.used, meant.used)
  expect is_same_figure(found.limit(), meant.limit())
  expect is_same_figure(found.chance_worn(), meant.chance_worn())
}

// These come from a separate implementation, which searches a grid and has no derivatives.
test "the example shop's mixed and unfinished edges give the reference figures" {
  tool = example.tools()[0]
  learned = model_of(tool.finished.values())
  now = Adviser(learned, tool.current, :general).outlook([])
  expect now.used.is_near(0.6380, 0.001) and now.wear.spread().is_near(0.1796, 0.002)
  exponents = learned.materials().filter_map(name => learned.exponent(name))
  for i, expected in [0.3121, 0.2418, 0.2307] { expect exponents[i].is_near(expected, 0.001) }
}
