import random
import ./advice { Adviser }
import ./logbook { Edge, Job, Outcome }
import ./model { Model }
import ./samples {
  Sketch, batch_six, edge, edges_of, is_same_figure, job, model_of, plain_six, random_touches,
  singly, steel_edges, steel_parts, titanium, touched_titanium_log,
}
import ./study { advice_from }

test "a break at just half a life isn't early" {
  (minutes, early) = each((9.8, 1), (10.0, 0))
  worn = List.filled(each(1, 6), edge(:worn, [job("Steel", 200, 20.0)]))
  expect model_of(worn + [edge(:broke, [job("Steel", 200, minutes)])]).early_breaks.size == early
}

test "a break is a whole life if the sound edges give no curve for something that it cut" {
  chipped = edge(:broke, [job("Steel", 200, 0.1), job("Brass", 300, 0.1)])
  in_brass = edge(each(Outcome.still_good, :broke, :collision), [job("Brass", 300, 50.0)])
  expect model_of(steel_edges() + [in_brass, chipped]).early_breaks.is_empty()
}

fn is_early_beside(others: [Edge], jobs: [Job]) -> Bool {
  chipped = edge(:broke, jobs)
  model_of(others + [chipped]).broke_early(chipped)
}

test "a short break is early if a sound edge cut as much of what it broke in" {
  expect is_early_beside(touched_titanium_log(), [titanium(0.5)])
  expect not is_early_beside(touched_titanium_log(), [titanium(0.51)])
  expect is_early_beside(batch_six(), [steel_parts(2), job("304", 150, 0.2)])
}

test "amounts are compared at one speed, and not by the clock" {
  // No edge ran for over 36 minutes, but this is like 12.7 at 200.
  expect is_early_beside(plain_six(), [job("4140", 150, 40.0)])

  // And this is like 0.95 minutes at 60.
  expect not is_early_beside(touched_titanium_log(), [titanium(0.3, speed: 80)])
}

test "it's the last job's material that's compared, with all of the edge's minutes in it" {
  expect is_early_beside(touched_titanium_log(), [titanium(1.0), steel_parts(1)])
  expect not is_early_beside(touched_titanium_log(), [steel_parts(1), titanium(1.0)])
  expect not is_early_beside(touched_titanium_log(), [titanium(0.3), steel_parts(1), titanium(0.3)])
}

test "equal work is a tie, however either edge's was logged" {
  parts = job("Titanium", 60, each(0.01, 0.07, 0.1), parts: each(3, 7, 10))
  minutes = parts.total_minutes()
  ways: List<List<Job>> = [
    [parts],
    singly([parts]),
    [titanium(0.01), job("4140", 200, 0.01), titanium(minutes - 0.01)],
  ]
  sound = plain_six() + [edge(:worn, each(ways) + [steel_parts(15)])]

  // By the handbook's n, half the speed gives 16 times the life.
  for jobs in ways + [[titanium(16.0 * minutes, speed: 30)]] {
    expect is_early_beside(sound, jobs)
    expect not is_early_beside(sound, jobs + [titanium(0.01, speed: 30)])
  }
}

test "only an edge that wore out or was still good shows that a break was early" {
  outcome = each(Outcome.all)
  further = edge(outcome, [titanium(10.0)])
  expect is_early_beside(touched_titanium_log() + [further], [titanium(1.0)])
    == (outcome is :worn | :still_good)
}

// An edge's minutes in a material, as they'd be at 100 by Taylor's equation.
fn minutes_at_100(n: F64, finished: Edge, material: Str) -> F64 {
  finished.jobs
    .filter(it => it.material == material)
    .sum(it => it.total_minutes() * (F64(it.speed) / 100.0).pow(1.0 / n))
}

// Whether an edge cut more of its last job's material than each of the others, by the curve.
fn got_furthest(judge: Model, finished: Edge, others: [Edge]) -> Bool {
  material = finished.jobs[finished.jobs.size - 1].material
  n = judge.exponent(material) else panic("it has no curve")
  own = minutes_at_100(n, finished, material)
  others
    .map(it => minutes_at_100(n, it, material))
    .all(other => own > other and not is_same_figure(own, other))
}

test "a break is a whole life, unless it's before half of one and a sound edge got as far" (
  sketches: List<(Outcome, Sketch, Sketch?)>,
  next: Sketch,
  grade: Grade,
) {
  (edges, part) = (edges_of(sketches), next.job())
  sound = edges.filter(it => it.outcome is :worn | :still_good)
  judge = model_of(sound, grade)

  // This is the log as it should be read, with no breaks left to judge.
  var as_meant = List<Edge>()
  for finished in edges {
    used = finished.jobs.sum(it => judge.share(it) else F64.infinity())
    if finished.outcome != :broke {
      as_meant.push(finished)
    } else if (100.0 * used).round() >= 50.0 or got_furthest(judge, finished, sound) {
      as_meant.push(Edge { ..finished, outcome: :worn })
    }
  }

  expect advice_from(edges, part, grade) == advice_from(as_meant, part, grade)
}

// Here the curve is a guess, by which nearly every break is far short of half a life.
test "no break is called early that got further in its material than every sound edge" (seed: Int) {
  var rng = random.new(seed), sound = plain_six(), others = List<Edge>()
  sound.push(edge(:worn, random_touches(edit rng) + [steel_parts(15)]))
  for _ in 0..rng.below(3) { sound.push(edge(:still_good, random_touches(edit rng))) }
  for _ in 0..rng.below(2) { others.push(edge(:collision, [titanium(60.0)])) }
  for _ in 0..1 + rng.below(6) { others.push(edge(:broke, random_touches(edit rng))) }

  judge = model_of(sound)
  learned = model_of(others + sound)
  for chipped in others.filter(it => it.outcome == :broke) {
    is_short = (100.0 * judge.share_of(chipped.jobs)).round() < 50.0
    expect learned.broke_early(chipped) == (is_short and not got_furthest(judge, chipped, sound))
  }
}

test "a material in which edges keep breaking isn't run for twice as long as any lasted" (
  seed: Int,
) {
  var rng = random.new(seed), edges = plain_six()
  (touch, life) = (0.01 + 0.5 * rng.float(), 0.7 + 5.0 * rng.float())
  edges.push(edge(:worn, [titanium(touch), steel_parts(12 + rng.below(6))]))
  for _ in 0..1 + rng.below(10) {
    edges.push(edge(:broke, [titanium(life * (0.8 + 0.2 * rng.float()))]))
  }

  learned = model_of(edges)
  expect Adviser(learned, [], :general).verdict(titanium(2.0 * life)) == :too_long
}
