// The warnings, against plain models that are written from README.md's words.
import random
import ./advice { Adviser }
import ./logbook { Caution, Edge, Grade, Job, Order, Outcome, Setup }
import ./model { Model }
import ./plan { Plan }
import ./samples { casting, edge, job, job_shop, model_of }
import ./study { Study }

fn random_job(edit rng: random.Rng, longest: F64) -> Job {
  material = if rng.below(4) == 0 { "Iron" } else { "Steel" }
  job(material, 170 + 10 * rng.below(9), 0.1 + longest * rng.float())
}

// A shop with a routine, whose log can't settle the split. Each edge cuts a batch, and then some
// parts, which may end in a short pass. A few of them collide, break or come out good.
fn random_unsettled_log(edit rng: random.Rng) -> List<Edge> {
  var batch = List<Job>(), part = [random_job(edit rng, 3.0)].map(it => it), edges = List<Edge>()
  for _ in 0..rng.below(3) { batch.push(random_job(edit rng, 30.0)) }
  if rng.below(2) == 0 { part.push(random_job(edit rng, 0.3)) }
  fewest = if batch.is_empty() { 10 } else { 0 }
  for i in 0..[6, 30, 60][rng.below(3)] {
    parts = List.filled(fewest + max(0, rng.below(7) - 2), part).flat_map(it => it)
    outcome = if i > 0 and rng.below(8) == 0 { Outcome.all[rng.below(4)] } else { :worn }
    edges.push(edge(outcome, batch + parts))
  }

  edges
}

// Some jobs' minutes in a part's material, converted to its speed by Taylor's equation.
fn converted(jobs: [Job], part: Job, exponent: F64) -> F64 {
  jobs
    .filter(it => it.material == part.material)
    .sum(it => it.total_minutes() * (F64(it.speed) / F64(part.speed)).pow(1.0 / exponent))
}

fn most_converted(edges: [Edge], part: Job, exponent: F64) -> F64 {
  edges.map(it => converted(it.jobs, part, exponent)).max() else panic("there are edges")
}

// Whether some jobs and so many of a part come to more than each of the edges, by either exponent.
fn passes_all(edges: [Edge], exponents: [F64], jobs: [Job], part: Job, count: Int) -> Bool {
  work = jobs + List.filled(count, part)
  exponents.any(it => converted(work, part, it) > 1.000000001 * most_converted(edges, part, it))
}

test "a go-ahead has the line just if it passes every counted edge, by the curve or the handbook" (
  seed: Int,
  grade: Grade,
) {
  var rng = random.new(seed)
  edges = random_unsettled_log(edit rng)
  learned = model_of(edges, grade)
  counted = edges.filter(it => learned.counts(it))
  for _ in 0..20 {
    like = rng.sample(rng.sample(counted, 1)[0].jobs, 1)[0]
    exponents = [learned.exponent(like.material) else continue, grade.usual_exponent]
    most = exponents.map(it => most_converted(counted, like, it)).min() else panic("there are two")
    part = job(like.material, like.speed, 0.01 + 2.0 * rng.float() * most)
    jobs = List.filled(rng.below(2), random_job(edit rng, 3.0))
    adviser = Adviser(learned, jobs, :roughing)
    for count in [1, 2 + rng.below(10)] {
      line = Warnings.for_work(learned, :roughing, part, [work_of(jobs, part, count)]).record
      expect (line is not none) == passes_all(counted, exponents, jobs, part, count)
      if line is some(found) { expect found.most.is_near(most, 1e-9 * most) }
    }

    // The verdict tells of the next part if that passes it, and else of those that the edge is good
    // for.
    (warned, good_for) = (Warnings.for_verdict(adviser, part).record, adviser.parts_left(part))
    passing = [1, good_for].first_where(count => {
      adviser.verdict(part) == :run and passes_all(counted, exponents, jobs, part, count)
    })

    expect warned.map(it => it.parts else 1) == passing
    if warned is some(found) { expect found.most.is_near(most, 1e-9 * most) }

    // So has “Change after”.
    charted = Study.of(learned, job_shop(), part) else panic("it has a curve")
    beside = Warnings.for_change_after(charted, part.speed).record?.most
    expect (beside is not none) == (charted.life(part.speed).usable() > most)
    if beside is some(minutes) { expect minutes.is_near(most, 1e-9 * most) }
  }
}

test "work that a counted edge got through never has the line" (seed: Int, grade: Grade) {
  var rng = random.new(seed)
  edges = random_unsettled_log(edit rng)
  learned = model_of(edges, grade)
  for done in edges.filter(it => learned.counts(it)) {
    for last in done.jobs {
      expect Warnings.for_work(learned, :general, last, [done.jobs]).record is none
    }
  }
}

// Steady steel, and a few edges of any ending in an erratic casting. Some of those also cut at
// another speed, or in steel. Whole minutes make ties common.
pub fn random_erratic_log(edit rng: random.Rng) -> List<Edge> {
  var edges = samples.five_times(samples.plain_six() + samples.plain_six())
  for i in 0..4 + rng.below(12) {
    var jobs = List.filled(1 + rng.below(2), casting(F64(2 + rng.below(6))))
    if rng.below(2) == 0 { jobs.push(casting(1.0, parts: 1 + rng.below(40))) }
    if rng.below(6) == 0 {
      jobs.push([job("Casting", 151, 1.0), job("4140", 150, 1.0)][i % 2])
    }

    edges.push(edge(if i % 2 == 0 { :worn } else { Outcome.all[rng.below(4)] }, jobs))
  }

  edges
}

// The two numbers of “3 of 10”, for an edge that would cut the casting for this long.
pub fn fell_short(edges: [Edge], learned: Model, minutes: F64, percent: Int) -> (Int, Int)? {
  var short = List<F64>(), others = 0, good = List<F64>()
  for done in edges {
    if done.outcome == :collision or learned.broke_early(done) { continue }
    if done.jobs.any(it => it.material != "Casting" or it.speed != 150) { continue }
    cut = done.jobs.sum(it => it.total_minutes())
    if done.outcome == :still_good {
      good.push(cut)
    } else if cut < minutes {
      short.push(cut)
    } else {
      others += 1
    }
  }

  all = short.size + others + good.count(cut => short.all(life => cut >= life))
  if short.size >= 2 and 50 * short.size > percent * all { (short.size, all) } else { none }
}

// This follows the verdict a part at a time, so the plan's line is that of its longest edge.
test "the verdict and the plan count the edges that fell short as the model does" (
  seed: Int,
  caution: Caution,
) {
  var rng = random.new(seed), jobs = List<Job>()
  edges = random_erratic_log(edit rng)
  learned = model_of(edges)
  for _ in 0..rng.below(3) {
    others = [job("Casting", 151, 1.0), job("4140", 150, 1.0)]
    jobs.push((others[..] + [casting(1.0, parts: 1 + rng.below(30))])[rng.below(3)])
  }

  order = Order(casting(F64(1 + rng.below(3))), 1 + rng.below(30))
  plan = Plan.of(learned, Setup { ..job_shop(), caution }, jobs, order) else return

  var longest = 0.0
  for _ in 0..order.total {
    if Adviser(learned, jobs, caution).verdict(order.part()) != :run {
      expect Warnings.for_verdict(Adviser(learned, jobs, caution), order.part()).shortfall is none
      jobs.clear()
    }

    warned = Warnings.for_verdict(Adviser(learned, jobs, caution), order.part()).shortfall
    jobs.push(order.part())
    minutes = jobs.filter(it => it.material == "Casting" and it.speed == 150).sum(Job.total_minutes)
    expect warned.map(it => (it.short, it.all))
      == fell_short(edges, learned, minutes, caution.percent)
    longest = max(longest, minutes)
  }

  expect plan.warnings.shortfall.map(it => (it.short, it.all))
    == fell_short(edges, learned, longest, caution.percent)
}
