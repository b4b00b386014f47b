import random
import ./logbook { Edge, Grade, Outcome, SpeedStep, as_float }
import ./samples {
  Sketch, batch_six, edge, edges_of, job, known_tool, model_of, stainless_parts, steel_parts,
}

fn shop_model() -> Model { model_of(known_tool().finished.values()) }

fn verdict_on(current: [Job], part: Job, caution: Caution = :general) -> Verdict {
  learned = shop_model()
  Adviser(learned, current, caution).verdict(part)
}

test "what was used in one material counts against a part in another" {
  learned = shop_model()
  (jobs, part) = ([job("Iron", 100, 30.0)], job("Steel", 200, 2.0))
  outlook = Adviser(learned, jobs, :general).outlook([part])
  expect outlook.used.is_near(0.5, 0.005) and outlook.needed.is_near(0.1, 0.005)
  expect verdict_on(jobs, part) == :run
  expect verdict_on(jobs + [job("Steel", 250, 3.0)], part) == :change_first
}

test "the more careful the work, the sooner the edge is changed" {
  // Four edges leave a spread of about 0.19, so the limits are near 67%, 78% and 88%. This is 75%.
  verdicts =
    Caution.all.map(it => verdict_on([job("Steel", 200, 13.0)], job("Steel", 200, 2.0), it))
  expect verdicts == [:change_first, :run, :run]
}

test "no part is small enough to run on a spent edge" {
  expect verdict_on([job("Steel", 200, each(19.0, 40.0, 9000.0))], job("Steel", 160, 0.01))
    == :change_first
}

test "a part that no edge would finish is told apart" {
  expect verdict_on([], job("Steel", 250, 9.0)) == :too_long
}

test "it won't vouch for what the log doesn't cover" {
  expect verdict_on([], job("Steel", each(159, 251), 1.0)) == :untried_speed
  expect verdict_on([], job("Steel", each(160, 250), 1.0)) == :run
  expect verdict_on([], job("Brass", 200, 1.0)) == :unknown_material
  expect verdict_on([job("Brass", 200, 1.0)], job("Steel", 200, 1.0)) == :unknown_history
}

test "an edge that's spent on what's known is changed, whatever else it cut" {
  jobs = [job("Brass", 200, 1.0), job("Steel", 200, 19.0)]
  expect verdict_on(jobs, job(each("Brass", "Steel"), 200, 1.0)) == :change_first
}

test "the parts that are left each get the go-ahead, and the next doesn't" {
  learned = shop_model()
  part = job("Steel", each(160, 200, 250), each(0.3, 2.0))
  var jobs: List<Job> = [job("Iron", 100, 12.0)]
  promised = Adviser(learned, jobs, :general).parts_left(part)
  while Adviser(learned, jobs, :general).verdict(part) == :run { jobs.push(part) }
  expect promised > 0 and jobs.size - 1 == promised
}

test "parts are counted as far as is asked for, and to 999 otherwise" {
  learned = model_of(samples.plain_six())
  (fresh, tiny) = (Adviser(learned, [], :general), job("4140", 200, 0.01))
  expect fresh.parts_left(tiny) == 999
  for most in [1, 2, 3, 2_662, 2_663, 2_664, 1_000_000] {
    expect fresh.parts_left(tiny, most) == min(most, 2_663)
  }
}

test "the search for the parts that are left agrees with counting them one by one" (
  sketches: List<(Outcome, Sketch, Sketch?)>,
  done: Sketch?,
  next: Sketch,
  caution: Caution,
) {
  learned = model_of(edges_of(sketches))
  jobs = [done].filter_map(it => it?.job())
  (adviser, part) = (Adviser(learned, jobs, caution), cut_to(0.1, next.job()))
  var count = 0
  while count < 200 and adviser.outlook([Job { ..part, parts: count + 1 }]).fits() { count += 1 }
  expect adviser.parts_left(part, 200) == count
}

test "slowing down saves an edge, but only within the logged speeds" {
  learned = shop_model()
  part = job("Steel", 250, 3.0)
  (half_used, nearly_spent) = ([job("Steel", 200, 12.0)], [job("Steel", 200, 16.0)])
  adviser = Adviser(learned, half_used, :general)
  slowed = adviser.slowed_to_finish(part, 1) else panic("a slower speed would do")
  expect slowed.total_minutes().is_near(750.0 / F64(slowed.speed), 0.01)
  expect adviser.verdict(part.at_speed(slowed.speed + 1) else part) == :change_first
  expect Adviser(learned, nearly_spent, :general).slowed_to_finish(part, 1) is none
}

test "the slower speed is the first that gets the go-ahead, counting down in steps" (
  tenths: (u8, u8),
  faster: u8,
  step: SpeedStep,
) {
  learned = shop_model()
  adviser = Adviser(learned, [job("Steel", 200, 0.1 + F64(tenths.0 % 160) / 10.0)], :general)
  part = job("Steel", 150 + Int(faster), 0.1 + F64(tenths.1) / 10.0)
  meant = List
    .filled_by((part.speed - 1) / step, i => (i + 1) * step)
    .filter_map(speed => part.at_speed(speed))
    .last_where(slower => adviser.verdict(slower) == :run)
  expect adviser.slowed_to_finish(part, step) == meant
}

test "an edge at its limit has the chance of being worn that was asked for" {
  caution = each(Caution.finishing, :general, :roughing)
  learned = shop_model()
  mix = learned.wear([job("Steel", 250, 3.0), job("Iron", 100, 12.0)])
  at_limit = learned.wear([]).plus(mix, mix.limit(caution) / mix.share)
  expect at_limit.chance_worn().is_near(F64(caution.percent) / 100.0, 1e-4)
}

fn cut_to(fraction: F64, whole: Job) -> Job {
  job(whole.material, whole.speed, max(0.01, fraction * as_float(whole.minutes)))
}

test "cutting less never makes an edge look worse" (
  sketches: List<(Outcome, Sketch, Sketch?)>,
  done: List<Sketch>,
  next: Sketch,
  grade: Grade,
  caution: Caution,
) {
  learned = model_of(edges_of(sketches), grade)
  (jobs, part) = (done[..min(done.size, 4)].map(it => it.job()), next.job())
  whole = Adviser(learned, jobs, caution)

  var lesser = [0.01, 0.5, 0.95].map(fraction => (jobs, cut_to(fraction, part)))
  for i in 0..jobs.size { lesser.push((jobs[..i] + jobs[i + 1..], part)) }
  for (fewer, shorter) in lesser {
    less = Adviser(learned, fewer, caution)
    expect less.outlook([shorter]).chance_worn() <= whole.outlook([part]).chance_worn()
    expect less.verdict(shorter) == :run or whole.verdict(part) != :run
  }
}

// Two to five jobs, some of which may share a material.
fn random_work(edit rng: random.Rng) -> List<Job> {
  var work = List<Job>()
  for _ in 0..2 + rng.below(4) {
    work.push(job("M{rng.below(4)}", 100 + rng.below(200), 1.0 + 30.0 * rng.float()))
  }

  work
}

// Returns the verdict on the last of the jobs, after the others.
fn verdict_after(learned: Model, jobs: [Job]) -> Verdict {
  Adviser(learned, jobs[..jobs.size - 1], :general).verdict(jobs[jobs.size - 1])
}

test "any part of the work that wore out six edges is run, until most of it is done" (seed: Int) {
  var rng = random.new(seed)
  (work, other_work) = (random_work(edit rng), random_work(edit rng))
  other_edges = List.filled(rng.below(2), edge(:worn, [job("Brass", 300, 5.0)] + other_work[..1]))
  learned = model_of(List.filled(6, edge(:worn, work)) + other_edges)

  some_of_it = rng.sample(work, 1 + rng.below(work.size))
  expect verdict_after(learned, some_of_it.map(it => cut_to(0.7, it))) == :run
  expect verdict_after(learned, work) != :run
}

test "any part of the work that left six edges still good is run, however little else is known" (
  seed: Int,
) {
  var rng = random.new(seed)
  work = random_work(edit rng)
  touches = edge(:worn, [job("Brass", 300, 40.0)] + work.map(it => cut_to(0.01, it)))
  learned = model_of(List.filled(6, edge(:still_good, work)) + [touches])

  some_of_it = rng.sample(work, 1 + rng.below(work.size))
  expect verdict_after(learned, some_of_it.map(it => cut_to(0.7, it))) == :run
}

test "the verdict, the chance, the limit and the time to change after all agree" (
  sketches: List<(Outcome, Sketch, Sketch?)>,
  done: Sketch,
  next: Sketch,
  caution: Caution,
) {
  (learned, jobs, part) = (model_of(edges_of(sketches)), [done.job()], next.job())
  tolerated = F64(caution.percent) / 100.0
  outlook = Adviser(learned, jobs, caution).outlook([part])
  expect outlook.fits() == (outlook.chance_worn() <= tolerated)
    or outlook.chance_worn().is_near(tolerated, 1e-4)
  expect outlook.fits() == (outlook.total() <= outlook.limit())

  life = learned.life(part.material, part.speed, caution) else return
  expect Adviser(learned, [], caution).outlook([part]).fits()
    == (part.total_minutes() <= life.usable())
}

// A shop that cuts the same batch with every edge, and then other work until the edge comes out.
// `runs` has each edge's minutes of that work.
data Routine { runs: List<F64>, edges: List<Edge> }

// The runs may be all alike, or lean either way. Some edges come out good, or cut only brass.
fn random_batch_routine(edit rng: random.Rng, batch: [Job], other: Job) -> Routine {
  (width, lean) = (0.3 * F64(rng.below(4)), (2.0 * rng.float() - 1.0).exp())
  good_chance = 0.2 * F64(rng.below(3))
  var routine = Routine { runs: [], edges: [] }
  for i in 0..[6, 30, 150][rng.below(3)] {
    run = cut_to(1.0 + width * (rng.float().pow(lean) - 0.5), other)
    is_good = i >= 6 and rng.float() < good_chance
    routine.runs.push(run.total_minutes())
    routine.edges.push(edge(if is_good { :still_good } else { :worn }, batch + [run]))
  }

  for _ in 0..6 * rng.below(2) {
    routine.edges.push(edge(:worn, [job("Brass", 300, 30.0 * (0.2 * rng.normal()).exp())]))
  }

  routine
}

test "a set batch is run, and neither it nor the work after it is promised twice over" (seed: Int) {
  var rng = random.new(seed), batch = List<Job>()
  for i in 0..1 + rng.below(3) { batch.push(job("M{i}", 200, 5.0 + 10.0 * rng.float())) }
  routine = random_batch_routine(edit rng, batch, job("Other", 150, 5.0 + 25.0 * rng.float()))
  learned = model_of(routine.edges)

  (shortest, longest) = (routine.runs.min() else 0.0, routine.runs.max() else 0.0)
  expect verdict_after(learned, batch + [job("Other", 150, shortest / 4.0)]) == :run
  expect verdict_after(learned, batch + [job("Other", 150, longest)]) != :run
  expect verdict_after(learned, [job("Other", 150, 2.0 * longest)]) != :run
  expect verdict_after(learned, batch + batch) != :run
}

test "the job that wears edges out isn't called harmless for having run at two speeds" {
  // No edge got through more than 16.5 minutes of stainless, at either speed.
  faster = [5, 7, 8, 8, 9, 11].map(count => edge(:worn, [
    steel_parts(8),
    Job { ..stainless_parts(count), speed: 200 },
  ]))
  learned = model_of(samples.five_times(batch_six() + faster))
  expect verdict_after(learned, [job("304", 150, each(35.0, 120.0))]) == :too_long
  expect verdict_after(learned, [steel_parts(8), stainless_parts(2)]) == :run
}

test "whatever speed does to the last job, it isn't promised twice over at any that it ran at" (
  seed: Int,
) {
  var rng = random.new(seed), edges = List<Edge>()

  // The batch may begin with some of the last job's material.
  steel = job("Steel", 200, 5.0 + 10.0 * rng.float())
  batch = List.filled(rng.below(2), job("Other", 150, 0.1 + rng.float())) + [steel]
  speeds = [150, 151 + rng.below(45), 150 + rng.below(45)]

  // The handbook's power is 4. These run from no effect at all to twice that.
  (power, minutes) = (8.0 * rng.float(), 5.0 + 25.0 * rng.float())
  (width, good_chance) = (0.3 * F64(rng.below(4)), 0.2 * F64(rng.below(3)))
  for i in 0..[6, 30, 150][rng.below(3)] {
    speed = speeds[i % 3]
    run = minutes * (150.0 / F64(speed)).pow(power) * (1.0 + width * (rng.float() - 0.5))
    is_good = i >= 6 and rng.float() < good_chance
    edges.push(edge(if is_good { :still_good } else { :worn }, batch + [job("Other", speed, run)]))
  }

  learned = model_of(edges)
  longest = minutes * (1.0 + width / 2.0)
  for speed in speeds {
    twice = 2.0 * longest * (150.0 / F64(speed)).pow(power)
    expect verdict_after(learned, [job("Other", speed, twice)]) != :run
    expect verdict_after(learned, batch + [job("Other", speed, twice / 20.0)]) == :run
  }
}

test "nor is it when the batch is mostly in its own material" {
  batch = [job("304", 170, 12.0), job("Zinc", 300, each(0.2, 2.0, 8.0))]
  edges = [150, 200].flat_map(speed => [5, 7, 8, 8, 9, 11].map(count => {
    edge(:worn, batch + [Job { ..stainless_parts(count), speed }])
  }))

  // No edge cut more than 28.5 minutes of it in all.
  expect verdict_after(model_of(samples.five_times(edges)), [job("304", 150, 57.0)]) == :too_long
}

test "a set batch, and then another speed until the end, leave n near the handbook's" (seed: Int) {
  var rng = random.new(seed)
  speed = 150 + rng.below(100)

  // By the handbook, this is from a half to twice the batch's wear.
  minutes = 16.0 * (200.0 / F64(speed)).powi(4) * (0.5 + 1.5 * rng.float())
  routine = random_batch_routine(edit rng, [job("Steel", 200, 16.0)], job("Steel", speed, minutes))
  expect 0.15 < (model_of(routine.edges).exponent("Steel") else 0.0) < 0.4
}

test "nor does one edge that came to that speed from another material move it" {
  zinc = List.filled(each(0, 1), job("Zinc", 300, 8.0))
  routine = List.filled(150, edge(:worn, zinc + [steel_parts(8), job("4140", 170, 31.2)]))
  odd = edge(:worn, [job("Zinc", 300, 15.0), job("4140", 185, 22.0)])
  expect 0.15 < (model_of(routine + [odd]).exponent("4140") else 0.0) < 0.4
}

test "a good edge vouches for its own batch, though it went on to the job that ends the others" {
  iron = job("Iron", 100, each(4.0, 10.0, 14.0))
  touch = edge(:worn, [job("Iron", 100, 0.1), job("Brass", 300, 40.0)])
  good = List.filled(6, edge(:still_good, [iron, stainless_parts(1)]))
  learned = model_of(batch_six() + [touch] + good)
  expect verdict_after(learned, [cut_to(0.7, iron)]) == :run
  expect verdict_after(learned, [steel_parts(8), stainless_parts(2)]) == :run
}

test "a good edge that only touched a faster speed doesn't vouch for minutes of it" {
  touch = edge(:still_good, [steel_parts(8), job("304", 250, 0.01)])
  part = job("304", 250, 1.2)
  expect verdict_after(model_of(batch_six()), [part]) == :too_long
  expect verdict_after(model_of(batch_six() + [touch]), [part]) == :too_long
}

test "good edges that went on at another speed don't get either job promised twice over" {
  (speed, minutes) = each((140, 10.0), (151, 7.3), (170, 9.0))
  good = edge(:still_good, [steel_parts(8), job("304", speed, minutes)])
  learned = model_of(batch_six() + List.filled(each(6, 100), good))
  expect verdict_after(learned, [steel_parts(8), job("304", speed, 0.7 * minutes)]) == :run
  expect verdict_after(learned, [steel_parts(16)]) == :too_long
  expect verdict_after(learned, [job("304", speed, 2.0 * minutes)]) == :too_long
}

fn change_after(learned: Model, material: Str, speed: Int) -> F64 {
  (learned.life(material, speed, :general) else panic("it has no curve")).usable().round()
}

test "a good edge that ran long at a new speed doesn't vouch for more of its batch than it cut" {
  learned = model_of(batch_six() + [edge(:still_good, [steel_parts(8), job("304", 170, 20.0)])])
  expect change_after(learned, "4140", 200) == 20.0
  expect verdict_after(learned, [job("4140", 200, 24.0)]) == :too_long
}

test "a good edge that only touched a slower speed doesn't vouch for minutes of it" {
  learned = model_of(batch_six() + [edge(:still_good, [steel_parts(8), job("304", 75, 0.01)])])
  expect change_after(learned, "304", 75) == 114.0
  expect verdict_after(learned, [job("304", 75, 150.0)]) == :too_long
}

test "a last job that's short because its batch was long isn't blamed on its speed" {
  slow = [6.0, 7.5, 9.0].map(minutes => edge(:worn, [steel_parts(11), job("304", 150, minutes)]))
  fast = [9.0, 10.0, 11.0].map(minutes => edge(:worn, [steel_parts(2), job("304", 180, minutes)]))
  learned = model_of((slow + fast).flat_map(it => List.filled(6, it)))
  expect 0.2 <= (learned.exponent("304") else 0.0) <= 0.4
}
