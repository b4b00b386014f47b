import random
import ./logbook { Edge }
import ./normal
import ./samples { edge, job, job_using, model_of, steel_edges }

fn Model.typical(self, material: Str, speed: Int) -> F64 {
  (@life(material, speed, :general) else panic("it has no curve")).typical
}

fn is_within(percent: F64, found: F64, expected: F64) -> Bool {
  found.is_near(expected, expected * percent / 100.0)
}

test "it finds Taylor's line, though the handbook has another" {
  model = model_of(steel_edges())
  expect is_within(2.0, model.typical("Steel", 200), 20.0)
  expect is_within(3.0, model.exponent("Steel") else 0.0, 1.0 / 3.0)
}

test "it tells two materials apart when every edge cut both" {
  mixes = [
    (0.2, 160, 90), (0.8, 170, 130), (0.3, 260, 120), (0.7, 250, 80), (0.5, 200, 100),
    (0.9, 220, 110), (0.1, 190, 135),
  ]
  model = model_of(mixes.map(((share, steel, iron)) => {
    edge(:worn, [job_using(share, "Steel", steel), job_using(1.0 - share, "Iron", iron)])
  }))

  expect is_within(3.0, model.typical("Steel", 200), 20.0)
  expect is_within(3.0, model.typical("Iron", 100), 60.0)
  expect is_within(
    3.0,
    model.wear([job("Steel", 200, 2.5, parts: 2), job("Iron", 100, 30.0)]).share,
    0.75,
  )
}

test "with one speed, the grade's usual exponent stands in" {
  one = [edge(:worn, [job("Steel", 30, 40.0)])]
  expect is_within(0.01, model_of(one, :high_speed_steel).exponent("Steel") else 0.0, 0.125)
  expect is_within(1.0, model_of(one).typical("Steel", 30), 40.0)
}

test "an edge removed early doesn't shorten life, as a worn one would" {
  before = model_of(steel_edges()).typical("Steel", 200)
  early = [job("Steel", 200, 4.0)]
  expect is_within(
    0.01,
    model_of(steel_edges() + [edge(:still_good, early)]).typical("Steel", 200),
    before,
  )
  expect model_of(steel_edges() + [edge(:worn, early)]).typical("Steel", 200) < 0.85 * before
}

test "an edge removed early doesn't bring the time to change forward" {
  worn = each(
    steel_edges(),
    List.filled(6, edge(:worn, [job("Steel", 200, 10.0), job("Iron", 100, 30.0)])),
  )
  good = edge(:still_good, [job("Steel", 200, each(0.1, 4.0, 9.0))])
  (before, after) = (model_of(worn), model_of(worn + [good]))
  usable = [before, after].filter_map(model => model.life("Steel", 200, :general)?.usable())
  expect usable[1] > 0.999 * usable[0]
}

test "a good edge never counts for less than a worn one that did the same work" {
  speed = each(150, 210, 300)
  share = each(0.05, 0.6, 1.0, 1.3, 3.0)
  jobs = [job_using(share, "Steel", speed)]
  life_if_good = model_of(steel_edges() + [edge(:still_good, jobs)]).typical("Steel", speed)
  expect life_if_good > model_of(steel_edges() + [edge(:worn, jobs)]).typical("Steel", speed)
  expect life_if_good >= 0.9999 * model_of(steel_edges()).typical("Steel", speed)
}

test "good edges and collisions alone give no life" {
  model = model_of([
    edge(:still_good, [job("Steel", 200, 9.0)]),
    edge(:collision, [job("Steel", 200, 9.0)]),
  ])
  expect model.life("Steel", 200, :general) is none
  expect model.share(job("Steel", 200, 1.0)) is none
}

test "a mix that's always the same is known well, though its materials aren't" {
  mix = [job_using(0.5, "Steel", 200), job_using(0.5, "Iron", 100)]
  model = model_of(List.filled(6, edge(:worn, mix)))
  expect model.wear(mix).spread() < 0.2
  expect model.wear(mix[..1]).spread() > 1.0
}

// By hand: the log pins down only the sum of the two shares, so how it splits is as the starting
// beliefs have it. Steel then takes over 97% in one case in ten, and under 3% in another.
test "a material that's only been seen in one mix may have done nearly all the wear, or none" {
  mix = [job("Steel", 200, 10.0), job("Iron", 100, 10.0)]
  life = model_of(List.filled(30, edge(:worn, mix))).life("Steel", 200, :general)
    else panic("it's known")
  expect is_within(10.0, life.usable(), 10.0) and life.lucky() > 100.0
}

test "a material that edges have barely touched still gets a cautious limit" {
  touched = edge(:worn, [job("Titanium", 60, 0.05), job_using(1.0, "Steel", 200)])
  life = model_of(steel_edges() + [touched]).life("Titanium", 60, :general) else panic("it's known")
  expect life.usable() < 0.15 * life.typical
}

test "a material in which an edge wore out at once isn't taken for a gentle one" {
  touched = edge(:worn, [job_using(1.0, "Steel", 200), job("Titanium", 60, 0.05)])
  life = model_of(steel_edges() + [touched]).life("Titanium", 60, :general) else panic("it's known")
  expect life.typical < 2.0 and life.usable() < 0.5 * life.typical
}

// Returns an edge's jobs, which add up to `share` of a typical life.
fn random_mix(edit rng: random.Rng, share: F64) -> List<Job> {
  in_steel = 0.05 + 0.9 * rng.float()
  [
    job_using(share * in_steel, "Steel", 160 + rng.below(100)),
    job_using(share * (1.0 - in_steel), "Iron", 80 + rng.below(50)),
  ]
}

// Each edge is pulled at a random time, unless it has worn out by then.
fn random_shop(edit rng: random.Rng, edge_count: Int, scatter: F64) -> List<Edge> {
  var edges = List<Edge>()
  for _ in 0..edge_count {
    (life, pulled) = ((scatter * rng.normal()).exp(), 0.4 + 1.4 * rng.float())
    edges.push(
      edge(
        if life <= pulled { :worn } else { :still_good },
        random_mix(edit rng, min(life, pulled)),
      )
    )
  }

  edges
}

// Adds good edges that did about 1% of a life to a random shop, and returns each typical life and
// limit as a fraction of what it was.
fn changes_by_barely_used(seed: Int) -> List<F64> {
  var rng = random.new(seed)
  var edges = random_shop(edit rng, rng.below(12), 0.2)
  for _ in 0..2 + rng.below(10) { edges.push(random_career(edit rng, 0.2)) }
  barely_used = List.filled(1 + rng.below(5), edge(:still_good, random_mix(edit rng, 0.012)))
  (before, after) = (model_of(edges), model_of(edges + barely_used))

  var changes = List<F64>()
  for (material, speed) in [("Steel", 200), ("Iron", 100)] {
    was = before.life(material, speed, :general) else continue
    now = after.life(material, speed, :general) else panic("it's still known")
    changes.extend([now.typical / was.typical, now.usable() / was.usable()])
  }

  changes
}

test "an edge that came out good almost at once shortens no life and no limit" (seed: Int) {
  changes = changes_by_barely_used(seed)
  expect not changes.is_empty() and changes.all(change => change > 0.99)
}

// In these shops it once brought a limit forward by 2% to 4%, by its hold on the rivals.
test "the rivals don't answer to an edge that came out good almost at once" {
  expect changes_by_barely_used(each(526, 910, 3273)).all(change => change.is_near(1.0, 0.001))
}

test "good edges that only touched a job don't lengthen its limit, whatever they cut first" (
  seed: Int,
) {
  var rng = random.new(seed), worn = List.filled(3, edge(:worn, [job("Brass", 300, 30.0)]))
  (batch, run) = (5.0 + 25.0 * rng.float(), 5.0 + 25.0 * rng.float())
  for _ in 0..[3, 6, 30][rng.below(3)] {
    last = job("Iron", 150, run * (0.7 + 0.6 * rng.float()))
    worn.push(edge(:worn, [job("Steel", 200, batch), last]))
  }

  // They began with the worn edges' batch, with some of it, or with another material.
  first = [
    job("Steel", 200, batch),
    job("Steel", 200, batch * (0.1 + 0.9 * rng.float())),
    job("Brass", 300, 3.0 + 20.0 * rng.float()),
  ][rng.below(3)]
  touch = job("Iron", [150, 100 + rng.below(150)][rng.below(2)], 0.01)
  count = [1, 6, 30][rng.below(3)]
  [alone, untouched, touched] = [
    worn,
    worn + List.filled(count, edge(:still_good, [first])),
    worn + List.filled(count, edge(:still_good, [first, touch])),
  ].map(
    edges => model_of(edges).life("Iron", touch.speed, :general)?.usable() else panic("it's known")
  ) else panic("there are three")

  expect touched < 1.05 * max(alone, untouched) + 3.0 * touch.total_minutes()
}

test "about one edge in ten wears out before its allowance, in shops that pull many early" {
  var rng = random.new(7), chances = 0.0
  for _ in 0..150 {
    model = model_of(random_shop(edit rng, 16, 0.2))
    wear = model.wear(random_mix(edit rng, 1.0))
    true_share = wear.limit(:general) / wear.share
    chances += normal.below(true_share.ln() / 0.2)
  }

  expect 0.07 < chances / 150.0 < 0.13
}

// The edge cuts steel for a time that's chosen beforehand, and then iron until it wears out.
fn random_career(edit rng: random.Rng, scatter: F64) -> Edge {
  (life, planned) = ((scatter * rng.normal()).exp(), 0.05 + 0.9 * rng.float())
  steel = job_using(min(life, planned), "Steel", 160 + rng.below(100))
  if life < planned + 0.001 { return edge(:worn, [steel]) }
  edge(:worn, [steel, job_using(life - planned, "Iron", 80 + rng.below(50))])
}

test "each material's limit is right by itself, in shops that always finish edges in one" {
  var rng = random.new(7), chances = [0.0, 0.0]
  for _ in 0..60 {
    var edges = List<Edge>()
    for _ in 0..60 { edges.push(random_career(edit rng, 0.2)) }
    model = model_of(edges)
    for i, whole in [job_using(1.0, "Steel", 200), job_using(1.0, "Iron", 100)] {
      wear = model.wear([whole])
      chances[i] += normal.below((wear.limit(:general) / wear.share).ln() / 0.2)
    }
  }

  expect chances.all(sum => 0.07 < sum / 60.0 < 0.13)
}

test "any log at all gives finite lives that don't rise with speed" (
  edges: List<Edge>,
  grade: Grade,
) {
  // Generated names seldom repeat, so the jobs are dealt among three materials.
  var dealt = edges[..min(edges.size, 8)].map(it => it)
  for edit finished in dealt {
    finished.jobs =
      finished.jobs.map(logged => Job { ..logged, material: "M{logged.material.size % 3}" })
  }

  model = model_of(dealt, grade)
  for known in model.learned {
    lives = [1, 200, 201, 20_000].map(speed => model.typical(known.material, speed))
    expect lives.all(life => life.is_finite() and life > 0.0)
    expect lives[0] >= lives[1] >= lives[2] >= lives[3]
    expect model.wear([job(known.material, 200, 1.0)]).spread().is_finite()
    life = model.life(known.material, 20_000, :roughing) else panic("it's known")
    expect 0.0 < life.usable() < life.typical and life.lucky().is_finite()
  }
}

// The figures come from a fit that solved for every material in order, with no cell passed over.
test "solving for many materials in the quickest order moves no limit" {
  model = model_of(List.filled_by(80, i => {
    edge(:worn, [job("M{i % 40}", 200, 15.0), job("M{(i + 1) % 40}", 200, F64(11 + i % 9))])
  }))

  for (material, usable) in [("M0", 22.4758), ("M17", 21.9841), ("M39", 20.9962)] {
    expect model.life(material, 200, :general)?.usable().round_to(4) == usable
  }
}
