// The line "No edge has cut this much". First the page shows it, and then the rule is compared with
// a plain model that's written from README.md's words.
import random
import test_tabs { BrowserTab, css }
import ./rules/advice { Adviser }
import ./rules/logbook { Edge, Grade, Job, Order, Outcome }
import ./rules/plan { Plan }
import ./rules/samples {
  batch_end_log, edge, finishing_log, hopeful_log, is_same_figure, job, job_shop, model_of,
  plain_six, random_touches, shop_tool, singly, stainless_parts, steel_parts, three_speed_log,
  titanium, tool_with, touched_titanium_log, with_order,
}
import ./rules/study { Study }
import ./rules/warnings { Warnings, work_of }
import ./steps { correct_total, open_with, plan_order, plan_part }

fn verdict_record(tab: BrowserTab) -> List<Text> { tab.texts(css(".verdict :is(h3, .record)")) }

fn plan_record(tab: BrowserTab) -> List<Text> { tab.texts(css(".plan :is(h3, .record)")) }

fn usual_line(most: Str) -> Text {
  "No edge has cut this much 4140. The most was {most} min at this speed."
}

const no_change = "This edge finishes the order, with no change"

const most_stainless = "No edge has cut this much 304. The most was 16.5 min at this speed."

test "a go-ahead for more than any edge has cut says so, whatever a collision cut" with test_tabs {
  crashed = List.filled(each(0, 1), edge(:collision, [job("304", 150, 60.0)]))
  tab = open_with([tool_with(hopeful_log() + crashed)])
  plan_part(tab, "304", "150", "35")
  expect verdict_record(tab)[0] == "Run it"
    and tab.texts(css(".verdict .record")) == [most_stainless]
  plan_part(tab, "304", "150", "9000")
  expect verdict_record(tab)[0] == "Too much for one edge"
    and tab.count(css(".verdict .record")) == 0
}

test "what the edge has already cut counts toward that, and a tie isn't more" with test_tabs {
  batch: List<Job> = [stainless_parts(10)]
  tab = open_with([tool_with(hopeful_log(), current: each(batch, singly(batch)))])
  expect verdict_record(tab)[0] == "Run it"
  expect tab.texts(css(".verdict .record"))
    == ["No edge has cut as much 304 as those 20 parts. The most was 16.5 min at this speed."]
  tab.click(css("#log"))
  expect verdict_record(tab)[0] == "Run it"
    and tab.texts(css(".verdict .record")) == [most_stainless]
}

test "it's never said of an edge that's changed before others wore out" with test_tabs {
  tab = open_with([tool_with(plain_six())])
  for _ in 0..20 {
    expect tab.count(css(".record")) == 0
    tab.click(css("#log"))
  }

  expect verdict_record(tab)[0] == "Change the edge first"
}

test "a plan says when a later part would pass what any edge has cut, though the next wouldn't"
    with test_tabs {
  tab = open_with([with_order(shop_tool(hopeful_log()), Order(stainless_parts(1), 40))])
  plan_part(tab, "304", "150", "1.5")
  expect plan_record(tab)[0] == "Change after part 30"
  expect tab.texts(css(".verdict .record"))
    == ["No edge has cut as much 304 as those 30 parts. The most was 16.5 min at this speed."]
  expect tab.texts(css(".plan .record")) == [most_stainless]
  correct_total(tab, "11")
  expect tab.count(css(".plan .record, .breaks")) == 0
}

test "a finishing pass doesn't hide that a part or a plan passes the record" with test_tabs {
  tab = open_with([shop_tool(finishing_log())])
  plan_part(tab, "4140", "200", "100")
  expect verdict_record(tab) == ["Run it", usual_line("46.99")]
  plan_part(tab, "4140", "200", "2")
  plan_order(tab, "50")
  expect plan_record(tab) == [no_change, usual_line("46.99")]
  plan_part(tab, "4140", "250", "0.25")
  expect verdict_record(tab) == ["Run it"]
}

test "nor do edges that wore out at the end of a batch" with test_tabs {
  tab = open_with([shop_tool(batch_end_log(steel_parts(1)))])
  plan_part(tab, "4140", "200", "60")
  expect verdict_record(tab) == ["Run it", usual_line("35.3")]
  plan_part(tab, "4140", "200", "2")
  plan_order(tab, "35")
  expect plan_record(tab) == [no_change, usual_line("35.3")]
}

test "nor does a batch at two speeds" with test_tabs {
  batch = [job("4140", 170, 42.0), job("4140", 220, 4.0)]
  edges = [0, 0, 1, 2, 2, 3, 4, 4, 5, 7].flat_map(count => {
    List.filled(3, edge(:worn, batch + List.filled(count, steel_parts(1))))
  })

  tab = open_with([shop_tool(edges)])
  plan_part(tab, "4140", "170", "300")
  expect verdict_record(tab) == ["Run it", usual_line("80.04")]
}

test "it says when the parts that an edge is good for pass the record, though the next doesn't"
    with test_tabs {
  (edges, material, line) = each(
    (
      finishing_log(),
      "4140",
      "No edge has cut as much 4140 as those 63 parts. The most was 46.99 min at this speed.",
    ),
    (
      batch_end_log(job("304", 200, 2.0)),
      "304",
      "No edge has cut as much 304 as those 42 parts. The most was 6 min at this speed.",
    ),
  )

  tab = open_with([shop_tool(edges)])
  plan_part(tab, material, "200", "2")
  expect verdict_record(tab) == ["Run it", line]
}

test "“Change after” has the line at just the speeds where it passes the record" with test_tabs {
  tab = open_with([shop_tool(finishing_log())])
  plan_part(tab, "4140", "200", "2")
  expect tab.texts(css(".readout dd"))[2] == "128 min"
  expect tab.texts(css(".readout .record")) == [usual_line("46.99")]
  tab.type("Speed to read off", "250")
  expect tab.count(css(".readout .record")) == 0
}

test "a log that settles its curve has no false alarms" with test_tabs {
  at_220 = [14.0, 15.0, 16.0, 16.0, 17.0, 18.0].map(it => edge(:worn, [job("4140", 220, it)]))
  logs: List<(List<Edge>, List<Text>)> = [
    (three_speed_log(), ["170", "200", "228", "270"]),
    (plain_six() + at_220, ["200", "210", "220"]),
  ]
  (edges, speeds) = each(logs)
  tab = open_with([shop_tool(edges)])
  for speed in speeds {
    plan_part(tab, "4140", speed, "2")
    expect tab.texts(css(".readout dd"))[0] == "{speed} m/min"
    expect verdict_record(tab) == ["Run it"] and tab.count(css(".record, .shortfall")) == 0
  }
}

fn random_job(edit rng: random.Rng, longest: F64) -> Job {
  material = if rng.below(4) == 0 { "Iron" } else { "Steel" }
  job(material, 170 + 10 * rng.below(9), 0.1 + longest * rng.float())
}

// A shop with a routine, whose log can't settle the split. Each edge cuts a batch, and then some
// parts, which may end in a short pass. A few of them collide, break or come out good.
fn random_unsettled_log(edit rng: random.Rng) -> List<Edge> {
  var batch = List<Job>(), part = [random_job(edit rng, 3.0)].map(it => it), edges = List<Edge>()
  for _ in 0..rng.below(3) { batch.push(random_job(edit rng, 30.0)) }
  if rng.below(2) == 0 { part.push(random_job(edit rng, 0.3)) }
  fewest = if batch.is_empty() { 10 } else { 0 }
  for i in 0..[6, 30, 60][rng.below(3)] {
    parts = List.filled(fewest + max(0, rng.below(7) - 2), part).flat_map(it => it)
    outcome = if i > 0 and rng.below(8) == 0 { Outcome.all[rng.below(4)] } else { :worn }
    edges.push(edge(outcome, batch + parts))
  }

  edges
}

// Some jobs' minutes in a part's material, converted to its speed by Taylor's equation.
fn converted(jobs: [Job], part: Job, exponent: F64) -> F64 {
  jobs
    .filter(it => it.material == part.material)
    .sum(it => it.total_minutes() * (F64(it.speed) / F64(part.speed)).pow(1.0 / exponent))
}

fn most_converted(edges: [Edge], part: Job, exponent: F64) -> F64 {
  edges.map(it => converted(it.jobs, part, exponent)).max() else panic("there are edges")
}

// Whether some jobs and so many of a part come to more than each of the edges, by either exponent.
fn passes_all(edges: [Edge], exponents: [F64], jobs: [Job], part: Job, count: Int) -> Bool {
  work = jobs + List.filled(count, part)
  exponents.any(it => converted(work, part, it) > 1.000000001 * most_converted(edges, part, it))
}

test "a go-ahead has the line just if it passes every counted edge, by the curve or the handbook" (
  seed: Int,
  grade: Grade,
) {
  var rng = random.new(seed)
  edges = random_unsettled_log(edit rng)
  learned = model_of(edges, grade)
  counted = edges.filter(it => learned.counts(it))
  for _ in 0..20 {
    like = rng.sample(rng.sample(counted, 1)[0].jobs, 1)[0]
    exponents = [learned.exponent(like.material) else continue, grade.usual_exponent]
    most = exponents.map(it => most_converted(counted, like, it)).min() else panic("there are two")
    part = job(like.material, like.speed, 0.01 + 2.0 * rng.float() * most)
    jobs = List.filled(rng.below(2), random_job(edit rng, 3.0))
    adviser = Adviser(learned, jobs, :roughing)
    for count in [1, 2 + rng.below(10)] {
      line = Warnings.for_work(learned, :roughing, part, [work_of(jobs, part, count)]).record
      expect (line is not none) == passes_all(counted, exponents, jobs, part, count)
      if line is some(found) { expect found.most.is_near(most, 1e-9 * most) }
    }

    // The verdict tells of the next part if that passes it, and else of those that the edge is good
    // for.
    (warned, good_for) = (Warnings.for_verdict(adviser, part).record, adviser.parts_left(part))
    passing = [1, good_for].first_where(count => {
      adviser.verdict(part) == :run and passes_all(counted, exponents, jobs, part, count)
    })

    expect warned.map(it => it.parts else 1) == passing
    if warned is some(found) { expect found.most.is_near(most, 1e-9 * most) }

    // So has “Change after”.
    charted = Study.of(learned, job_shop(), part) else panic("it has a curve")
    beside = Warnings.for_change_after(charted, part.speed).record?.most
    expect (beside is not none) == (charted.life(part.speed).usable() > most)
    if beside is some(minutes) { expect minutes.is_near(most, 1e-9 * most) }
  }
}

test "work that a counted edge got through never has the line" (seed: Int, grade: Grade) {
  var rng = random.new(seed)
  edges = random_unsettled_log(edit rng)
  learned = model_of(edges, grade)
  for done in edges.filter(it => learned.counts(it)) {
    for last in done.jobs {
      expect Warnings.for_work(learned, :general, last, [done.jobs]).record is none
    }
  }
}

test "a go-ahead gives the most that a counted edge has cut, just when it would pass that" (
  seed: Int,
) {
  var rng = random.new(seed), edges = plain_six()
  edges.push(edge(:worn, random_touches(edit rng) + [steel_parts(15)]))
  for _ in 0..rng.below(5) {
    ending = [Outcome.still_good, :broke, :collision][rng.below(3)]
    edges.push(edge(ending, random_touches(edit rng) + List.filled(rng.below(2), steel_parts(1))))
  }

  learned = model_of(edges)
  counted = edges.filter(it => learned.counts(it))
  jobs = random_touches(edit rng) + random_touches(edit rng)
  for done, part in jobs {
    adviser = Adviser(learned, jobs[..done], :roughing)
    exponents = [learned.exponent(part.material) else panic("it has no curve"), 0.25]
    passes = passes_all(counted, exponents, jobs[..done], part, 1)
    found = Warnings.for_verdict(adviser, part).record
    expect (found is some(line) and line.parts is none)
      == (passes and adviser.verdict(part) == :run)

    // As a cut at the part's speed, it's just as much as the furthest edge's, by the lesser figure.
    minutes = found?.most else continue
    figures = exponents.map(n => most_converted(counted, part, n))
    expect is_same_figure(minutes, min(figures[0], figures[1]))
  }
}

test "an early break is never the most that an edge has cut" {
  // It got further in titanium than any other, but broke in steel.
  chipped = edge(:broke, [titanium(3.0), steel_parts(1)])
  learned = model_of(touched_titanium_log() + [chipped])
  line = Warnings.for_verdict(Adviser(learned, [], :general), titanium(2.0)).record
    else panic("it passes the record")
  expect learned.broke_early(chipped) and line.parts is none and is_same_figure(line.most, 0.5)
}

fn hopeful_plan(total: Int, jobs: [Job] = []) -> Plan {
  Plan.of(model_of(hopeful_log()), job_shop(), jobs, Order(stainless_parts(1), total))
    else panic("there's a plan")
}

test "a plan has the line if any of its edges would cut more of the material than any has" {
  forty = hopeful_plan(40)
  expect forty.fresh_edges() == 1 and forty.part_before_change(0) == 30
  expect forty.warnings.record?.most.round_to(2) == 16.5
  expect hopeful_plan(11).warnings.record is none
  expect hopeful_plan(11, [stainless_parts(1)]).warnings.record is not none

  // What a spent edge has already cut is no part of the plan, but what the next one will cut is.
  expect hopeful_plan(11, [stainless_parts(90)]).warnings.record is none
  expect hopeful_plan(12, [stainless_parts(90)]).warnings.record is not none
}
