// The line "3 of 10 edges wore out sooner". First the page shows it, and then the rule is compared
// with a plain model that's written from README.md's words.
import random
import test_tabs { BrowserTab, css }
import ./rules/advice { Adviser }
import ./rules/logbook { Caution, Edge, Job, Order, Outcome, Setup }
import ./rules/model { Model }
import ./rules/plan { Plan }
import ./rules/samples {
  casting, edge, erratic_log, job, job_shop, model_of, plain_six, shop_tool, singly,
}
import ./rules/warnings { Warnings }
import ./steps { open_with, plan_order, plan_part }

fn verdict_shortfall(tab: BrowserTab) -> List<Text> {
  tab.texts(css(".verdict :is(h3, .shortfall)"))
}

const three_of_ten = "3 of 10 edges wore out sooner on this same work."

test "a go-ahead says when too many edges wore out sooner on the same work" with test_tabs {
  tab = open_with([shop_tool(erratic_log())])
  plan_part(tab, "Casting", "150", "12.5")
  expect verdict_shortfall(tab) == ["Run it", three_of_ten]
  expect tab.has_text(css(".verdict"), "About 3 edges in 100")
  plan_part(tab, "Casting", "150", "12")
  expect verdict_shortfall(tab) == ["Run it"]
  plan_part(tab, "Casting", "150", "45")
  expect verdict_shortfall(tab) == ["Too much for one edge"]
}

test "what the edge has already cut of that work counts" with test_tabs {
  tab = open_with([shop_tool(erratic_log(), singly([casting(1.0, parts: 12)]))])
  plan_part(tab, "Casting", "150", "0.5")
  expect verdict_shortfall(tab) == ["Run it", three_of_ten]
}

test "a plan says so too, though its next part doesn't" with test_tabs {
  tab = open_with([shop_tool(erratic_log())])
  plan_part(tab, "Casting", "150", "1")
  plan_order(tab, "40")
  expect verdict_shortfall(tab) == ["Run it"]
    and tab.texts(css(".plan .shortfall")) == [three_of_ten]
  tab.click("Cancel order")
  plan_order(tab, "12")
  expect tab.texts(css(".plan :is(h3, .record)"))
    == ["This edge finishes the order, with no change"]
  expect tab.count(css(".shortfall")) == 0
}

test "collisions, early breaks and good edges that came out sooner are in neither number"
    with test_tabs {
  set_time_limit(120s)
  cases: List<(List<Edge>, List<Text>)> = [
    ([edge(:collision, [casting(1.0)]), edge(:broke, [casting(1.0)])], ["Run it", three_of_ten]),
    (List.filled(5, edge(:still_good, [casting(5.0)])), ["Run it", three_of_ten]),
    (List.filled(5, edge(:still_good, [casting(12.0)])), ["Run it"]),
  ]
  (added, lines) = each(cases)
  tab = open_with([shop_tool(erratic_log() + added)])
  plan_part(tab, "Casting", "150", "12.5")
  expect verdict_shortfall(tab) == lines
}

test "it says so where a slower speed wore edges out sooner" with test_tabs {
  slow = [14.0, 15.0, 16.0].map(minutes => edge(:worn, [job("4140", 150, minutes)]))
  tab = open_with([shop_tool(plain_six() + plain_six() + plain_six() + slow)])
  plan_part(tab, "4140", "150", "22")
  expect verdict_shortfall(tab) == ["Run it", "3 of 3 edges wore out sooner on this same work."]
}

test "on drawn logs, no go-ahead that the same work disputes is given in silence" with test_tabs {
  set_time_limit(120s)
  var lines = 0
  for seed in 1..=3 {
    var rng = random.new(seed)
    edges = random_erratic_log(edit rng)
    (tab, learned) = (open_with([shop_tool(edges, [casting(1.0)])]), model_of(edges))
    for minutes in 1..=16 {
      plan_part(tab, "Casting", "150", "{minutes}")
      meant = fell_short(edges, learned, F64(1 + minutes), 10)
      if verdict_shortfall(tab)[0] == "Run it" and meant is some((short, all)) {
        expect verdict_shortfall(tab)[1..]
          == ["{short} of {all} edges wore out sooner on this same work."]
        lines += 1
      } else {
        expect verdict_shortfall(tab).size == 1
      }
    }

    tab.close()
  }

  expect lines > 0
}

// Steady steel, and a few edges of any ending in an erratic casting. Some of those also cut at
// another speed, or in steel. Whole minutes make ties common.
fn random_erratic_log(edit rng: random.Rng) -> List<Edge> {
  var edges = samples.five_times(samples.plain_six() + samples.plain_six())
  for i in 0..4 + rng.below(12) {
    var jobs = List.filled(1 + rng.below(2), casting(F64(2 + rng.below(6))))
    if rng.below(2) == 0 { jobs.push(casting(1.0, parts: 1 + rng.below(40))) }
    if rng.below(6) == 0 {
      jobs.push([job("Casting", 151, 1.0), job("4140", 150, 1.0)][i % 2])
    }

    edges.push(edge(if i % 2 == 0 { :worn } else { Outcome.all[rng.below(4)] }, jobs))
  }

  edges
}

// The two numbers of “3 of 10”, for an edge that would cut the casting for this long.
fn fell_short(edges: [Edge], learned: Model, minutes: F64, percent: Int) -> (Int, Int)? {
  var short = List<F64>(), others = 0, good = List<F64>()
  for done in edges {
    if done.outcome == :collision or learned.broke_early(done) { continue }
    if done.jobs.any(it => it.material != "Casting" or it.speed != 150) { continue }
    cut = done.jobs.sum(it => it.total_minutes())
    if done.outcome == :still_good {
      good.push(cut)
    } else if cut < minutes {
      short.push(cut)
    } else {
      others += 1
    }
  }

  all = short.size + others + good.count(cut => short.all(life => cut >= life))
  if short.size >= 2 and 50 * short.size > percent * all { (short.size, all) } else { none }
}

// This follows the verdict a part at a time, so the plan's line is that of its longest edge.
test "the verdict and the plan count the edges that fell short as the model does" (
  seed: Int,
  caution: Caution,
) {
  var rng = random.new(seed), jobs = List<Job>()
  edges = random_erratic_log(edit rng)
  learned = model_of(edges)
  for _ in 0..rng.below(3) {
    others = [job("Casting", 151, 1.0), job("4140", 150, 1.0)]
    jobs.push((others[..] + [casting(1.0, parts: 1 + rng.below(30))])[rng.below(3)])
  }

  order = Order(casting(F64(1 + rng.below(3))), 1 + rng.below(30))
  plan = Plan.of(learned, Setup { ..job_shop(), caution }, jobs, order) else return

  var longest = 0.0
  for _ in 0..order.total {
    if Adviser(learned, jobs, caution).verdict(order.part()) != :run {
      expect Warnings.for_verdict(Adviser(learned, jobs, caution), order.part()).shortfall is none
      jobs.clear()
    }

    warned = Warnings.for_verdict(Adviser(learned, jobs, caution), order.part()).shortfall
    jobs.push(order.part())
    minutes = jobs.filter(it => it.material == "Casting" and it.speed == 150).sum(Job.total_minutes)
    expect warned.map(it => (it.short, it.all))
      == fell_short(edges, learned, minutes, caution.percent)
    longest = max(longest, minutes)
  }

  expect plan.warnings.shortfall.map(it => (it.short, it.all))
    == fell_short(edges, learned, longest, caution.percent)
}
