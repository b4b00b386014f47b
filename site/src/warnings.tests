// What the page says when its advice goes beyond what edges have done.
import random
import test_tabs { BrowserTab, css }
import ./rules/logbook { Edge }
import ./rules/samples {
  batch_end_log, casting, edge, erratic_log, finishing_log, job, model_of, plain_six, shop_tool,
  singly, steel_parts, three_speed_log,
}
import ./rules/warnings { fell_short, random_erratic_log }
import ./steps { open_with, plan_order, plan_part }

with test_tabs

fn verdict_record(tab: BrowserTab) -> List<Text> { tab.texts(css(".verdict :is(h3, .record)")) }

fn plan_record(tab: BrowserTab) -> List<Text> { tab.texts(css(".plan :is(h3, .record)")) }

fn usual_line(most: Str) -> Text {
  "No edge has cut this much 4140. The most was {most} min at this speed."
}

const no_change = "This edge finishes the order, with no change"

test "a finishing pass doesn't hide that a part or a plan passes the record" {
  tab = open_with([shop_tool(finishing_log())])
  plan_part(tab, "4140", "200", "100")
  expect verdict_record(tab) == ["Run it", usual_line("46.99")]
  plan_part(tab, "4140", "200", "2")
  plan_order(tab, "50")
  expect plan_record(tab) == [no_change, usual_line("46.99")]
  plan_part(tab, "4140", "250", "0.25")
  expect verdict_record(tab) == ["Run it"]
}

test "nor do edges that wore out at the end of a batch" {
  tab = open_with([shop_tool(batch_end_log(steel_parts(1)))])
  plan_part(tab, "4140", "200", "60")
  expect verdict_record(tab) == ["Run it", usual_line("35.3")]
  plan_part(tab, "4140", "200", "2")
  plan_order(tab, "35")
  expect plan_record(tab) == [no_change, usual_line("35.3")]
}

test "nor does a batch at two speeds" {
  batch = [job("4140", 170, 42.0), job("4140", 220, 4.0)]
  edges = [0, 0, 1, 2, 2, 3, 4, 4, 5, 7].flat_map(count => {
    List.filled(3, edge(:worn, batch + List.filled(count, steel_parts(1))))
  })

  tab = open_with([shop_tool(edges)])
  plan_part(tab, "4140", "170", "300")
  expect verdict_record(tab) == ["Run it", usual_line("80.04")]
}

test "it says when the parts that an edge is good for pass the record, though the next doesn't" {
  (edges, material, line) = each(
    (
      finishing_log(),
      "4140",
      "No edge has cut as much 4140 as those 63 parts. The most was 46.99 min at this speed.",
    ),
    (
      batch_end_log(job("304", 200, 2.0)),
      "304",
      "No edge has cut as much 304 as those 42 parts. The most was 6 min at this speed.",
    ),
  )

  tab = open_with([shop_tool(edges)])
  plan_part(tab, material, "200", "2")
  expect verdict_record(tab) == ["Run it", line]
}

test "“Change after” has the line at just the speeds where it passes the record" {
  tab = open_with([shop_tool(finishing_log())])
  plan_part(tab, "4140", "200", "2")
  expect tab.texts(css(".readout dd"))[2] == "128 min"
  expect tab.texts(css(".readout .record")) == [usual_line("46.99")]
  tab.type("Speed to read off", "250")
  expect tab.count(css(".readout .record")) == 0
}

test "a log that settles its curve has no false alarms" {
  at_220 = [14.0, 15.0, 16.0, 16.0, 17.0, 18.0].map(it => edge(:worn, [job("4140", 220, it)]))
  logs: List<(List<Edge>, List<Text>)> = [
    (three_speed_log(), ["170", "200", "228", "270"]),
    (plain_six() + at_220, ["200", "210", "220"]),
  ]
  (edges, speeds) = each(logs)
  tab = open_with([shop_tool(edges)])
  for speed in speeds {
    plan_part(tab, "4140", speed, "2")
    expect tab.texts(css(".readout dd"))[0] == "{speed} m/min"
    expect verdict_record(tab) == ["Run it"] and tab.count(css(".record, .shortfall")) == 0
  }
}

fn verdict_shortfall(tab: BrowserTab) -> List<Text> {
  tab.texts(css(".verdict :is(h3, .shortfall)"))
}

const three_of_ten = "3 of 10 edges wore out sooner on this same work."

test "a go-ahead says when too many edges wore out sooner on the same work" {
  tab = open_with([shop_tool(erratic_log())])
  plan_part(tab, "Casting", "150", "12.5")
  expect verdict_shortfall(tab) == ["Run it", three_of_ten]
  expect tab.has_text(css(".verdict"), "About 3 edges in 100")
  plan_part(tab, "Casting", "150", "12")
  expect verdict_shortfall(tab) == ["Run it"]
  plan_part(tab, "Casting", "150", "45")
  expect verdict_shortfall(tab) == ["Too much for one edge"]
}

test "what the edge has already cut of that work counts" {
  tab = open_with([shop_tool(erratic_log(), singly([casting(1.0, parts: 12)]))])
  plan_part(tab, "Casting", "150", "0.5")
  expect verdict_shortfall(tab) == ["Run it", three_of_ten]
}

test "a plan says so too, though its next part doesn't" {
  tab = open_with([shop_tool(erratic_log())])
  plan_part(tab, "Casting", "150", "1")
  plan_order(tab, "40")
  expect verdict_shortfall(tab) == ["Run it"]
    and tab.texts(css(".plan .shortfall")) == [three_of_ten]
  tab.click("Cancel order")
  plan_order(tab, "12")
  expect plan_record(tab) == [no_change] and tab.count(css(".shortfall")) == 0
}

test "collisions, early breaks and good edges that came out sooner are in neither number" {
  set_time_limit(120s)
  cases: List<(List<Edge>, List<Text>)> = [
    ([edge(:collision, [casting(1.0)]), edge(:broke, [casting(1.0)])], ["Run it", three_of_ten]),
    (List.filled(5, edge(:still_good, [casting(5.0)])), ["Run it", three_of_ten]),
    (List.filled(5, edge(:still_good, [casting(12.0)])), ["Run it"]),
  ]
  (added, lines) = each(cases)
  tab = open_with([shop_tool(erratic_log() + added)])
  plan_part(tab, "Casting", "150", "12.5")
  expect verdict_shortfall(tab) == lines
}

test "it says so where a slower speed wore edges out sooner" {
  slow = [14.0, 15.0, 16.0].map(minutes => edge(:worn, [job("4140", 150, minutes)]))
  tab = open_with([shop_tool(plain_six() + plain_six() + plain_six() + slow)])
  plan_part(tab, "4140", "150", "22")
  expect verdict_shortfall(tab) == ["Run it", "3 of 3 edges wore out sooner on this same work."]
}

test "on drawn logs, no go-ahead that the same work disputes is given in silence" {
  set_time_limit(120s)
  var lines = 0
  for seed in 1..=3 {
    var rng = random.new(seed)
    edges = random_erratic_log(edit rng)
    (tab, learned) = (open_with([shop_tool(edges, [casting(1.0)])]), model_of(edges))
    for minutes in 1..=16 {
      plan_part(tab, "Casting", "150", "{minutes}")
      meant = fell_short(edges, learned, F64(1 + minutes), 10)
      if verdict_shortfall(tab)[0] == "Run it" and meant is some((short, all)) {
        expect verdict_shortfall(tab)[1..]
          == ["{short} of {all} edges wore out sooner on this same work."]
        lines += 1
      } else {
        expect verdict_shortfall(tab).size == 1
      }
    }

    tab.close()
  }

  expect lines > 0
}
