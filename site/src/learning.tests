// What the whole page makes of each way that an edge ends, and of edges that cut a set batch.
import test_tabs { BrowserTab, css, wait }
import ./rules/logbook { Edge, Outcome }
import ./rules/samples {
  batch_six, broke_after, broke_in_titanium, edge, five_times, job, mixed_edges, part_by_part,
  plain_six, stainless_parts, steel_parts, titanium, tool_with, touched_titanium_log,
}
import ./steps { change_edge, open_with, plan_part }

with test_tabs

// The edge in the machine has cut six steel parts, and the next is another.
fn open_after(edges: [Edge]) -> BrowserTab {
  open_with([tool_with(edges, current: [steel_parts(6)])])
}

fn figures(tab: BrowserTab) -> List<Text> {
  tab.texts(
    css(".rack small, .figures dd, .verdict h3, .verdict p, .charts figcaption, .readout dd")
  )
}

fn typical_life(tab: BrowserTab) -> Text { tab.texts(css(".readout dd"))[1] }

test "an edge that broke before half a life changes no figure" {
  plain = open_after(plain_six())
  before = figures(plain)
  expect plain.is_visible("Run it") and plain.texts(css("#used")) == ["38%"]
  expect plain.texts(css(".readout dd"))[1..3] == ["32 min", "27 min"]
  expect not plain.screen().contains("early")
  plain.close()
  expect figures(open_after(plain_six() + [broke_after(each(0.2, 15.0))])) == before
}

test "a collision changes no figure, in any material" {
  edges = plain_six() + [edge(:worn, [stainless_parts(10)])]
  crashed = edge(:collision, [job("304", 400, 50.0), job("4140", 90, 0.2)])
  [plain, after] = [edges, edges + [crashed]].map(log => {
    tab = open_after(log)
    in_steel = figures(tab)
    tab.click(css("[role=tab]", text: "304"))
    in_steel + figures(tab)
  }) else panic("there are two")

  expect plain.has("$2.45") and plain.has("$2.26")
  expect after == plain
}

test "a fresh edge isn't advised on the job that a collision cut short" {
  tab = open_with([tool_with(plain_six() + [edge(:collision, [job("4140", 200, 0.2)])])])
  expect tab.has_text(css(".verdict p"), "This edge is good for 13 such parts.")
  expect tab.texts(css(".readout dd"))[3] == "$2.45"
}

test "wherever the page chooses the part, an edge that isn't counted has no say in it" {
  set_time_limit(120s)
  edges = [edge(:worn, [stainless_parts(10)])] + plain_six()
  uncounted = edge(each(Outcome.collision, :broke), [job("304", 170, 0.1), job("4140", 90, 0.2)])
  [plain, after] = [edges, edges + [uncounted]].map(log => {
    tab = open_with([tool_with(log)])
    opened = figures(tab)
    tab.click(css("[role=tab]", text: "304"))
    charted = figures(tab)
    tab.type("Material", "30")
    tab.click(css("[role=option]", text: "304"))
    (opened, charted, figures(tab))
  }) else panic("there are two")

  expect plain.0.has("$2.45") and plain.1.has("$2.26") and plain.2.has("+10%")
  expect after == plain
}

test "an edge that broke after half a life counts as a whole one" {
  tab = open_after(plain_six() + [broke_after(17.0)])
  expect typical_life(tab) == "29 min" and not tab.screen().contains("early")
}

test "an early break doesn't widen the range of speeds" {
  tab = open_with([tool_with(plain_six() + [broke_after(0.2, speed: 300)])])
  plan_part(tab, "4140", "300", "1")
  expect tab.texts(css(".ending .badge"))[0] == "Broke early"
  expect tab.texts(css(".cost h3")) == ["Cheapest at 200 m/min"]
  expect tab.texts(css(".verdict h3")) == ["Outside your logged speeds"]
}

test "a break is a whole life until other edges show that it was early" {
  expect typical_life(open_after([broke_after(10.0)])) == "10 min"
  expect typical_life(open_after([broke_after(10.0)] + plain_six())) == "32 min"
}

test "an early break is owned up to, in its row and beside the verdict" {
  crashed = List.filled(each(0, 1), edge(:collision, [job("4140", 200, 0.2)]))
  tab = open_after(plain_six() + crashed + [broke_after(each(0.2, 15.0))])
  expect tab.texts(css(".verdict .breaks"))
    == ["1 of 7 edges in 4140 broke early. That risk isn't in these figures."]
  expect tab.texts(css(".ending .badge"))[0] == "Broke early"
  expect tab.texts(css(".history .figure"))[0] == "Not counted"
  tab.type(css(".history input[type=search]"), "early")
  wait(1s)
  expect tab.texts(css(".ending .badge")) == ["Broke early"]
}

test "early breaks are counted among the edges that cut the next part's material" {
  others = [
    edge(:worn, [stainless_parts(10)]),
    edge(:still_good, [stainless_parts(2), steel_parts(1)]),
    edge(:broke, [stainless_parts(1), steel_parts(1)]),
    edge(:worn, [job("Brass", 400, 30.0)]),
    broke_after(0.2),
    broke_after(30.0),
  ]
  tab = open_after(plain_six() + others)
  expect tab.has_text(css(".breaks"), "2 of 10 edges in 4140")
  plan_part(tab, "304", "150", "1")
  expect tab.has_text(css(".breaks"), "1 of 3 edges in 304")
  plan_part(tab, "Brass", "400", "1")
  expect tab.count(css(".breaks")) == 0
}

test "breaks are judged afresh as the log changes" {
  tab = open_with([tool_with([broke_after(10.0)], current: [steel_parts(16)])])
  expect tab.texts(css(".ending .badge")) == ["Broke in the cut"]
  change_edge(tab, "Worn out")
  expect tab.texts(css(".ending .badge")) == ["Worn out", "Broke early"]
  tab.click("Undo")
  expect tab.texts(css(".ending .badge")) == ["Broke in the cut"] and tab.count(css(".breaks")) == 0
}

test "another material's costs aren't for the job that an early break cut short" {
  edges = plain_six() + [broke_after(0.2, speed: 300)]
  tab = open_with([tool_with(edges, current: [stainless_parts(1)])])
  tab.click(css("[role=tab]", text: "4140"))

  // That's 2 minutes at $1, and 2 of an edge's 26.6 minutes at $6.
  expect tab.texts(css(".readout dd")) == ["200 m/min", "32 min", "27 min", "$2.45"]
}

fn verdict(tab: BrowserTab) -> Text { tab.texts(css(".verdict h3"))[0] }

// Returns the typical life and "Change after", at the speed of the last job in a material.
fn lives_in(tab: BrowserTab, material: Str) -> (F64, F64) {
  tab.click(css("[role=tab]", text: material))
  minutes = tab.texts(css(".readout dd")).filter_map(it => it.strip_suffix(" min")?.to_float())
  (minutes[0], minutes[1])
}

test "edges that broke further into a material than any other got are whole lives" {
  tab = open_with([tool_with(touched_titanium_log() + broke_in_titanium(each(6, 1)))])
  plan_part(tab, "Titanium", "60", "4")
  expect verdict(tab) == "Too much for one edge" and not tab.screen().contains("early")
}

test "six such breaks give that material a short life, and leave the other's as it was" {
  tab = open_with([tool_with(touched_titanium_log() + broke_in_titanium(6))])
  plan_part(tab, "Titanium", "60", "0.5")
  expect verdict(tab) == "Run it" and 0.9 <= lives_in(tab, "Titanium").0 <= 1.1
  expect lives_in(tab, "4140").1 == 27.0
}

test "a good edge that got further makes them early, until it's corrected to a collision" {
  edges = touched_titanium_log() + broke_in_titanium(6)
  plain = open_with([tool_with(edges)])
  plan_part(plain, "Titanium", "60", "4")
  without = figures(plain)
  plain.close()

  tab = open_with([tool_with(edges + [edge(:still_good, [titanium(10.0)])])])
  plan_part(tab, "Titanium", "60", "4")
  expect verdict(tab) == "Run it"
  expect tab.has_text(css(".breaks"), "6 of 8 edges in Titanium broke early")
  tab.click("Correct edge 14")
  tab.click("Broke in a collision")
  tab.click("Save edge")
  expect figures(tab) == without and not tab.screen().contains("early")
}

fn batch_log() -> List<Edge> {
  each(batch_six(), five_times(batch_six()), five_times(batch_six()).map(part_by_part))
}

test "a fresh edge runs the batch and the start of the next job, and is changed near its end" {
  set_time_limit(120s)
  tab = open_with([tool_with(batch_log())])
  plan_part(tab, "4140", "200", "2")
  for _ in 0..8 {
    expect verdict(tab) == "Run it"
    tab.click(css("#log"))
  }

  plan_part(tab, "304", "150", "1.5")
  for done in 0..6 {
    expect done >= 2 or verdict(tab) == "Run it"
    tab.click(css("#log"))
  }

  expect verdict(tab) == "Change the edge first"
}

test "neither the batch nor the next job is promised far beyond what edges have done" {
  tab = open_with([tool_with(batch_log())])
  expect 7.0 <= lives_in(tab, "304").1 <= 25.0
  expect 16.0 <= lives_in(tab, "4140").1 <= 32.0
  plan_part(tab, "304", "150", "35")
  expect verdict(tab) == "Too much for one edge"
  plan_part(tab, "4140", "200", "40")
  expect verdict(tab) == "Too much for one edge"
}

test "batches that differ a little don't make the last job look gentle" {
  edges = [7, 8, 9].flat_map(steel => [13, 15, 16, 16, 17, 19].map(all => {
    edge(:worn, [steel_parts(steel), stainless_parts(all - steel)])
  }))

  expect 7.0 <= lives_in(open_with([tool_with(edges)]), "304").1 <= 25.0
}

fn finished_at(speed: Int, minutes: F64, counts: [Int]) -> List<Edge> {
  five_times(counts.map(parts => edge(:worn, [
    steel_parts(8),
    job("4140", speed, minutes, parts: parts),
  ])))
}

fn taylors_n(tab: BrowserTab) -> F64 {
  words = tab.texts(css(".life p"))[0]
  words.strip_prefix("Taylor's n is ")?.strip_suffix(".")?.to_float() else panic("it's no number")
}

test "finishing each edge at a slower speed doesn't make that speed look harmless" {
  edges = finished_at(170, 2.4, [8, 11, 13, 13, 15, 18])
  tab = open_with([tool_with(edges, current: [steel_parts(7)])])
  expect verdict(tab) == "Run it" and 0.15 <= taylors_n(tab) <= 0.40
  plan_part(tab, "4140", "170", "2.4")
  expect 25.0 <= lives_in(tab, "4140").1 <= 70.0
}

test "nor does finishing each edge at a faster one" {
  tab = open_with([tool_with(finished_at(240, 1.6, [3, 4, 5, 5, 6, 7]))])
  expect 0.15 <= taylors_n(tab) <= 0.40
}

test "edges that cut only the batch's material settle the split" {
  tab = open_with([tool_with(batch_six() + plain_six())])
  expect 30.0 <= lives_in(tab, "4140").0 <= 34.0 and 21.0 <= lives_in(tab, "304").0 <= 28.0
}

test "the start of the next job is run though every edge ended at the same part" {
  tab = open_with([tool_with(mixed_edges(6), current: [steel_parts(8)])])
  plan_part(tab, "304", "150", "1.5")
  expect verdict(tab) == "Run it"
  tab.click(css("#log"))
  expect verdict(tab) == "Run it"
}

test "logging parts one at a time shows the same figures as logging them together" {
  (count, headline) = each((3, "Run it"), (7, "Change the edge first"))
  tab = open_with([tool_with(batch_six() + plain_six(), current: [steel_parts(8)])])
  plan_part(tab, "304", "150", "1.5")
  tab.type("Parts cut", "{count}")
  tab.click(css("#log"))
  together = figures(tab)
  expect verdict(tab) == headline and tab.count(css(".jobs li")) == 2
  tab.click("Undo")
  for _ in 0..count { tab.click(css("#log")) }
  expect figures(tab) == together and tab.count(css(".jobs li")) == 1 + count
}
