// What the whole page makes of an edge that broke in the cut.
import test_tabs { BrowserTab, css, wait }
import ./rules/logbook { Edge }
import ./rules/samples {
  broke_after, edge, job, plain_six, stainless_parts, steel_parts, tool_with,
}
import ./steps { change_edge, open_with, plan_part }

with test_tabs

// The edge in the machine has cut six steel parts, and the next is another.
fn open_after(edges: [Edge]) -> BrowserTab {
  open_with([tool_with(edges, current: [steel_parts(6)])])
}

fn figures(tab: BrowserTab) -> List<Text> {
  tab.texts(
    css(".rack small, .figures dd, .verdict h3, .verdict p, .charts figcaption, .readout dd")
  )
}

fn typical_life(tab: BrowserTab) -> Text { tab.texts(css(".readout dd"))[1] }

test "an edge that broke before half a life changes no figure" {
  plain = open_after(plain_six())
  before = figures(plain)
  expect plain.is_visible("Run it") and plain.texts(css("#used")) == ["38%"]
  expect plain.texts(css(".readout dd"))[1..3] == ["32 min", "27 min"]
  expect not plain.screen().contains("early")
  plain.close()
  expect figures(open_after(plain_six() + [broke_after(each(0.2, 15.0))])) == before
}

test "an edge that broke after half a life counts as a whole one" {
  tab = open_after(plain_six() + [broke_after(17.0)])
  expect typical_life(tab) == "29 min" and not tab.screen().contains("early")
}

test "an early break doesn't widen the range of speeds" {
  tab = open_with([tool_with(plain_six() + [broke_after(0.2, speed: 300)])])
  plan_part(tab, "4140", "300", "1")
  expect tab.texts(css(".ending .badge"))[0] == "Broke early"
  expect tab.texts(css(".cost h3")) == ["Cheapest at 200 m/min"]
  expect tab.texts(css(".verdict h3")) == ["Outside your logged speeds"]
}

test "a break is a whole life until other edges show that it was early" {
  expect typical_life(open_after([broke_after(10.0)])) == "10 min"
  expect typical_life(open_after([broke_after(10.0)] + plain_six())) == "32 min"
}

test "an early break is owned up to, in its row and beside the verdict" {
  crashed = List.filled(each(0, 1), edge(:collision, [job("4140", 200, 0.2)]))
  tab = open_after(plain_six() + crashed + [broke_after(each(0.2, 15.0))])
  expect tab.texts(css(".verdict .breaks"))
    == ["1 of 7 edges in 4140 broke early. That risk isn't in these figures."]
  expect tab.texts(css(".ending .badge"))[0] == "Broke early"
  expect tab.texts(css(".history .figure"))[0] == "Not counted"
  tab.type(css(".history input[type=search]"), "early")
  wait(1s)
  expect tab.texts(css(".ending .badge")) == ["Broke early"]
}

test "early breaks are counted among the edges that cut the next part's material" {
  others = [
    edge(:worn, [stainless_parts(10)]),
    edge(:still_good, [stainless_parts(2), steel_parts(1)]),
    edge(:broke, [stainless_parts(1), steel_parts(1)]),
    edge(:worn, [job("Brass", 400, 30.0)]),
    broke_after(0.2),
    broke_after(30.0),
  ]
  tab = open_after(plain_six() + others)
  expect tab.has_text(css(".breaks"), "2 of 10 edges in 4140")
  plan_part(tab, "304", "150", "1")
  expect tab.has_text(css(".breaks"), "1 of 3 edges in 304")
  plan_part(tab, "Brass", "400", "1")
  expect tab.count(css(".breaks")) == 0
}

test "breaks are judged afresh as the log changes" {
  tab = open_with([tool_with([broke_after(10.0)], current: [steel_parts(16)])])
  expect tab.texts(css(".ending .badge")) == ["Broke in the cut"]
  change_edge(tab, "Worn out")
  expect tab.texts(css(".ending .badge")) == ["Worn out", "Broke early"]
  tab.click("Undo")
  expect tab.texts(css(".ending .badge")) == ["Broke in the cut"] and tab.count(css(".breaks")) == 0
}

test "another material's costs aren't for the job that an early break cut short" {
  edges = plain_six() + [broke_after(0.2, speed: 300)]
  tab = open_with([tool_with(edges, current: [stainless_parts(1)])])
  tab.click(css("[role=tab]", text: "4140"))

  // That's 2 minutes at $1, and 2 of an edge's 26.6 minutes at $6.
  expect tab.texts(css(".readout dd")) == ["200 m/min", "32 min", "27 min", "$2.45"]
}
