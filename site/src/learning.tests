// What the whole page makes of an edge that broke in the cut.
import test_tabs { BrowserTab, css }
import ./rules/logbook { Edge }
import ./rules/samples { broke_after, edge, job, plain_six, steel_parts, tool_with }
import ./steps { open_with, plan_part }

with test_tabs

// The edge in the machine has cut six steel parts, and the next is another.
fn open_after(edges: [Edge]) -> BrowserTab {
  open_with([tool_with(edges, current: [steel_parts(6)])])
}

fn figures(tab: BrowserTab) -> List<Text> {
  tab.texts(
    css(".rack small, .figures dd, .verdict h3, .verdict p, .charts figcaption, .readout dd")
  )
}

fn typical_life(tab: BrowserTab) -> Text { tab.texts(css(".readout dd"))[1] }

test "an edge that broke before half a life changes no figure" {
  plain = open_after(plain_six())
  before = figures(plain)
  expect plain.is_visible("Run it") and plain.texts(css("#used")) == ["38%"]
  expect plain.texts(css(".readout dd"))[1..3] == ["32 min", "27 min"]
  plain.close()
  expect figures(open_after(plain_six() + [broke_after(each(0.2, 15.0))])) == before
}

test "an edge that broke after half a life counts as a whole one" {
  expect typical_life(open_after(plain_six() + [broke_after(17.0)])) == "29 min"
}

test "an early break doesn't widen the range of speeds" {
  tab = open_with([tool_with(plain_six() + [broke_after(0.2, speed: 300)])])
  plan_part(tab, "4140", "300", "1")
  expect tab.texts(css(".cost h3")) == ["Cheapest at 200 m/min"]
  expect tab.texts(css(".verdict h3")) == ["Outside your logged speeds"]
}

test "a break is a whole life until other edges show that it was early" {
  expect typical_life(open_after([broke_after(10.0)])) == "10 min"
  expect typical_life(open_after([broke_after(10.0)] + plain_six())) == "32 min"
}
