import test_tabs { BrowserTab, css }
import ../rules/samples { job, known_tool, tool_with }
import ../steps { open_with, plan_part }

with test_tabs

// Reads a style such as "width: 12.5%;", to the nearest percent.
fn percent_in(tab: BrowserTab, selector: Str) -> F64 {
  style = tab.attribute(css(selector), "style") else panic("it has no style")
  ((style.cut(':').1 else "").cut('%').0.trim().to_float() else panic("it's no number")).round()
}

test "the figures and the bar show what's used, what's next and the limit" {
  tab = open_with([known_tool([job("Steel", 200, 3.2), job("Steel", 200, 3.2, parts: 2)])])
  plan_part(tab, "Steel", "200", "4.8")
  expect tab.texts(css(".figures dd")) == ["48%", "+24%", "78%"]
  expect tab.texts(css(".rack small")) == ["48% used"]

  // The bar is 1.6 lives long.
  expect [1, 2, 3].map(n => percent_in(tab, ".gauge .slice:nth-child({n})")) == [10.0, 20.0, 15.0]
  expect percent_in(tab, ".gauge .limit") == 49.0 and percent_in(tab, ".gauge .typical") == 63.0

  // The hill is shaded as far as the end of the next part.
  outline = tab.attribute(css(".gauge .worn"), "points") else ""
  expect outline.cut_last(' ').1?.cut(',').0.to_float()?.round() == 45.0
}

test "shares from different materials add up, and an unknown one makes the sum a least value" {
  jobs = [job("Steel", 250, 2.0), job("Iron", 100, 14.0)]
  expect open_with([known_tool(jobs)]).texts(css("#used")) == ["48%"]
  tab = open_with([known_tool(jobs + [job("Brass", 400, 9.0)])])
  expect tab.texts(css(".figures dd"))[..2] == ["≥48%", "?"]
}

test "the rack warns of an edge that's past its limit" {
  tab = open_with([
    known_tool([job("Steel", 200, 17.0)]),
    known_tool(),
    tool_with([], current: [job("Steel", 9, 1.0)]),
  ])
  expect tab.texts(css(".rack small")) == ["85% used, change it", "Fresh edge", "Still learning"]
}

test "there's no gauge until something has been learned" {
  tab = open_with([tool_with([])])
  expect tab.count(css(".gauge")) == 0 and tab.is_visible("Nothing learned yet")
}

expect hill(Wear { share: 1.0, rivals: [1.0], scatter: 0.2 }, 2.0, 1.0).ends_with(" 50,5.9 50,100")
