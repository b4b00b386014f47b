import test_tabs { BrowserTab, css }
import ../rules/samples {
  edge, job, known_tool, mixed_edges, plain_six, shop_tool, stainless_parts, steel_parts,
  three_speed_log, tool_with, with_step,
}
import ../steps { change_edge, open_with, plan_part, set_step }

with test_tabs

fn verdict_words(tab: BrowserTab) -> List<Text> { tab.texts(css(".verdict h3, .verdict p")) }

// The figures here come from a separate implementation of the model. With the known tool, the
// spread for steel at 200 is 0.193, so the limit is 78%.
test "it counts down the parts, says when to change, and starts over with a fresh edge" {
  tab = open_with([known_tool([job("Steel", 200, 3.0, parts: 3)])])
  expect verdict_words(tab) == [
    "Run it",
    "This edge is good for 2 such parts. Under 1 edge in 100 would be worn out by the end of this one.",
  ]
  tab.click(css("#log"))
  expect verdict_words(tab)[1]
    == "It's the last such part for this edge. About 7 edges in 100 would be worn out by the end of this one."
  tab.click(css("#log"))
  expect verdict_words(tab) == [
    "Change the edge first",
    "This part would end past the edge's limit. About 29 edges in 100 would be worn out by the end of this one.",
  ]
  change_edge(tab, "Broke in a collision")
  expect verdict_words(tab)[1].starts_with("This edge is good for 5 such parts.")
}

test "the slower speed that it offers goes in the form, with the longer time, and gets the go-ahead" {
  tab = open_with([known_tool([job("Steel", 200, 12.0)])])
  plan_part(tab, "Steel", "250", "3")
  tab.click("Or slow to 197 m/min to finish it")
  expect (tab.value("Speed, m/min"), tab.value("Minutes in the cut")) == ("197", "3.81")
  expect verdict_words(tab)[0] == "Run it"
}

test "the slower speed is a round one, and the step leaves the verdict and the part alone" {
  (step, speed, minutes) =
    each(("1", "194", "30.93"), ("10", "190", "31.58"), ("25", "175", "34.29"))
  tab = open_with([shop_tool(three_speed_log())])
  plan_part(tab, "4140", "200", "30")
  set_step(tab, step)
  expect verdict_words(tab)[0] == "Too much for one edge" and tab.value("Speed, m/min") == "200"
  tab.click("Or slow to {speed} m/min to finish it")
  expect (tab.value("Speed, m/min"), tab.value("Minutes in the cut")) == (speed, minutes)
  expect verdict_words(tab)[0] == "Run it"
}

test "no slower speed is offered if the round ones that would do are below the log" {
  (step, offers) = each((10, 1), (50, 0))
  tab = open_with([with_step(shop_tool(three_speed_log()), step)])
  plan_part(tab, "4140", "200", "30")
  expect verdict_words(tab)[0] == "Too much for one edge"
    and tab.count(css(".verdict button")) == offers
}

test "it gives no go-ahead outside the logged speeds, or for a part that no edge would finish" {
  tab = open_with([known_tool([job("Steel", 200, 0.1)])])
  plan_part(tab, "Steel", "260", "1")
  expect verdict_words(tab)[0] == "Outside your logged speeds"
    and verdict_words(tab)[1].contains("160–250 m/min")
  expect tab.is_visible("Or slow to 250 m/min to finish it")
  plan_part(tab, "Steel", "160", "60")
  expect verdict_words(tab)[0] == "Too much for one edge" and tab.count(css(".verdict button")) == 0
  tab.type("Speed, m/min", "")
  expect verdict_words(tab) == ["Describe the next part to see whether this edge should finish it."]
}

test "an edge that was still good gives only a least life" {
  good = edge(:still_good, [
    job("Brass", 400, 5.0, parts: 2),
    job("Brass", 400, 20.0),
    job("Brass", 300, 25.0),
  ])
  tab = open_with([tool_with([good, edge(:collision, [job("Brass", 400, 90.0)])])])
  expect verdict_words(tab) == [
    "Can't say yet",
    "No edge has worn out in Brass yet. One lasted at least 30 min at 400 m/min.",
  ]
}

test "it names the material that hides how worn the edge is" {
  tab = open_with([known_tool([job("Brass", 400, 5.0), job("Steel", 200, 1.0)])])
  expect verdict_words(tab)[1]
    == "This edge has cut Brass, where no edge has worn out yet. Check it by eye."
}

test "a tiny part's share and cost don't round to nothing, and its count stops at 999" {
  tab = open_with([shop_tool(plain_six())])
  plan_part(tab, "4140", "200", "0.01")
  expect tab.texts(css(".figures dd"))[1] == "+<1%" and tab.texts(css(".readout dd"))[3] == "$0.015"
  expect verdict_words(tab)[1].starts_with("This edge is good for at least 999 such parts.")
}

test "the chance is a least value if the edge has cut a material with no curve" {
  tab = open_with([shop_tool(plain_six(), [steel_parts(14), job("Brass", 400, 1.0)])])
  plan_part(tab, "4140", "200", "2")
  expect tab.texts(css("#used")) == ["≥88%"] and verdict_words(tab)[0] == "Change the edge first"
  expect verdict_words(tab)[1].contains("At least 33 edges in 100")
}

test "an edge that's far past its life gets no exact figures" {
  tab = open_with([shop_tool(plain_six(), [steel_parts(200)])])
  expect tab.texts(css("#used")) == [">999%"]
  expect verdict_words(tab)[1]
    .ends_with("Nearly every edge would be worn out by the end of this one.")
}

test "it owns up when a material has only been seen in one mix" {
  mixed = edge(:worn, [job("Steel", 200, 10.0), job("Iron", 100, 10.0)])
  expect verdict_words(open_with([tool_with([mixed])])).last()
    == "The log says little about this work so far, so the limit is cautious."
}

test "finishing work moves the limit down, on the gauge and in the verdict and the rack" {
  tab = open_with([known_tool([job("Steel", 200, 2.0, parts: 7)])])
  tab.type("Minutes in the cut", "1")
  expect verdict_words(tab)[0] == "Run it"
  tab.click("Settings")
  tab.type("Change edges for", "Finishing: before 2% would wear out")
  tab.click("Save tool")
  expect verdict_words(tab)[0] == "Change the edge first"
    and tab.texts(css(".figures dd"))[2] == "67%"
  expect tab.texts(css(".rack small")) == ["70% used, change it"]
}

test "a fresh edge runs the first of two jobs that every edge got through" {
  (edge_count, part_count, least, most) = each((6, 6, 13, 20), (30, 6, 13, 20), (1, 5, 10, 18))
  tab = open_with([tool_with(mixed_edges(edge_count))])
  plan_part(tab, "4140", "200", "2")
  change_after = tab.texts(css(".readout dd"))[2].cut(' ').0.to_float() else panic("it's no number")
  expect F64(least) <= change_after <= F64(most)
  for _ in 0..part_count {
    expect verdict_words(tab)[0] == "Run it"
    tab.click(css("#log"))
    expect not tab.has_text(css(".rack small"), "change it")
  }
}

test "an edge that's near the end of both jobs is still changed" {
  tab = open_with([
    tool_with(mixed_edges(each(6, 30)), current: [steel_parts(8), stainless_parts(7)]),
  ])
  expect verdict_words(tab)[0] == "Change the edge first"
}

test "a short part of the second job is no riskier than a longer one" {
  tab = open_with([tool_with(mixed_edges(6), current: [steel_parts(3)])])
  plan_part(tab, "304", "150", each("4.5", "1.5"))
  expect verdict_words(tab)[0] == "Run it" and verdict_words(tab)[1].contains("Under 1 edge in 100")
}
