import test_tabs { css, open_tab }
import ./rules/logbook { Amount, Order }
import ./rules/samples { edge, job, known_tool, tool_with, with_order, with_setup, with_step }
import ./steps { add_tool, change_edge, delete_tool, open_empty, open_with, remove_examples }

with test_tabs

test "a tool is added, changed and still there after a reload" {
  tab = open_empty()
  add_tool(tab, "Rougher")
  add_tool(tab, "Drill")
  tab.click("Settings")
  tab.type("Price of one edge", "12.5")
  tab.type("Currency sign", "€")
  tab.click("Save tool")
  tab.reload()
  expect tab.texts(css(".rack strong")) == ["Rougher", "Drill"]
  expect tab.texts(css("#setup")) == ["Carbide · General work · €12.50 an edge · €60.00 an hour"]
}

test "a tool needs a name and its prices, and Cancel keeps nothing" {
  tab = open_empty()
  tab.click("Add a tool")
  tab.type("Name", "  ")
  tab.click("Save tool")
  expect tab.is_visible("Give the tool a name.")
  tab.type("Name", "Rougher")
  tab.type("Price of one edge", each("", "-1", "cheap"))
  tab.click("Save tool")
  tab.click("Cancel")
  expect tab.is_visible("Know when to change the edge")
}

test "Undo brings back a deleted tool and opens it, and Redo deletes it again" {
  tab = open_empty()
  add_tool(tab, "Rougher")
  add_tool(tab, "Drill")
  delete_tool(tab)
  expect tab.texts(css("h1")) == ["Rougher"]
  tab.click("Undo")
  expect tab.texts(css("h1")) == ["Drill"]
  tab.click("Redo")
  expect tab.texts(css(".rack strong")) == ["Rougher"]
}

test "Undo can't erase what another tab did" {
  first = open_empty()
  add_tool(first, "Rougher")
  expect not first.is_disabled("Undo")
  add_tool(open_tab("/"), "Drill")
  expect first.texts(css(".rack strong")) == ["Rougher", "Drill"]
  expect first.texts(css("h1")) == ["Rougher"] and first.is_disabled("Undo")
}

test "each tool's advice comes from its own edges, and its own jobs go on it alone" {
  slow = tool_with([edge(:worn, [job("Steel", 30, 40.0)])], current: [job("Steel", 30, 4.0)])
  drill = with_setup(slow, Setup { name: "Drill" })
  tab = open_with([known_tool([job("Steel", 200, 5.0)]), drill])
  tab.type("Speed, m/min", "30")
  expect tab.texts(css(".verdict h3, .cost h3"))
    == ["Outside your logged speeds", "Cheapest at 194 m/min"]

  tab.click(css("[role=tab]", showing: "Drill"))
  expect tab.texts(css(".verdict h3, .cost h3")) == ["Run it", "Cheapest at 30 m/min"]
  tab.click(css("#log"))
  expect tab.texts(css(".rack small")) == ["25% used", "20% used"]
  tab.type("Speed, m/min", "200")
  tab.type("Minutes in the cut", "0.01")
  expect tab.texts(css(".verdict h3")) != ["Run it"]
  expect tab.is_visible("Or slow to 30 m/min to finish it")

  change_edge(tab, "Broke in a collision")
  expect tab.texts(css(".rack small")) == ["25% used", "Fresh edge"]
}

test "two tabs that log on one edge both count every job" {
  first = open_with([known_tool([job("Steel", 200, 2.0)])])
  second = open_tab("/")
  for tab in [first, second, second, first] { tab.click(css("#log")) }
  expect first.texts(css("#used")) == ["50%"] and second.texts(css("#used")) == ["50%"]
}

test "a damaged log is reported" {
  tab = open_empty()
  tab.store(:unsent, "shop", `{"tools": 7}`)
  tab.reload()
  expect tab.has_text(css("[role=alert]"), "couldn't be read")
}

test "the first visit has examples, and removing them leaves one's own tools" {
  tab = open_tab("/")
  expect tab.is_visible("Remove the examples")
  add_tool(tab, "Mine")
  expect tab.texts(css(".rack strong")) == ["CNMG 432 rougher", "12 mm end mill", "Mine"]
  expect not tab.is_visible("Remove the examples")
  tab.click(css("[role=tab]", showing: "end mill"))
  remove_examples(tab)
  tab.reload()
  expect tab.texts(css(".rack strong")) == ["Mine"]
}

test "the example's rougher has an order under way, and the end mill has none" {
  tab = open_tab("/")
  expect tab.texts(css("#made, #ordered")) == ["4 of 40 made", "4140 steel, 2 min at 200 m/min"]
  schedule = tab.texts(css(".plan h3"))
  expect schedule[0].starts_with("Change after parts ")
  tab.click(css("#log"))
  expect tab.is_visible("5 of 40 made") and tab.texts(css(".plan h3")) == schedule
  tab.click(css("[role=tab]", showing: "end mill"))
  expect tab.count(css("#made")) == 0 and tab.is_visible("Plan an order")
}

test "the page fits a phone, even with long names" {
  long = "Precipitation-hardened 17-4PH stainless, condition H900"
  tool = tool_with([edge(:worn, [job(long, 1200, 30.0)])], current: [job(long, 1200, 9.0)])
  tab = if each(true, false) {
    open_tab("/")
  } else {
    ordered = with_order(tool, Order(job(long, 1200, 3.0), 100_000))
    open_with([with_setup(each(tool, ordered), Setup { name: long })])
  }

  tab.resize(360, 740)
  expect tab.count(css(".gauge")) == 1 and not tab.overflows_horizontally(css("html"))
}

test "the wildest log that can be typed still draws, with no broken numbers" {
  set_time_limit(120s)
  (slow, fast) = each((100_000.0, 0.01), (0.01, 100_000.0))
  edges = [
    edge(:worn, [job("Steel", 1, slow, parts: 100_000)]),
    edge(:worn, [job("Steel", 20_000, fast)]),
    edge(:still_good, [job("Steel", 20_000, 100_000.0, parts: 100_000)]),
  ]

  tool = tool_with(edges, current: [job("Steel", 20_000, 500.0)])
  tab = open_with([with_step(tool, each(1, 100))])
  expect tab.count(css(".plot")) == 2 and tab.count(css(".verdict h3")) == 1
  expect not tab.screen().contains("NaN") and not tab.screen().contains("∞")
}

test "so does the wildest order" {
  set_time_limit(120s)
  edges =
    [90, 110].map(speed => edge(:worn, List.filled(9, job("Steel", speed, 1e5, parts: 100_000))))
  most: Amount = each(0, 10_000_000)
  setup = Setup { name: "Wild", edge_price: most, hourly_rate: most, change_minutes: most }
  order = Order(job("Steel", 100, each(0.01, 100_000.0)), 100_000)
  tab = open_with([with_order(with_setup(tool_with(edges), setup), order)])
  expect tab.count(css(".plan dd")) == 4 and tab.count(css(".offer h3")) == 1
  expect not tab.screen().contains("NaN") and not tab.screen().contains("∞")
}

test "random use breaks nothing" {
  set_time_limit(120s)
  open_tab("/").run_random_steps(80)
}
