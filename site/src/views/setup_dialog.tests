import test_tabs { css }
import ../rules/logbook { Order }
import ../rules/samples {
  job, known_tool, plain_six, shop_tool, steel_parts, three_speed_log, with_order, with_setup,
  with_step,
}
import ../steps { add_tool, open_with, saved_step, set_step }

with test_tabs

test "a speed step is a whole number from 1 to 100" {
  tab = open_with([with_step(known_tool(), 5)])
  for step in ["0", "2.5", "101", "-10", ""] {
    set_step(tab, step)
    expect tab.count(css("dialog form")) == 1
    tab.click("Cancel")
    expect saved_step(tab) == "5"
  }

  for step in ["1", "100"] {
    set_step(tab, step)
    expect saved_step(tab) == step
  }
}

test "a step lasts through Undo, Redo and a reload, and the other tools keep theirs" {
  drill = with_setup(known_tool(), Setup { name: "Drill", speed_step: 5 })
  tab = open_with([known_tool(), drill])
  set_step(tab, "10")
  tab.click("Undo")
  expect saved_step(tab) == "1"
  tab.click("Redo")
  tab.reload()
  expect saved_step(tab) == "10"
  tab.click(css("[role=tab]", showing: "Drill"))
  expect saved_step(tab) == "5"
}

test "a new tool's step starts at 1, whatever the open tool's is" {
  tab = open_with([with_step(known_tool(), 10)])
  add_tool(tab, "Drill")
  expect tab.texts(css("h1")) == ["Drill"] and saved_step(tab) == "1"
}

test "a step changes no estimate, verdict or plan, and moves neither the part nor the order" {
  tool = shop_tool(three_speed_log(), [steel_parts(each(6, 13)), job("4140", 223, 1.0)])
  tab = open_with([with_order(tool, Order(job("4140", 223, 8.97), 20))])
  figures = css(".rack, .edge, .verdict :is(h3, p), #ordered, .plan, .life, .readout, .history")
  before = tab.texts(figures)
  set_step(tab, each("10", "100"))
  expect tab.has_text(css(".cost h3"), "in steps of")
  expect before.size >= 9 and tab.texts(figures) == before and tab.value("Speed, m/min") == "223"
}

test "changing the unit changes only the label, and the form says so" {
  tab = open_with([shop_tool(plain_six())])
  warning = "Only the label changes. Logged speeds aren't converted."
  tab.click("Settings")
  expect not tab.is_visible(warning)
  tab.type("Speeds are in", "ft/min")
  expect tab.is_visible(warning)
  tab.click("Save tool")
  expect tab.texts(css(".cost h3")) == ["Cheapest at 200 ft/min"]
  expect tab.has_text(css(".verdict p"), "This edge is good for 13 such parts.")
}

test "the help covers the step" {
  tab = open_with([known_tool()])
  tab.click("How it works")
  expect tab.has_text(css(".help"), "Speed step")
}
