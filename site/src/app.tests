import test_tabs { css, open_tab }
import ./steps { add_tool, open_empty }

with test_tabs

test "a tool is added, changed and still there after a reload" {
  tab = open_empty()
  add_tool(tab, "Rougher")
  add_tool(tab, "Drill")
  tab.click("Settings")
  tab.type("Price of one edge", "12.5")
  tab.type("Currency sign", "€")
  tab.click("Save tool")
  tab.reload()
  expect tab.texts(css(".rack strong")) == ["Rougher", "Drill"]
  expect tab.texts(css("#setup")) == ["Carbide · General work · €12.50 an edge · €60.00 an hour"]
}

test "a tool needs a name and its prices, and Cancel keeps nothing" {
  tab = open_empty()
  tab.click("Add a tool")
  tab.type("Name", "  ")
  tab.click("Save tool")
  expect tab.is_visible("Give the tool a name.")
  tab.type("Name", "Rougher")
  tab.type("Price of one edge", each("", "-1", "cheap"))
  tab.click("Save tool")
  tab.click("Cancel")
  expect tab.is_visible("Know when to change the edge")
}

test "Undo brings back a deleted tool and opens it, and Redo deletes it again" {
  tab = open_empty()
  add_tool(tab, "Rougher")
  add_tool(tab, "Drill")
  tab.click("Settings")
  tab.click("Delete tool")
  tab.click("Delete")
  expect tab.texts(css("h1")) == ["Rougher"]
  tab.click("Undo")
  expect tab.texts(css("h1")) == ["Drill"]
  tab.click("Redo")
  expect tab.texts(css(".rack strong")) == ["Rougher"]
}

test "Undo can't erase what another tab did" {
  first = open_empty()
  add_tool(first, "Rougher")
  expect not first.is_disabled("Undo")
  add_tool(open_tab("/"), "Drill")
  expect first.texts(css(".rack strong")) == ["Rougher", "Drill"]
  expect first.texts(css("h1")) == ["Rougher"] and first.is_disabled("Undo")
}

test "a damaged log is reported" {
  tab = open_empty()
  tab.store(:unsent, "shop", `{"tools": 7}`)
  tab.reload()
  expect tab.has_text(css("[role=alert]"), "couldn't be read")
}

test "the first visit has examples, and removing them leaves one's own tools" {
  tab = open_tab("/")
  expect tab.is_visible("Remove the examples")
  add_tool(tab, "Mine")
  expect tab.texts(css(".rack strong")) == ["CNMG 432 rougher", "12 mm end mill", "Mine"]
  expect not tab.is_visible("Remove the examples")
  tab.click(css("[role=tab]", showing: "end mill"))
  tab.click("Remove the examples")
  tab.click("Remove")
  tab.reload()
  expect tab.texts(css(".rack strong")) == ["Mine"]
}
