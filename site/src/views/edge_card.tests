import test_tabs { css, open_tab }
import ../rules/samples { job, known_tool, plain_six, shop_tool, steel_parts }
import ../steps { change_edge, log_job, open_with }

with test_tabs

test "each job shows its share of a life, at its own speed and in its own material" {
  tab = open_with([known_tool()])
  log_job(tab, "steel", "200", "2", parts: "2")
  log_job(tab, "Steel", "250", "2")
  log_job(tab, "Iron", "100", "7.75")
  log_job(tab, "Brass", "400", "3")
  tab.reload()
  expect tab.texts(css(".jobs .material")) == ["Steel", "Steel", "Iron", "Brass"]
  expect tab.texts(css(".jobs .cut"))[..2] == ["2 × 2 min at 200 m/min", "2 min at 250 m/min"]
  expect tab.texts(css(".jobs .share")) == ["20%", "24%", "13%", "unknown"]
}

test "a half-filled or mistaken job isn't logged" {
  tab = open_with([known_tool()])
  (material, speed, minutes, parts) = each(
    (" ", "200", "2", "1"),
    ("Steel", "", "2", "1"),
    ("Steel", "0", "2", "1"),
    ("Steel", "200", "-2", "1"),
    ("Steel", "200", "2", "0"),
  )

  log_job(tab, material, speed, minutes, parts: parts)
  expect tab.count(css(".jobs li")) == 0 and tab.is_disabled("Change edge")
}

test "after a batch, the form is ready for one more of the same part" {
  tab = open_with([known_tool()])
  log_job(tab, "Steel", "200", "1.5", parts: "4")
  expect tab.texts(css("#log")) == ["Log 1.5 min on this edge"]
  tab.click(css("#log"))
  tab.click("Remove job 1")
  expect tab.texts(css(".jobs .cut")) == ["1.5 min at 200 m/min"]
}

test "picking a material recalls its last job" {
  tab = open_with([known_tool()])
  tab.type("Material", "ste")
  tab.click(css("[role=option]", text: "Steel"))
  expect (tab.value("Speed, m/min"), tab.value("Minutes in the cut")) == ("250", "8.19")
}

test "only an edge that reached the end of its life teaches one" {
  (outcome, share) = each(
    ("Worn out", "25%"),
    ("Broke in the cut", "25%"),
    ("Broke in a collision", "unknown"),
    ("Removed still good", "unknown"),
  )

  tab = open_with([known_tool()])
  log_job(tab, "Brass", "400", "32")
  change_edge(tab, outcome)
  log_job(tab, "Brass", "400", "8")
  expect tab.texts(css(".jobs .share")) == [share]
}

test "an edge isn't changed until its ending is chosen, and Undo puts it back" {
  tab = open_with([known_tool([job("Steel", 200, 5.0)])])
  tab.click("Change edge")
  expect tab.is_disabled("Start a fresh edge")
  tab.click("Worn out")
  tab.press("escape")
  expect tab.count(css(".jobs li")) == 1
  change_edge(tab, "Worn out")
  expect tab.count(css(".jobs li")) == 0
  tab.click("Undo")
  expect tab.texts(css(".jobs .share")) == ["25%"]
}

test "Change edge adds up what the edge has cut" {
  tab = open_with([shop_tool(plain_six(), [steel_parts(6), job("Brass", 400, 1.0)])])
  tab.click("Change edge")
  expect tab.has_text(css("dialog form"), "It cut for 13 min in 2 jobs.")
}

test "two tabs that change the same edge don't file the next one too" {
  // The next edge may have cut just what the last one did.
  minutes = each("1", "19")
  first = open_with([known_tool([job("Steel", 200, 19.0)])])
  first.click("Change edge")
  first.click("Worn out")
  second = open_tab("/")
  change_edge(second, "Worn out")
  log_job(second, "Steel", "200", minutes)
  first.click("Start a fresh edge")
  expect first.is_visible("This tool was changed in another tab, so nothing was filed.")
  expect first.texts(css(".jobs .cut")) == ["{minutes} min at 200 m/min"]
}

test "Enter in the part's fields only asks, and Enter in the count logs" {
  tab = open_with([known_tool()])
  tab.press_in("Speed, m/min", "enter")
  tab.press_in("Minutes in the cut", "enter")
  expect tab.count(css(".jobs li")) == 0
  tab.press_in("Parts cut", "enter")
  expect tab.count(css(".jobs li")) == 1
}

test "Shift and Enter in the speed doesn't log a part that hasn't been cut" {
  tab = open_with([known_tool()])
  tab.press_in("Speed, m/min", "shift+enter")
  expect tab.count(css(".jobs li")) == 0
}

test "no kind of Enter in any of the part's fields logs it" {
  tab = open_with([known_tool()])
  for field in ["Material", "Speed, m/min", "Minutes in the cut"] {
    for held in ["", "shift+", "ctrl+", "alt+", "meta+", "ctrl+shift+"] {
      tab.press_in(field, "{held}enter")
      expect tab.count(css(".jobs li")) == 0
    }
  }

  expect tab.texts(css("#log")) == ["Log 60 min on this edge"]
}
