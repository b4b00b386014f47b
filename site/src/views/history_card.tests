import test_tabs { BrowserTab, css, open_tab, wait }
import ../rules/logbook { Edge }
import ../rules/samples { edge, job, known_tool, plain_six, shop_tool, tool_with }
import ../steps { change_edge, open_with }

with test_tabs

fn type_job(tab: BrowserTab, number: Int, material: Str, speed: Str, minutes: Str) {
  tab.type("Material of job {number}", material)
  tab.type("Speed of job {number}", speed)
  tab.type("Minutes of job {number}", minutes)
}

test "each finished edge is listed, newest first, with what it counts for" {
  var tool = known_tool()
  one = job("Steel", 200, 1.0)
  tool.add_edge(edge(:still_good, [one, job("Steel", 200, 1.0, parts: 2), job("Iron", 100, 6.0)]))
  tool.add_edge(edge(:collision, [job("Steel", 250, 3.0)]))
  tab = open_with([tool])
  expect tab.texts(css(".ending .badge"))[..3]
    == ["Broke in a collision", "Removed still good", "Worn out"]
  expect tab.texts(css(".history .minutes"))[..3] == ["3 min", "9 min", "60 min"]
  expect tab.texts(css(".history .figure"))
    == ["Not counted", "≥25%", "100%", "100%", "100%", "100%"]
  expect tab.texts(css(".cuts li"))[1..3]
    == ["Steel 3 × 1 min at 200 m/min", "Iron 6 min at 100 m/min"]
}

test "changing the edge files it with its ending" {
  tab = open_with([tool_with([], current: [job("Steel", 200, 5.0)])])
  expect tab.has_text(css(".history"), "None yet.")
  change_edge(tab, "Broke in the cut")
  expect tab.texts(css(".ending .badge")) == ["Broke in the cut"]
}

test "a past edge is copied in, with one spelling for its material, and is learned from" {
  tab = open_with([tool_with([], current: [job("Brass", 300, 10.0)])])
  tab.click("Add a past edge")
  type_job(tab, 1, "brass", "300", "12")
  tab.click("Add another job")
  tab.click("Add another job")
  type_job(tab, 3, "BRASS ", "300", "18")
  tab.click("Worn out")
  tab.type("Date", "2025-12-01")
  tab.click("Save edge")
  expect tab.count(css(".cuts")) == 0
  tab.click("Drop job 2")
  tab.click("Save edge")
  expect tab.texts(css(".cuts li")) == ["Brass 12 min at 300 m/min", "Brass 18 min at 300 m/min"]
  expect tab.is_visible("Dec 1, 2025") and tab.texts(css("#used")) == ["33%"]
}

test "the form for a past edge says that the order of its jobs matters" {
  tab = open_with([known_tool()])
  tab.click(each("Add a past edge", "Correct edge 4"))
  expect tab.has_text(css("dialog form"), "List the jobs in the order that they were cut.")
}

test "calling a worn edge a collision takes it out of what's learned, as deleting it does" {
  var tool = known_tool([job("Steel", 200, 10.0)])
  tool.add_edge(edge(:worn, [job("Steel", 300, 0.5)]))
  tab = open_with([tool])
  expect tab.texts(css("#used")) != ["50%"] and tab.attribute("Speed to read off", "max") == "300"
  tab.click("Correct edge 5")
  if each(true, false) {
    tab.click("Broke in a collision")
    tab.click("Save edge")
  } else {
    tab.click("Delete edge")
  }

  expect tab.texts(css("#used")) == ["50%"] and tab.attribute("Speed to read off", "max") == "250"
}

test "a good edge in a material with no curve has no share, and deleting it says so" {
  tab = open_with([shop_tool(plain_six() + [edge(:still_good, [job("Brass", 400, 30.0)])])])
  expect tab.texts(css(".history .figure"))[0] == "Unknown"
  tab.click("Correct edge 7")
  tab.click("Delete edge")
  expect tab.is_visible("Deleted edge 7. Undo brings it back.")
  expect tab.count(css("dialog form")) == 0 and tab.count(css(".history .figure")) == 6
}

test "a correction whose material is only a space stays open, and says what's missing" {
  tab = open_with([shop_tool(plain_six())])
  tab.click("Correct edge 6")
  tab.type("Material of job 1", " ")
  tab.click("Save edge")
  expect tab.texts(css("dialog form [role=alert]"))
    == ["Give each job a material, a speed and its minutes."]
  expect tab.is_disabled("Undo")
}

test "a correction that's canceled changes nothing" {
  tab = open_with([known_tool()])
  tab.click("Correct edge 4")
  tab.type("Minutes of job 1", "6")
  tab.click("Cancel")
  expect tab.is_disabled("Undo")
  tab.click("Correct edge 4")
  expect tab.value("Minutes of job 1") == "60.00"
}

test "a second Escape, after the one that closed the suggestions, doesn't lose a typed edge" {
  tab = open_with([known_tool()])
  tab.click("Add a past edge")
  type_job(tab, 1, "Steel", "200", "12")
  tab.click("Add another job")
  tab.type("Material of job 2", "Ir")
  tab.press("escape")
  tab.press("escape")
  expect tab.is_visible("Discard what you've typed?")
  tab.click("Keep it")
  expect tab.value("Speed of job 1") == "200" and tab.value("Material of job 2") == "Ir"
}

test "leaving an edge's form by Escape or a reload asks first, just if something was entered" {
  set_time_limit(240s)
  tab = open_with([known_tool()])
  (form, entry) = each(
    ("Add a past edge", "nothing"),
    ("Add a past edge", "job"),
    ("Correct edge 4", "nothing"),
    ("Correct edge 4", "ending"),
  )

  tab.click(form)
  if entry == "job" { tab.type("Speed of job 1", "210") }
  if entry == "ending" { tab.click("Removed still good") }
  if each(true, false) {
    tab.reload()
    expect tab.browser_messages().has("Leave site?") == (entry != "nothing")
    return
  }

  tab.press_in("Note", "escape")
  if entry != "nothing" { tab.click("Discard") }
  expect tab.count(css("dialog form")) == 0 and tab.is_disabled("Undo")
}

test "a form that was left open doesn't turn another tab's collision back into wear" {
  first = open_with([known_tool()])
  first.click("Correct edge 4")
  first.type("Note", "Flank wear")
  second = open_tab("/")
  second.click("Correct edge 4")
  second.click("Broke in a collision")
  second.click("Save edge")

  first.click(each("Save edge", "Delete edge"))
  expect second.texts(css(".ending"))[0] == "Broke in a collision"
  expect first.has_text(css("dialog [role=alert]"), "changed or deleted in another tab")
  expect first.value("Note") == "Flank wear"
}

test "edges can be found by their note or their ending" {
  var tool = known_tool()
  tool.add_edge(Edge { ..edge(:collision, [job("Steel", 250, 3.0)]), note: "Hit the tailstock" })
  tool.add_edge(edge(:still_good, [job("Steel", 250, 3.0)]))
  tab = open_with([tool])
  (typed, found) = each(("tailstock", "Broke in a collision"), ("removed", "Removed still good"))
  tab.type(css(".history input[type=search]"), typed)
  wait(1s)
  expect tab.texts(css(".ending .badge")) == [found]
}

test "a past edge's job fields have room for what's typed, on a phone too" {
  set_time_limit(120s)
  tab = open_with([known_tool()])
  tab.click("Add a past edge")
  type_job(tab, 1, "304 stainless", "1200", "112.25")
  tab.type("Parts of job 1", "1000")
  for width in [320, 360, 430, 640, 641, 1200] {
    tab.resize(width, 740)
    expect not tab.overflows_horizontally(css("dialog:has(.job-rows)"))
    captions = tab.texts(css(".job-row > span, .job-caption"))
    expect captions == ["Material", "m/min", "Minutes each", "Parts"]
    for field in ["Material", "Speed", "Minutes", "Parts"] {
      expect not tab.overflows_horizontally("{field} of job 1")
    }
  }
}
