import test_tabs { css, open_tab }
import ./steps { change_edge, plan_part }

with test_tabs

test "README.md's example runs as it's shown" {
  set_time_limit(120s)
  tab = open_tab("/")
  tab.click("Add a tool")
  tab.type("Name", "Rougher")
  tab.type("Price of one edge", "4.50")
  tab.type("Machine rate an hour", "75")
  expect tab.value("Minutes to change it").to_float() == 2.0
  tab.click("Save tool")
  expect tab.texts(css("#setup")) == ["Carbide · General work · $4.50 an edge · $75.00 an hour"]

  for (speed, minutes) in [("170", "60"), ("200", "30"), ("200", "34"), ("270", "10")] {
    tab.click("Add a past edge")
    tab.type("Material of job 1", "4140")
    tab.type("Speed of job 1", speed)
    tab.type("Minutes of job 1", minutes)
    tab.click("Worn out")
    tab.click("Save edge")
  }

  verdict = css(".verdict :is(h3, p, small, button)")
  plan_part(tab, "4140", "200", "2")
  expect tab.texts(verdict) == [
    "Run it",
    "This edge is good for 12 such parts. Under 1 edge in 100 would be worn out by the end of this one.",
  ]
  expect tab.texts(css(".readout dd"))[..2] == ["200 m/min", "32 min"]
  expect tab.texts(css(".cost h3")) == ["Cheapest at 223 m/min"]

  tab.type("Parts cut", "12")
  tab.click("Log 24 min on this edge")
  expect tab.texts(css("#used")) == ["75%"]
  expect tab.texts(verdict) == [
    "Change the edge first",
    "This part would end past the edge's limit. About 11 edges in 100 would be worn out by the end of this one.",
    "Or slow to 188 m/min to finish it",
  ]

  change_edge(tab, "Removed still good")
  expect tab.count(css(".ending")) == 5 and tab.texts(verdict)[0] == "Run it"
}
