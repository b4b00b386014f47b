import test_tabs { BrowserTab, css, open_tab }
import ../rules/logbook { Edge, Job }
import ../rules/samples {
  broke_after, job, plain_six, shop_tool, steel_parts, three_speed_log, with_order,
}
import ../steps {
  change_edge, correct_total, download_backup, log_job, open_with, plan_order, restore_backup,
}

with test_tabs

fn open_order(edges: [Edge], part: Job, total: Int, current: [Job] = []) -> BrowserTab {
  open_with([with_order(shop_tool(edges, current), Order(part, total))])
}

fn plan_words(tab: BrowserTab) -> List<Text> { tab.texts(css(".plan :is(h3, .why, dd)")) }

test "it gives the changes, the fresh edges, the time and the cost" {
  tab = open_with([shop_tool(plain_six())])
  plan_order(tab, "40")
  expect plan_words(tab) == ["Change after parts 13, 26 and 39", "3", "86 min", "$3.04", "$121.54"]
  correct_total(tab, "39")
  expect plan_words(tab) == ["Change after parts 13 and 26", "2", "82 min", "$3.04", "$118.50"]
  correct_total(tab, "13")
  expect plan_words(tab)[..3] == ["This edge finishes the order, with no change", "0", "26 min"]
}

test "it says why it starts with a change" {
  (done, why) = each(
    (steel_parts(13), "One more part would end past this edge's limit."),
    (job("Brass", 200, 1.0), "This edge has cut Brass, where no edge has worn out yet."),
  )
  tab = open_order(plain_six(), steel_parts(1), 40, current: [done])
  expect plan_words(tab)[..4]
    == ["Change the edge first, then after parts 13, 26 and 39", why, "4", "88 min"]
  correct_total(tab, "13")
  expect plan_words(tab)[0] == "Change the edge first, and the next one finishes the order"
  correct_total(tab, "100")
  expect plan_words(tab)[0] == "Change the edge first, then after part 13, and then every 13"
}

test "it follows the log, through Undo, a reload and a backup, until the order is done" {
  set_time_limit(120s)
  tab = open_order(plain_six(), steel_parts(1), 40)
  log_job(tab, "4140", "200", "2", parts: "5")
  after_five: List<Text> = ["Change after parts 13, 26 and 39", "3", "76 min", "$3.04", "$106.35"]
  expect plan_words(tab) == after_five and tab.is_visible("Cost of the 35 left")
  log_job(tab, "4140", "200", "4")
  expect plan_words(tab)[0] == "Change after parts 11, 24 and 37" and tab.is_visible("5 of 40 made")
  tab.click("Undo")
  expect plan_words(tab) == after_five
  tab.reload()
  expect plan_words(tab) == after_five

  phone = open_tab("/", browser: "phone")
  restore_backup(phone, download_backup(tab))
  expect plan_words(phone) == after_five and phone.is_visible("5 of 40 made")
  log_job(phone, "4140", "200", "2", parts: "50")
  expect plan_words(phone) == [] and phone.is_visible("40 of 40 made")
}

test "it follows the settings and the finished edges" {
  tab = open_order(plain_six(), steel_parts(1), 40, current: [steel_parts(6)])
  expect plan_words(tab) == ["Change after parts 7, 20 and 33", "3", "86 min", "$3.04", "$121.54"]
  tab.click("Settings")
  tab.type("Minutes to change it", "6.8")
  tab.click("Save tool")
  expect plan_words(tab)[1..] == ["3", "100.4 min", "$3.50", "$140.00"]

  // An edge that wore out after 6 parts shortens the others' limit.
  change_edge(tab, "Worn out")
  per_edge = tab.texts(css(".verdict p"))[0].words().list()[5]
  expect per_edge != "13" and plan_words(tab)[0].starts_with("Change after parts {per_edge}, ")
}

test "a long list of changes is shortened" {
  tiny = open_order(plain_six(), job("4140", 200, 0.01), 100_000)
  expect plan_words(tiny)[..3]
    == ["Change after part 2,663, and then every 2,663", "37", "1,074 min"]
  expect plan_words(open_order(three_speed_log(), job("4140", 200, 10.0), 20))
    == ["Change after part 2, and then every 2", "9", "218 min", "$16.00", "$320.00"]
  expect plan_words(open_order(plain_six(), job("4140", 200, 20.0), 100_000))[..2]
    == ["Change after part 1, and then every part", "99,999"]
}

test "an order with no plan is kept, and says why as the verdict would" {
  (part, headline, why) = each(
    (job("4140", 200, 30.0), "Too much for one edge", "Even a fresh edge would pass its limit."),
    (job("4140", 150, 12.0), "Outside your logged speeds", "it was learned at 170–270 m/min"),
    (job("Brass", 200, 1.0), "Can't say yet", "No edge has worn out in Brass yet."),
  )
  tab = open_order(three_speed_log(), part, 20, current: [steel_parts(13)])
  expect plan_words(tab).size == 2 and tab.is_visible("0 of 20 made")
  expect plan_words(tab)[0] == "No plan: {headline}" and plan_words(tab)[1].contains(why)
}

test "it has the note on early breaks" {
  tab = open_order(three_speed_log() + [broke_after(0.1, speed: 400)], steel_parts(1), 40)
  expect tab.texts(css(".plan .breaks"))
    == ["1 of 13 edges in 4140 broke early. That risk isn't in these figures."]
}

test "so has an order with no plan" {
  tab = open_order(three_speed_log() + [broke_after(0.1, speed: 400)], job("4140", 200, 30.0), 40)
  expect tab.texts(css(".plan :is(h3, .breaks)")) == [
    "No plan: Too much for one edge",
    "1 of 13 edges in 4140 broke early. That risk isn't in these figures.",
  ]
}
