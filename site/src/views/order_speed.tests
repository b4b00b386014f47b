import test_tabs { BrowserTab, css }
import ../rules/logbook { Order }
import ../rules/samples {
  broke_after, edge, job, job_shop, plain_six, shop_tool, steel_parts, three_speed_log, with_order,
  with_setup, with_step,
}
import ../steps { log_job, open_with, plan_order, plan_part, set_step }

with test_tabs

fn offer(tab: BrowserTab) -> List<Text> { tab.texts(css(".offer :is(h3, p, button)")) }

fn chart_note(tab: BrowserTab) -> Text { tab.texts(css(".offer small")).join("") }

test "it moves the order and the next part to the speed that's cheapest in whole parts" {
  tab = open_with([shop_tool(three_speed_log())])
  plan_part(tab, "4140", "200", "10")
  plan_order(tab, "20")
  price = "$14.71 a part. Each takes 8.97 min, and an edge finishes 2."
  expect offer(tab) == ["Cheapest for this order: 223 m/min", price, "Move the order to 223 m/min"]
  expect tab.texts(css(".cost h3")) == ["Cheapest at 228 m/min"]
  expect chart_note(tab).starts_with("The chart's cheapest for 4140 is 228 m/min, as ")
  expect chart_note(tab).ends_with("$17.98 a part. Each takes 8.78 min, and an edge finishes 1.")

  tab.click("Move the order to 223 m/min")
  expect (tab.value("Speed, m/min"), tab.value("Minutes in the cut")) == ("223", "8.97")
  expect tab.texts(css(".plan dd")) == ["9", "197.4 min", "$14.71", "$294.25"]
  expect offer(tab) == ["Already at its cheapest speed", price]
  tab.click(css("#log"))
  log_job(tab, "4140", "200", "10")
  expect tab.texts(css("#made, #ordered")) == ["2 of 20 made", "4140, 8.97 min at 223 m/min"]
}

test "a speed is offered where the order's own has no plan" {
  (part, speed, cost) =
    each((job("4140", 200, 30.0), 194, "$45.66"), (job("4140", 150, 12.0), 231, "$13.25"))
  tab = open_with([with_order(shop_tool(three_speed_log()), Order(part, 20))])
  expect tab.count(css(".no-plan")) == 1 and offer(tab)[1].starts_with("{cost} a part")
  tab.click("Move the order to {speed} m/min")
  expect tab.texts(css(".plan dd"))[2] == cost and tab.texts(css(".verdict h3")) == ["Run it"]
}

test "it says when no speed will do, and what's wrong with the chart's if there is one" {
  part = each(job("4140", 200, 60.0), job("Brass", 200, 1.0))
  tab = open_with([with_order(shop_tool(three_speed_log()), Order(part, 20))])
  expect offer(tab)[0] == "No speed will do" and tab.count(css(".offer button")) == 0
  expect chart_note(tab).contains("wouldn't get “Run it”") == (part.material == "4140")
}

test "a tie with the chart's speed is called one, and breaks at 400 don't widen the range" {
  mishaps = [edge(:collision, [job("4140", 400, 1.0)]), broke_after(0.1, speed: 400)]
  free = Setup { ..job_shop(), edge_price: 0, change_minutes: 0 }
  tool = with_setup(shop_tool(three_speed_log() + mishaps[..each(0, 2)]), free)
  tab = open_with([with_order(tool, Order(steel_parts(1), 40))])
  expect offer(tab)[0] == "Cheapest for this order: 269 m/min"
  expect chart_note(tab).contains("is 270 m/min") and chart_note(tab).contains("cost the same")
}

test "the offer follows the settings, and has no note while the chart agrees" {
  agreed = open_with([with_order(shop_tool(plain_six()), Order(steel_parts(1), 40))])
  expect offer(agreed)[0] == "Already at its cheapest speed" and chart_note(agreed) == ""

  tab = open_with([with_order(shop_tool(three_speed_log()), Order(steel_parts(1), 40))])
  tab.click("Settings")
  for field in ["Price of one edge", "Minutes to change it"] { tab.type(field, "0") }
  tab.click("Save tool")
  expect offer(tab)[0] == "Cheapest for this order: 269 m/min"
}

fn order_twenty(step: Int) -> BrowserTab {
  tab = open_with([with_step(shop_tool(three_speed_log()), step)])
  plan_part(tab, "4140", "200", "10")
  plan_order(tab, "20")
  tab
}

test "in steps of 10, it's offered its cheapest round speed, and then no other" {
  tab = order_twenty(10)
  price = "$14.88 a part. Each takes 9.1 min, and an edge finishes 2."
  expect tab.texts(css(".plan dd")) == ["9", "218 min", "$16.00", "$320.00"]
  expect offer(tab)
    == ["Cheapest for this order: 220 m/min, in steps of 10", price, "Move the order to 220 m/min"]
  tab.click("Move the order to 220 m/min")
  expect tab.texts(css("#ordered")) == ["4140, 9.1 min at 220 m/min"]
  expect tab.texts(css(".plan dd")) == ["9", "200 min", "$14.88", "$297.50"]
  expect offer(tab) == ["Already at its cheapest speed, in steps of 10", price]
}

test "in steps of 25, its own speed is cheaper than the chart's" {
  tab = order_twenty(25)
  expect offer(tab) == [
    "Already at its cheapest speed, in steps of 25",
    "$16.00 a part. Each takes 10 min, and an edge finishes 2.",
  ]
  expect chart_note(tab).starts_with("The chart's cheapest for 4140 is 225 m/min, as it counts on ")
  expect chart_note(tab).contains("that speed costs $18.11 a part.")
}

test "an order stays at a speed that isn't round if none is cheaper, and its parts still count" {
  tab = order_twenty(1)
  tab.click("Move the order to 223 m/min")
  set_step(tab, "10")
  expect offer(tab) == [
    "No cheaper speed, in steps of 10",
    "$14.71 a part. Each takes 8.97 min, and an edge finishes 2.",
  ]
  expect chart_note(tab).contains("is 230 m/min, as it keeps to round speeds, counts on ")
  expect (tab.value("Speed, m/min"), tab.value("Minutes in the cut")) == ("223", "8.97")
  expect tab.texts(css(".verdict h3")) == ["Run it"]
  tab.click(css("#log"))
  expect tab.texts(css("#made, #ordered")) == ["1 of 20 made", "4140, 8.97 min at 223 m/min"]
}

test "where only speeds between the steps would do, none is offered, but one can be ordered" {
  tool = with_step(shop_tool(three_speed_log()), 50)
  too_fast = open_with([with_order(tool, Order(job("4140", 200, 30.0), 20))])
  expect offer(too_fast) == [
    "No speed will do, in steps of 50",
    "A fresh edge wouldn't get “Run it” for this part at its own speed, or at any round one.",
  ]
  slowed = open_with([with_order(tool, Order(job("4140", 194, 30.93), 20))])
  expect offer(slowed)[0] == "No cheaper speed, in steps of 50"
}

test "with no round speed within the log, an order keeps its own, and the chart has no note" {
  edges = [194, 198].map(speed => edge(:worn, [job("4140", speed, 30.0)]))
  order = Order(job("4140", 195, 2.0), 20)
  tab = open_with([with_order(with_step(shop_tool(edges), 10), order)])
  expect offer(tab)[0] == "No cheaper speed, in steps of 10" and chart_note(tab) == ""
}
