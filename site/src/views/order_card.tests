import test_tabs { BrowserTab, css, open_tab }
import ../rules/samples { job, plain_six, shop_tool, steel_parts, with_order }
import ../steps { change_edge, log_job, open_with, plan_order, plan_part }

with test_tabs

fn open_forty() -> BrowserTab {
  open_with([with_order(shop_tool(plain_six()), Order(steel_parts(1), 40))])
}

fn made(tab: BrowserTab) -> List<Text> { tab.texts(css("#made")) }

test "an order takes one of the next part, and lasts through a reload, Undo and Redo" {
  tab = open_with([shop_tool(plain_six())])
  plan_part(tab, "4140", "200", "3")
  tab.type("Parts cut", "7")
  plan_order(tab, "40")
  expect tab.texts(css("#made, #ordered")) == ["0 of 40 made", "4140, 3 min at 200 m/min"]
  expect not tab.is_visible("Plan an order")
  tab.click("Undo")
  expect made(tab) == [] and tab.is_visible("Plan an order")
  tab.click("Redo")
  tab.reload()
  expect tab.texts(css("#made, #ordered")) == ["0 of 40 made", "4140, 3 min at 200 m/min"]
}

test "an order needs a part, and a whole count from 1 to 100,000" {
  tab = open_with([shop_tool(plain_six())])
  for count in ["", "0", "2.5", "100001", "100,001"] {
    plan_order(tab, count)
    expect made(tab) == []
  }

  tab.type("Minutes in the cut", "")
  expect tab.is_disabled("Plan an order")
  tab.type("Minutes in the cut", "2")
  plan_order(tab, each("100000", "100,000"))
  expect made(tab) == ["0 of 100,000 made"]
}

test "parts past the total all go on the edge, and a done order makes way for the next" {
  tab = open_forty()
  log_job(tab, "4140", "200", "2", parts: "5")
  expect made(tab) == ["5 of 40 made"] and not tab.is_visible("The order is done")
  log_job(tab, "4140", "200", "2", parts: "50")
  expect made(tab) == ["40 of 40 made"] and tab.is_visible("The order is done")
  expect tab.texts(css(".jobs .cut")) == ["5 × 2 min at 200 m/min", "50 × 2 min at 200 m/min"]
  tab.click("Remove job 2")
  change_edge(tab, "Worn out")
  expect made(tab) == ["40 of 40 made"]
  plan_order(tab, "9")
  expect made(tab) == ["0 of 9 made"]
}

test "a done order is cleared and not canceled, and its parts stay on the edge" {
  tab = open_with([shop_tool(plain_six())])
  plan_order(tab, "1")
  expect tab.is_visible("Cancel order") and not tab.is_visible("Clear order")
  tab.click(css("#log"))
  expect made(tab) == ["1 of 1 made"] and not tab.is_visible("Cancel order")
  tab.click("Clear order")
  expect made(tab) == [] and tab.texts(css("#used")) == ["6%"]
}

test "either number can be corrected, so long as no more are made than ordered" {
  tab = open_forty()
  tab.click("Correct the order")
  tab.type("Made so far", "45")
  tab.click("Save order")
  expect tab.is_visible("The parts made can't be more than the parts in all.")
  expect made(tab) == ["0 of 40 made"]
  tab.type("Parts in all", "60")
  tab.click("Save order")
  expect made(tab) == ["45 of 60 made"] and tab.count(css("dialog, .jobs li")) == 0
}

test "its part can be put back in Next part, and Undo brings back a canceled order" {
  tab = open_forty()
  plan_part(tab, "4140", "150", "9")
  tab.click("Put in Next part")
  tab.click(css("#log"))
  tab.click("Cancel order")
  expect made(tab) == [] and tab.texts(css(".jobs .cut")) == ["2 min at 200 m/min"]
  tab.click("Undo")
  expect made(tab) == ["1 of 40 made"]
}

test "parts count however their material is spelled, though the log has none of it yet" {
  tab = open_with([with_order(shop_tool(plain_six()), Order(job("Free brass", 300, 1.0), 5))])
  expect tab.texts(css(".speed [role=tab]")) == ["4140"]
  log_job(tab, "freeBrass ", "300", "1")
  expect made(tab) == ["1 of 5 made"]
}

test "two tabs' parts all count, and a correction that was left open doesn't take any back" {
  (first, second) = (open_forty(), open_tab("/"))
  for tab in [first, second, first] { tab.click(css("#log")) }
  first.click("Correct the order")
  first.type("Parts in all", "50")
  second.click(css("#log"))
  first.click("Save order")
  expect first.has_text(css("dialog [role=alert]"), "changed in another tab")
  expect made(first) == ["4 of 40 made"] and made(second) == ["4 of 40 made"]
}

// From the rounded time at 223, each of these would come to 10.01 minutes, and wouldn't count.
test "the verdict's and the chart's buttons convert its part from the one first ordered" {
  (edges, minutes, button) = each(
    (plain_six(), 10.0, "Or slow to 200 m/min to finish it"),
    (samples.three_speed_log(), 11.4, "Use for next part"),
  )
  moved = Order { ..Order(job("4140", 200, minutes), 20), speed: 223 }
  tab = open_with([with_order(shop_tool(edges), moved)])
  tab.click("Put in Next part")
  tab.click(button)
  expect tab.value("Minutes in the cut").to_float() == 10.0
  tab.click(css("#log"))
  expect made(tab) == ["1 of 20 made"]
}

test "an order changes no estimate, verdict or chart" {
  tool = shop_tool(samples.three_speed_log(), [steel_parts(each(6, 13))])
  order = Order(each(job("4140", 223, 10.0), job("Brass", 300, 1.0)), 20)
  advice = css(".rack, .edge, .part, .speed")
  without = open_with([tool]).texts(advice)
  tab = open_with([with_order(tool, order)])
  expect without.size == 4 and tab.texts(advice) == without and made(tab) == ["0 of 20 made"]
}
