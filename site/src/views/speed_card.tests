import test_tabs { BrowserTab, css }
import ../rules/logbook { Amount, Caution, Setup }
import ../rules/samples {
  edge, job, known_tool, plain_six, shop_tool, three_speed_log, with_setup, with_step,
}
import ../steps { open_with, plan_part, set_step }

with test_tabs

fn number_at(tab: BrowserTab, target: Str, attribute: Str) -> F64 {
  tab.attribute(target, attribute)?.to_float() else panic("it's no number")
}

fn points_of(tab: BrowserTab, selector: Str) -> List<(F64, F64)> {
  points = tab.attribute(css(selector), "points") else panic("it has no points")
  points.split(' ').list().map(point => {
    (x, y) = point.cut(',')
    (x.to_float() else panic("it has no x"), y?.to_float() else panic("it has no y"))
  })
}

// Where a tick's own label says that it is. A label sits 4 below its line.
fn height_of(tab: BrowserTab, chart: Str, tick: Str) -> F64 {
  number_at(tab, css("{chart} .value-tick", text: tick), "y") - 4.0
}

fn place_of(tab: BrowserTab, chart: Str, tick: Str) -> F64 {
  number_at(tab, css("{chart} .speed-tick", text: tick), "x")
}

test "the life chart puts edges and its curve where its axes say" {
  var tool = known_tool([job("Steel", 200, 2.0)])
  tool.add_edge(edge(:still_good, [job("Steel", 180, 5.0)]))
  tool.add_edge(edge(:collision, [job("Steel", 220, 5.0)]))
  tab = open_with([tool])
  expect tab.count(css(".life .worn")) == 3 and tab.count(css(".life .at-least")) == 1

  middle = css(".life .worn:nth-of-type(2)")
  expect number_at(tab, middle, "cx") == place_of(tab, ".life", "200")
  expect number_at(tab, middle, "cy").is_near(height_of(tab, ".life", "20"), 0.2)

  curve = points_of(tab, ".life .curve")
  expect curve[0].0 == place_of(tab, ".life", "160")
  expect curve[0].1.is_near(number_at(tab, css(".life .worn:nth-of-type(1)"), "cy"), 0.5)
  expect curve[curve.size - 1].1.is_near(
    number_at(tab, css(".life .worn:nth-of-type(3)"), "cy"),
    0.5,
  )
  expect tab.texts(css(".life h3, .life p"))
    == ["10% faster costs 32% of the life", "Taylor's n is 0.25."]
}

test "the slider reads off life at any logged speed" {
  tab = open_with([known_tool([job("Steel", 200, 2.0)])])
  expect tab.texts(css(".readout dd"))[..3] == ["200 m/min", "20 min", "16 min"]
  tab.type("Speed to read off", "250")
  expect tab.texts(css(".readout dd"))[..2] == ["250 m/min", "8.2 min"]
  plan_part(tab, "Steel", "900", "1")
  expect tab.attribute("Speed to read off", "max") == "250"
  plan_part(tab, "Steel", "160", "1")
  expect tab.texts(css(".readout dd"))[..2] == ["160 m/min", "49 min"]
}

test "the charts follow the next part's material, and another can be picked" {
  tab = open_with([known_tool([job("Brass", 400, 1.0), job("Steel", 200, 2.0)])])
  tab.click(css("[role=tab]", text: "Brass"))
  expect tab.is_visible("There's no curve for Brass until an edge that has cut it wears out.")
  plan_part(tab, "Iron", "100", "1")
  expect tab.texts(css(".readout dd"))[..2] == ["100 m/min", "60 min"]
  expect tab.has_text(css(".life p"), "mostly the handbook's")
  expect tab.has_text(css(".cost"), "It's the only speed so far")
    and tab.count(css(".cost svg")) == 0
}

// The figures here come from a separate implementation of the model.
test "the cheapest speed is named, drawn at the bottom of the curve, and can be used" {
  tab = open_with([known_tool([job("Steel", 240, 2.0, parts: 2)])])
  expect tab.texts(css(".cost h3, .cost p"))
    == ["Cheapest at 194 m/min", "$3.32 a part, which saves 9% on 240 m/min."]
  expect tab.texts(css(".readout dd"))[3] == "$3.64"

  (zero, one) = (height_of(tab, ".cost", "0"), height_of(tab, ".cost", "1"))
  marker = number_at(tab, css(".cheapest"), "cy")
  expect ((zero - marker) / (zero - one)).is_near(3.32, 0.02)
  expect points_of(tab, ".cost .curve").all(point => point.1 <= marker)

  // At 160, the part takes 3 minutes of a machine that costs 1 a minute.
  expect points_of(tab, ".cost .machine")[0].1.is_near(height_of(tab, ".cost", "3"), 0.2)

  tab.click("Use for next part")
  expect (tab.value("Speed, m/min"), tab.value("Minutes in the cut")) == ("194", "2.48")
  expect not tab.is_visible("Use for next part")
}

test "whatever an edge costs, the advice stays within the logged speeds" {
  (price, speed, end) = each(("0", "250", "fastest"), ("500", "160", "slowest"))
  tab = open_with([known_tool([job("Steel", 400, 0.1), job("Steel", 90, 2.0)])])
  tab.click("Settings")
  tab.type("Price of one edge", price)
  tab.type("Minutes to change it", "0.5")
  tab.click("Save tool")
  expect tab.texts(css(".cost h3")) == ["Cheapest at {speed} m/min"]
  expect tab.has_text(css(".cost p"), "That's the {end} in the log, and advice stops there.")
}

test "the cheapest round speed is named and can be used, and the slider reads any speed" {
  (step, title, speed, minutes) = each(
    ("1", "Cheapest at 228 m/min", "228", "1.76"),
    ("10", "Cheapest at 230 m/min, in steps of 10", "230", "1.74"),
    ("20", "Cheapest at 220 m/min, in steps of 20", "220", "1.82"),
    ("25", "Cheapest at 225 m/min, in steps of 25", "225", "1.78"),
  )
  tab = open_with([shop_tool(three_speed_log())])
  plan_part(tab, "4140", "200", "2")
  set_step(tab, step)
  expect tab.texts(css(".cost h3")) == [title] and tab.value("Speed, m/min") == "200"
  tab.type("Speed to read off", "223")
  expect tab.texts(css(".readout dd"))[0] == "223 m/min"
  tab.click("Use for next part")
  expect (tab.value("Speed, m/min"), tab.value("Minutes in the cut")) == (speed, minutes)
  expect not tab.is_visible("Use for next part")
}

test "the round speed is the one that's marked and priced, with no saving on a cheaper part" {
  tab = open_with([with_step(shop_tool(three_speed_log()), 10)])
  plan_part(tab, "4140", "200", "2")
  expect tab.texts(css(".cost p"))[0].starts_with("$2.94 a part, which saves ")
  (left, right) = (place_of(tab, ".cost", "220"), place_of(tab, ".cost", "240"))
  expect number_at(tab, css(".cheapest"), "cx").is_near((left + right) / 2.0, 0.2)
  plan_part(tab, "4140", "228", "1.75")
  expect tab.texts(css(".cost p")) == ["$2.93 a part."]
}

test "it says when the log has no round speed beyond the cheapest" {
  (edge_price, speed_step, speed, note) = each(
    (Amount(0), 20, 260, "That's the fastest round speed within the log, and advice stops there."),
    (500, 20, 180, "That's the slowest round speed within the log, and advice stops there."),
    (500, 100, 200, "It's the only round speed within the log."),
  )
  setup = Setup { name: "Rougher", edge_price, change_minutes: 0, speed_step }
  tab = open_with([with_setup(shop_tool(three_speed_log(), [job("4140", 200, 2.0)]), setup)])
  expect tab.texts(css(".cost h3")) == ["Cheapest at {speed} m/min, in steps of {speed_step}"]
  expect tab.has_text(css(".cost p"), note)
}

test "with no round speed within the log, none is recommended, and the charts still show" {
  (fastest, logged, plots) = each((198, "194–198", 2), (194, "194", 1))
  edges = [194, fastest].map(speed => edge(:worn, [job("4140", speed, 30.0)]))
  tab = open_with([shop_tool(edges, [job("4140", 150, 2.0)])])
  expect tab.is_visible("Use for next part") and tab.count(css(".cheapest")) == plots - 1
  figures = tab.texts(css(".life, .readout dd"))
  set_step(tab, "10")
  expect tab.texts(css(".cost h3")) == ["No speed to recommend, in steps of 10"]
  expect tab.has_text(css(".cost figcaption"), "within the logged {logged} m/min,")
  expect not tab.is_visible("Use for next part") and tab.count(css(".cheapest")) == 0
  expect tab.count(css(".plot")) == plots and tab.texts(css(".life, .readout dd")) == figures
}

test "it says when the cheapest speed needs more than one edge for a part" {
  tab = open_with([known_tool([job("Steel", 200, 2.0)])])
  expect not tab.has_text(css(".cost p"), "more than one edge")
  tab.type("Minutes in the cut", "30")
  expect tab.has_text(css(".cost p"), "more than one edge")
}

test "the band runs from the life at which an edge is changed to as far above the curve" {
  tab = open_with([known_tool([job("Steel", 200, 2.0)])])
  (ten, twenty) = (height_of(tab, ".life", "10"), height_of(tab, ".life", "20"))
  middle = place_of(tab, ".life", "200")

  // The band's outline passes this speed twice, and the axis doubles from 10 to 20.
  nearest = points_of(tab, ".life .band")
    .sorted_by(point => ((point.0 - middle).abs() * 10.0).to_int_clamped())
  [upper, lower] = nearest[..2].map(point => F64(2).pow((ten - point.1) / (ten - twenty)) * 10.0)
    else panic("there are two")
  expect upper.is_near(20.0 / 0.78, 0.6) and lower.is_near(20.0 * 0.78, 0.4)
}

test "what the tool is made of sets the curve until there are two speeds" {
  tab = open_with([known_tool()])
  tab.click("Settings")
  tab.type("Made of", "High-speed steel")
  tab.click("Save tool")
  expect tab.texts(css(".life h3")) == ["10% faster costs 53% of the life"]
}

test "a ceramic tool starts from an n of a half" {
  tab = open_with([shop_tool(plain_six())])
  tab.click("Settings")
  tab.type("Made of", "Ceramic or CBN")
  tab.click("Save tool")
  expect tab.texts(css(".life h3")) == ["10% faster costs 17% of the life"]
  expect tab.has_text(css(".life p"), "Taylor's n is 0.50,")
}

// The spread for steel at 200 is 0.193, so an edge is changed after 13.5 or 17.6 of its 20 minutes.
// A part is 2 minutes at $1, and 2 of those minutes of an edge that costs $6.
test "the time to change after, and the cost of a part, follow the tool's caution" {
  (caution, change_after, cost) =
    each((Caution.finishing, "13 min", "$2.89"), (:roughing, "18 min", "$2.68"))
  tool = with_setup(known_tool([job("Steel", 200, 2.0)]), Setup { name: "Rougher", caution })
  expect open_with([tool]).texts(css(".readout dd")) == ["200 m/min", "20 min", change_after, cost]
}
