// What a restore, or a change in another tab, does to the tool that a tab is on.
import random
import test_tabs { BrowserTab, css, open_tab, wait }
import ./rules/logbook { Setup, Tool }
import ./rules/samples { edge, job, known_tool, tool_with, with_setup }
import ./rules/shop
import ./steps { add_tool, delete_tool, open_with, restore }

with test_tabs

fn tools_named(chosen: [Text]) -> List<Tool> {
  chosen.map(name => with_setup(known_tool(), Setup { name }))
}

fn pick(tab: BrowserTab, name: Str) { tab.click(css("[role=tab]", showing: name)) }

// Both are on the drill.
fn two_tabs() -> (BrowserTab, BrowserTab) {
  (first, second) = (open_with(tools_named(["Rougher", "Drill"])), open_tab("/"))
  for tab in [first, second] { pick(tab, "Drill") }
  (first, second)
}

// The tool that's open, and whatever is said of having moved to it.
fn whereabouts(tab: BrowserTab) -> List<Text> {
  notices = tab.texts(css(".toast[data-kind=warning]"))
  tab.texts(css("h1")) + notices.map(it => Text(it.cut_text("OK").0.trim()))
}

fn type_edge(tab: BrowserTab) {
  tab.click("Add a past edge")
  tab.type("Material of job 1", "Steel")
  tab.type("Speed of job 1", "210")
  tab.type("Minutes of job 1", "17")
  tab.click("Worn out")
}

fn edge_counts(tab: BrowserTab) -> List<Int> {
  saved = shop.read_backup(tab.stored(:unsent, "shop") else "") else return []
  saved.tools.values().map(tool => tool.finished.size)
}

const drill_is_gone = "“Drill” is gone, so this tab opened the first tool, “Rougher”."

test "after a restore, each tab stays on the tool of the same name, with what was typed" {
  set_time_limit(120s)
  (first, second) = two_tabs()
  second.type("Minutes in the cut", "7")
  type_edge(second)
  restore(first, tools_named(["Rougher", "Drill"]))
  expect whereabouts(first) == ["Drill"] and whereabouts(second) == ["Drill"]
  expect second.value("Speed of job 1") == "210" and second.value("Material of job 1") == "Steel"
  second.click("Save edge")
  expect edge_counts(second) == [4, 5] and second.value("Minutes in the cut").to_float() == 7.0
}

test "a tab whose tool is gone says so, and what was typed stays in sight and isn't saved" {
  set_time_limit(120s)
  (first, second) = two_tabs()
  type_edge(second)
  if each(true, false) {
    restore(first, tools_named(["Rougher"]))
    expect whereabouts(first) == ["Rougher", drill_is_gone]
  } else {
    delete_tool(first)
    expect whereabouts(first) == ["Rougher"]
  }

  expect whereabouts(second) == ["Rougher", drill_is_gone]
  second.click("Save edge")
  expect edge_counts(second) == [4] and second.value("Speed of job 1") == "210"
  expect second.has_text(css("dialog form [role=alert]"), "for “Drill”, which was deleted")
}

test "if several tools of the backup have its name, a tab opens the first tool and says so" {
  set_time_limit(120s)
  (first, second) = two_tabs()
  restore(first, tools_named(["Tap", "Drill", "Drill"]))
  for tab in [first, second] {
    expect whereabouts(tab)
      == ["Tap", "Several tools are now called “Drill”, so this tab opened the first tool, “Tap”."]
  }
}

fn rack(tab: BrowserTab) -> List<Text> { tab.texts(css(".rack strong")) }

fn dismiss_notices(tab: BrowserTab) {
  while tab.is_visible("OK") { tab.click("OK") }
}

const names: List<Text> = ["Rougher", "Drill", "Tap", "Reamer"]

// Changes the rack in any way but renaming, and never gives two tools one name.
fn change_rack(tab: BrowserTab, edit rng: random.Rng) {
  dismiss_notices(tab)
  match rng.below(6) {
    0 if rack(tab).size > 1 => {
      pick(tab, rng.sample(rack(tab), 1)[0])
      delete_tool(tab)
    }
    1 if names.first_where(name => not rack(tab).has(name)) is some(name) => add_tool(tab, name)
    2 | 3 if not tab.is_disabled("Undo") => tab.click("Undo")
    4 if not tab.is_disabled("Redo") => tab.click("Redo")
    else => restore(tab, tools_named(rng.sample(names, 1 + rng.below(3))))
  }
}

test "whatever another tab does to the rack, a tab keeps its tool, or says that it's gone" {
  set_time_limit(240s)
  var rng = random.new(each(1..=2))
  (first, second) = two_tabs()
  for _ in 0..12 {
    dismiss_notices(second)
    before = rng.sample(rack(second), 1)[0]
    pick(second, before)
    change_rack(first, edit rng)
    after = rack(second)[0]
    if rack(second).has(before) {
      expect whereabouts(second) == [before]
    } else {
      expect whereabouts(second)
        == [after, "“{before}” is gone, so this tab opened the first tool, “{after}”."]
    }
  }
}

test "a tool that another tab brings back doesn't take the place of the one that's open" {
  first = open_with(tools_named(["Rougher", "Drill"]))
  delete_tool(first)
  second = open_tab("/")
  first.click("Undo")
  second.click(css("#log"))
  expect rack(second) == ["Rougher", "Drill"]
  expect second.texts(css(".rack small")) == ["Fresh edge", "100% used, change it"]
}

test "however a tab came to its tool, it keeps it and its open form as the rack changes" {
  set_time_limit(120s)
  first = open_with(tools_named(["Tap", "Reamer", "Drill"]))
  second = open_tab("/")
  if each(true, false) { pick(second, each("Tap", "Drill")) }
  for _ in 0..2 { delete_tool(first) }

  second.click("Add a past edge")
  for target in ["Undo", "Undo", "Redo"] {
    first.click(target)
    expect second.texts(css("h1")) == ["Drill"] and second.count(css("dialog form")) == 1
  }
}

test "the tab that restores takes its next part from the backup, and Undo leaves it on its tool" {
  set_time_limit(120s)
  tab = open_with(tools_named(["Rougher", "Drill"]))
  pick(tab, "Drill")
  used = known_tool([job("Steel", 200, 5.0)])
  restore(tab, ["Rougher", "Drill"].map(name => with_setup(used, Setup { name })))
  expect tab.value("Minutes in the cut") == "5.00"
  for (step, life_used) in [("Undo", "0%"), ("Redo", "25%")] {
    tab.click(step)
    expect whereabouts(tab) == ["Drill"] and tab.texts(css("#used")) == [life_used]
  }
}

test "a backup that differs only in its order is restored and undone in every tab" {
  set_time_limit(120s)
  (first, second) = two_tabs()
  restore(first, tools_named(["Drill", "Rougher"]))
  for tab in [first, second] { expect rack(tab) == ["Drill", "Rougher"] }
  first.click("Undo")
  for tab in [first, second] {
    expect rack(tab) == ["Rougher", "Drill"] and whereabouts(tab) == ["Drill"]
  }
}

test "a tab that was away is told too, and the notice stays until it's been seen" {
  set_time_limit(120s)
  (first, second) = two_tabs()
  place = second.stored(:session, "open tool") else panic("it's on the drill")
  delete_tool(first)

  // This is the tab as the browser would bring it back, having heard nothing.
  second.store(:session, "open tool", place)
  for _ in 0..2 {
    second.reload()
    wait(10m)
    expect whereabouts(second) == ["Rougher", drill_is_gone]
  }

  if each(true, false) { second.click("OK") } else { add_tool(second, "Tap") }
  expect whereabouts(second).size == 1
  second.reload()
  expect whereabouts(second).size == 1
}

test "a tab doesn't pass in silence from one tool to another of the same name" {
  set_time_limit(120s)
  (first, second) = (open_with(tools_named(["Rougher", "Drill", "Drill"])), open_tab("/"))
  for tab in [first, second] { tab.click(css(".rack [role=tab]:last-of-type")) }
  if each(true, false) {
    delete_tool(first)
    expect whereabouts(second) == ["Rougher", drill_is_gone]
  } else {
    restore(first, tools_named(["Rougher", "Drill"]))
    expect whereabouts(second) == [
      "Drill",
      "This tab opened the only tool that's now called “Drill”. Check that it's yours.",
    ]
  }
}

test "a tab says so when the last tool is gone" {
  (first, second) = (open_with(tools_named(["Drill"])), open_tab("/"))
  delete_tool(first)
  expect whereabouts(second) == ["Know when to change the edge", "“Drill” is gone."]
}

test "a tab keeps the tool that an older page had open" {
  tab = open_with(tools_named(["Rougher", "Drill"]))
  tab.store(:session, "open tool", "2")
  tab.reload()
  expect whereabouts(tab) == ["Drill"]
}

test "an edge that was typed for a tool that's been undone isn't saved on the next one added" {
  set_time_limit(120s)
  (first, second) = (open_with(tools_named(["Rougher"])), open_tab("/"))
  add_tool(first, "Drill")
  pick(second, "Drill")
  type_edge(second)
  first.click("Undo")
  add_tool(first, "Tap")
  second.click("Save edge")
  expect edge_counts(second) == [4, 0] and second.value("Speed of job 1") == "210"
}

test "a correction doesn't replace an edge that a backup has changed" {
  set_time_limit(120s)
  (first, second) = two_tabs()
  second.click("Correct edge 1")
  second.type("Note", "Flank wear")
  other = tool_with([edge(:worn, [job("Brass", 300, 9.0)])])
  restore(first, [with_setup(other, Setup { name: "Drill" })])
  restored = second.stored(:unsent, "shop")
  second.click(each("Save edge", "Delete edge"))
  expect second.stored(:unsent, "shop") == restored and second.value("Note") == "Flank wear"
}
