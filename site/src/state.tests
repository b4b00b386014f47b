// What becomes of the log when the browser can't save it.
import test_tabs { BrowserTab, css, open_tab, wait }
import ./rules/samples { job, known_tool }
import ./steps { change_edge, download_backup, open_with, restore_backup }

with test_tabs

// The saved log has one job on the edge, and the form is ready to log another.
fn open_full() -> BrowserTab {
  tab = open_with([known_tool([job("Steel", 200, 2.0)])])
  tab.set_storage_full(true)
  tab
}

fn is_warned(tab: BrowserTab) -> Bool {
  tab.texts(css("[role=alert]")).any(it => it.contains("download a backup before you close"))
}

fn life_used(tab: BrowserTab) -> Text { tab.texts(css("#used"))[0] }

test "a change that can't be saved is owned up to, and leaves the saved log as it was" {
  set_time_limit(120s)
  tab = open_full()
  before = tab.stored(:unsent, "shop")
  expect before is not none and not is_warned(tab)
  match each("log", "remove", "change", "add") {
    "log" => tab.click(css("#log"))
    "remove" => tab.click("Remove job 1")
    "change" => change_edge(tab, "Worn out")
    else => steps.add_tool(tab, "Drill")
  }

  expect is_warned(tab) and tab.stored(:unsent, "shop") == before
  tab.reload()
  expect life_used(tab) == "10%" and not is_warned(tab)
}

test "the advice counts unsaved jobs, and the warning stays for as long as there are any" {
  tab = open_full()
  tab.click(css("#log"))
  wait(10m)
  expect is_warned(tab) and not tab.is_visible("Dismiss")
  tab.click(css("#log"))
  expect is_warned(tab) and life_used(tab) == "30%"
  tab.click("Undo")
  expect is_warned(tab) and life_used(tab) == "20%"
}

test "the warning is in sight from the bottom of a phone's page" {
  tab = open_full()
  tab.resize(360, 740)
  tab.click("Correct edge 1")
  tab.click("Delete edge")
  (bar, warning) = (tab.bounding_box(css(".top-bar")), tab.bounding_box(css(".unsaved")))
  expect tab.bounding_box(css("h1")).y < 0.0
  expect bar.y + bar.height <= warning.y < 100.0
}

test "once there's room, the next change saves those that came before it too" {
  tab = open_full()
  tab.click(css("#log"))
  tab.set_storage_full(false)
  expect is_warned(tab)
  tab.click(css("#log"))
  expect not is_warned(tab)
  tab.reload()
  expect life_used(tab) == "30%"
}

test "a reload asks first, just if there are changes that couldn't be saved" {
  (tab, is_changed) = (open_full(), each(true, false))
  if is_changed { tab.click(css("#log")) }
  tab.reload()
  expect tab.browser_messages().has("Leave site?") == is_changed
}

test "a backup has the changes that couldn't be saved" {
  tab = open_full()
  tab.click(css("#log"))
  backup = shop.read_backup(download_backup(tab).utf8_lossy()) else panic("it's a backup")
  expect backup.tools.values() == [known_tool(List.filled(2, job("Steel", 200, 2.0)))]
}

test "another tab's save neither drops unsaved jobs in silence nor is erased by them" {
  first = open_full()
  first.click(css("#log"))
  first.set_storage_full(false)
  second = open_tab("/")
  steps.add_tool(second, "Drill")
  first.click(css("#log"))
  expect life_used(first) == "30%" and is_warned(first)
  second.reload()
  expect second.texts(css(".rack strong")) == ["Rougher", "Drill"]
}

test "Undo in a tab with unsaved jobs doesn't erase what another tab has saved since" {
  first = open_full()
  first.click(css("#log"))
  first.set_storage_full(false)
  second = open_tab("/")
  steps.add_tool(second, "Drill")
  first.click(css("#log"))
  first.click("Undo")
  second.reload()
  expect second.texts(css(".rack strong")) == ["Rougher", "Drill"]
  expect life_used(first) == "20%" and is_warned(first)
}

test "nothing that an unsaved tab does erases what another has saved, or ends the warning" {
  set_time_limit(240s)
  first = open_full()
  first.click(css("#log"))
  first.set_storage_full(false)
  second = open_tab("/")
  steps.add_tool(second, "Drill")
  theirs = second.stored(:unsent, "shop")

  // These go through each of the functions that change the log.
  first.click(css("#log"))
  match each("undo", "redo", "add", "delete", "examples", "restore") {
    "undo" => first.click("Undo")
    "redo" => for target in ["Undo", "Redo"] { first.click(target) }
    "add" => steps.add_tool(first, "Tap")
    "delete" => steps.delete_tool(first)
    "examples" => {
      steps.delete_tool(first)
      first.click("Show the examples")
      steps.remove_examples(first)
    }
    else => restore_backup(first, download_backup(first))
  }

  expect second.stored(:unsent, "shop") == theirs and is_warned(first)
}
