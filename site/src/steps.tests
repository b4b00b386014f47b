// What a machinist does on the page, for page tests to share.
import json
import test_tabs { BrowserTab, css, open_tab }
import ./rules/logbook { Tool }
import ./rules/shop { Shop }

fn saved_log(tools: [Tool]) -> Text {
  var saved = Shop()
  for tool in tools { saved.add(tool) }
  json.encode(saved)
}

pub fn open_with(tools: [Tool]) -> BrowserTab {
  tab = open_tab("/")
  tab.store(:unsent, "shop", saved_log(tools))
  tab.reload()
  tab
}

pub fn open_empty() -> BrowserTab { open_with([]) }

pub fn add_tool(tab: BrowserTab, name: Str) {
  tab.click("Add a tool")
  tab.type("Name", name)
  tab.click("Save tool")
}

pub fn plan_part(tab: BrowserTab, material: Str, speed: Str, minutes: Str) {
  // Its suggestions need a real browser, which is much slower than the simulated one.
  if tab.value("Material") != material { tab.type("Material", material) }
  tab.type("Speed, m/min", speed)
  tab.type("Minutes in the cut", minutes)
}

pub fn log_job(tab: BrowserTab, material: Str, speed: Str, minutes: Str, parts: Str = "1") {
  plan_part(tab, material, speed, minutes)
  tab.type("Parts cut", parts)
  tab.click(css("#log"))
}

pub fn change_edge(tab: BrowserTab, outcome: Str) {
  tab.click("Change edge")
  tab.click(outcome)
  tab.click("Start a fresh edge")
}

pub fn plan_order(tab: BrowserTab, count: Str) {
  tab.type("Parts ordered", count)
  tab.click("Plan an order")
}

pub fn correct_total(tab: BrowserTab, total: Str) {
  tab.click("Correct the order")
  tab.type("Parts in all", total)
  tab.click("Save order")
}

pub fn set_step(tab: BrowserTab, step: Str) {
  tab.click("Settings")
  tab.type("Speed step", step)
  tab.click("Save tool")
}

pub fn saved_step(tab: BrowserTab) -> Text {
  tab.click("Settings")
  step = tab.value("Speed step")
  tab.click("Cancel")
  step
}

pub fn download_backup(tab: BrowserTab) -> List<u8> {
  for target in ["Backup", "Download a backup", "Close"] { tab.click(target) }
  tab.downloads()[0].body
}

pub fn choose_backup(tab: BrowserTab, contents: [u8]) {
  tab.click("Backup")
  tab.add_file("log.json", "application/json", contents)
  tab.type(css("input[type=file]"), "log.json")
}

pub fn restore_backup(tab: BrowserTab, contents: [u8]) {
  choose_backup(tab, contents)
  tab.click("Replace")
}

pub fn restore(tab: BrowserTab, tools: [Tool]) { restore_backup(tab, saved_log(tools)) }

pub fn delete_tool(tab: BrowserTab) {
  for target in ["Settings", "Delete tool", "Delete"] { tab.click(target) }
}

pub fn remove_examples(tab: BrowserTab) {
  for target in ["Remove the examples", "Remove"] { tab.click(target) }
}
