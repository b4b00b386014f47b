// What a machinist does on the page, for page tests to share.
import json
import test_tabs { BrowserTab, open_tab }
import ./rules/logbook { Tool }
import ./rules/shop { Shop }

pub fn open_with(tools: [Tool]) -> BrowserTab {
  var saved = Shop()
  for tool in tools { saved.add(tool) }
  tab = open_tab("/")
  tab.store(:unsent, "shop", json.encode(saved))
  tab.reload()
  tab
}

pub fn open_empty() -> BrowserTab { open_with([]) }

pub fn add_tool(tab: BrowserTab, name: Str) {
  tab.click("Add a tool")
  tab.type("Name", name)
  tab.click("Save tool")
}
