// When a form that replaces part of a tool closes, and when it's refused.
import test_tabs { BrowserTab, css, open_tab }
import ./rules/samples { known_tool, plain_six, shop_tool }
import ./rules/shop
import ./steps { open_with, plan_order }

with test_tabs

table Form | opener: Str         | field: Str          | saver: Str {
  settings | "Settings"          | "Price of one edge" | "Save tool"
  order    | "Correct the order" | "Parts in all"      | "Save order"
  edge     | "Correct edge 6"    | "Note"              | "Save edge"
}

// There's an order of 40, and nothing to undo.
fn open_reloaded() -> BrowserTab {
  tab = open_with([shop_tool(plain_six())])
  plan_order(tab, "40")
  tab.reload()
  tab
}

fn Form.fill(self, tab: BrowserTab, typed: Str) {
  tab.click(@opener)
  tab.type(@field, typed)
}

// What the saved log has for the form's field.
fn Form.saved(self, tab: BrowserTab) -> Text {
  tool =
    shop.read_backup(tab.stored(:unsent, "shop") else "")?.tools.get(1) else panic("it's saved")
  match self {
    :settings => "{tool.setup.edge_price}"
    :order => "{tool.order?.total else 0}"
    :edge => tool.finished[6].note
  }
}

fn has_form(tab: BrowserTab) -> Bool { tab.count(css("dialog form")) == 1 }

test "a form that's saved with nothing changed closes, and leaves nothing to undo" {
  set_time_limit(120s)
  (tab, form) = (open_reloaded(), each(Form.all))
  tab.click(form.opener)
  expect has_form(tab)
  tab.click(form.saver)
  expect not has_form(tab) and tab.is_disabled("Undo")
}

test "if two tabs save the same change, both forms close, and the second has nothing to undo" {
  set_time_limit(120s)
  (form, typed) = each((Form.settings, "9.00"), (:order, "50"), (:edge, "Flank wear"))
  (first, second) = (open_reloaded(), open_tab("/"))
  for tab in [first, second] { form.fill(tab, typed) }
  for tab in [first, second] { tab.click(form.saver) }
  expect not has_form(first) and not has_form(second) and form.saved(second) == typed
  expect not first.is_disabled("Undo") and second.is_disabled("Undo")
}

test "if two tabs save different changes, the second's form stays open and says why" {
  set_time_limit(120s)
  (form, news, advice) = each(
    (Form.settings, "These settings were changed", "how they stand"),
    (:order, "This order was changed", "how it stands"),
    (:edge, "This edge was changed or deleted", "how it stands"),
  )

  (first, second) = (open_reloaded(), open_tab("/"))
  form.fill(first, "50")
  form.fill(second, "60")
  for tab in [first, second] { tab.click(form.saver) }
  expect not has_form(first) and form.saved(second).to_float() == 50.0
  expect second.texts(css("dialog form [role=alert]"))
    == ["{news} in another tab, so this form can't be saved. Cancel to see {advice}."]
}

test "an edge that another tab has deleted isn't said to be deleted again" {
  set_time_limit(120s)
  (first, second) = (open_reloaded(), open_tab("/"))
  for tab in [first, second] { tab.click("Correct edge 6") }
  for tab in [first, second] { tab.click("Delete edge") }
  expect not has_form(first) and has_form(second)
  expect not second.is_visible("Deleted edge 6. Undo brings it back.")
}

test "settings that were left open don't take back another tab's" {
  first = open_with([known_tool()])
  first.click("Settings")
  first.type("Price of one edge", "9")
  second = open_tab("/")
  second.click("Settings")
  second.type("Change edges for", "Finishing: before 2% would wear out")
  second.click("Save tool")

  first.click("Save tool")
  expect second.texts(css("#setup")) == ["Carbide · Finishing · $4.00 an edge · $60.00 an hour"]
  expect first.has_text(css("dialog [role=alert]"), "changed in another tab")
  expect first.value("Price of one edge").to_float() == 9.0
}
