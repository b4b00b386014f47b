import test_tabs { css, open_tab }
import ../rules/samples { job, known_tool, with_step }
import ../steps { choose_backup, download_backup, open_with, restore_backup, saved_step }

with test_tabs

fn backup_of_known_tool() -> List<u8> {
  download_backup(open_with([with_step(known_tool([job("Steel", 200, 5.0)]), 10)]))
}

test "a backup carries the log to another device, and Undo takes it back" {
  phone = open_tab("/", browser: "phone")
  restore_backup(phone, backup_of_known_tool())
  expect phone.texts(css(".rack strong")) == ["Rougher"] and phone.texts(css("#used")) == ["25%"]
  expect saved_step(phone) == "10"
  phone.click("Undo")
  expect phone.count(css(".rack strong")) == 2
}

test "saying no to a backup keeps the log" {
  phone = open_tab("/", browser: "phone")
  choose_backup(phone, backup_of_known_tool())
  phone.click("Cancel")
  phone.click("Close")
  expect phone.count(css(".rack strong")) == 2
}

test "a file that isn't a sound backup changes nothing" {
  too_slow = backup_of_known_tool().replace(`"speed":200`, `"speed":0`)
  tab = open_tab("/", browser: "phone")
  choose_backup(
    tab,
    if each(true, false) { too_slow } else { concat([each("", "\{}", "shopping")]) },
  )
  expect tab.is_visible("That file isn't a backup from this page, so nothing was changed.")
  expect tab.count(css(".rack strong")) == 2
}
