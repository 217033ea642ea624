import test_tabs
import ./steps { days_with, open_with, touch }

with test_tabs

test "a copy brings back her lines and her moves" {
  tab = open_with(["bins every other Tuesday"])
  touch(tab, 16)
  tab.click("A day later")
  tab.click("Settings")
  tab.click("Save a copy")
  tab.click("Done")
  tab.click("Remove")
  expect days_with(tab, "Bins").is_empty()
  tab.add_file("copy.json", "application/json", tab.downloads()[0].body)
  tab.click("Settings")
  tab.type("Replace them with a copy", "copy.json")
  expect tab.is_visible("Brought back 1 line.") and days_with(tab, "Bins") == [2, 17, 30]
}

test "the wrong file changes nothing" {
  tab = open_with(["tea tomorrow"])
  tab.add_file("other.json", "application/json", each("\{}", "Dear Ann").bytes)
  tab.click("Settings")
  tab.type("Replace them with a copy", "other.json")
  expect tab.is_visible("That file isn’t a copy from this page, so nothing has changed.")
  expect days_with(tab, "Tea") == [2]
}
