import test_tabs { BrowserTab, css }
import ./steps { open, open_with, touch }

with test_tabs

fn marked(tab: BrowserTab) -> Text { tab.texts(css(".day.quiet .date b")).join(" ") }

test "a long stretch is marked, and a visit that's moved into it breaks it up" {
  tab = open_with(["lunch on Thursdays and Sundays except March 11"])
  expect marked(tab) == "8 9 10 11 12 13"
  expect tab.texts(css(".quiet-note b")) == ["Quiet days: March 8 to 13."]
  touch(tab, 14)
  tab.click("A day earlier")
  expect marked(tab) == "" and tab.count(css(".quiet-note")) == 0
}

test "a calendar with nothing on it isn't called quiet" {
  tab = open()
  expect tab.texts(css(".quiet-note b")) == ["Quiet days: March 7 to 17."]
  tab.click("Clear the examples")
  expect marked(tab) == "" and tab.count(css(".day > .item")) == 0
  expect tab.is_visible("There are none yet. Write your first at the top of the page.")
}

test "she's told of a flagged line before she prints" {
  tab = open_with(["tea tomorrow", "bins most Tuesdays"])
  tab.click("Keep it to fix later")
  expect tab.is_visible("1 line is not on the calendar yet.")
  tab.click("Show me")
  expect tab.is_focused(css(".line[aria-label='bins most Tuesdays']"))
}

test "she's told if what was saved is damaged" {
  tab = open()
  tab.store(:local, "notebook", "\{\"lines\":")
  tab.reload()
  expect tab.is_visible("The lines that were saved in this browser couldn’t be read.")
}
