import test_tabs { css }
import ./steps { days_with, in_box, month_shown, open, open_with, touch }

with test_tabs

const bins = "bins every other Tuesday, a day later after a holiday"

test "touching an entry finds its sentence, and she can go back" {
  tab = open()
  touch(tab, 18)
  expect tab.texts(css(".found h3"))
    == ["choir on the first and third Thursday at 7 pm (an example)"]
  expect tab.is_focused(css(".found")) and tab.texts(css(".which")) == ["Thursday, March 18"]
  expect 0.0 <= tab.bounding_box(css(".found")).y < 100.0
  tab.click("Back to the calendar")
  expect tab.is_focused(css(".day[data-day='18']")) and tab.count(css(".found")) == 0
  expect 0.0 <= tab.bounding_box(css(".day[data-day='18']")).y < 800.0
}

test "moving one leaves the later ones alone, and it can be put back" {
  tab = open_with([bins])
  touch(tab, 2)
  tab.type("Or pick a date:", "2027-03-10")
  tab.click("Move it")
  tab.reload()
  expect days_with(tab, "Bins") == [10, 16, 30]
  expect tab.texts(css(".next li")) == [
    "Wednesday, March 10 (moved from March 2)",
    "Tuesday, March 16",
    "Tuesday, March 30",
    "Tuesday, April 13",
  ]
  touch(tab, 10)
  tab.click("A day later")
  expect tab.texts(css(".changed p")) == ["Tuesday, March 2 is moved to Thursday, March 11."]
  tab.click("Put back March 2")
  expect days_with(tab, "Bins") == [2, 16, 30]
}

test "moving one back by hand leaves no trace" {
  tab = open_with([bins])
  touch(tab, 16)
  tab.click("A day earlier")
  touch(tab, 15)
  tab.click("A day later")
  expect in_box(tab, 16) == ["Bins"] and tab.count(css(".changed")) == 0
}

test "the calendar follows a date into another month, even one that the line leaves out" {
  tab = open_with(["lunch on the last Friday except in April"])
  touch(tab, 26)
  tab.type("Or pick a date:", "2027-04-02")
  tab.click("Move it")
  expect month_shown(tab) == "April 2027" and days_with(tab, "Lunch") == [2]
  tab.click("Earlier")
  expect days_with(tab, "Lunch").is_empty()
}

test "skipping one leaves the rest" {
  tab = open_with([bins])
  touch(tab, 16)
  tab.click("Skip it")
  expect days_with(tab, "Bins") == [2, 30]
  expect tab.texts(css(".changed p")) == ["Tuesday, March 16 is skipped."]
}

test "a date that's blank, unchanged or half typed moves nothing" {
  tab = open_with([bins])
  touch(tab, 16)
  tab.type("Or pick a date:", each("", "2027-03-16", "0027-03-18"))
  tab.click("Move it")
  expect tab.is_visible("Pick a different date first, and check its year.")
  expect days_with(tab, "Bins") == [2, 16, 30]
}

test "rewording the line that she touched takes away a date that it no longer has" {
  tab = open_with([bins])
  touch(tab, 16)
  tab.click("Change")
  tab.type("Change the words", "bins on the first Monday")
  tab.click("Save")
  expect not tab.is_visible("Skip it") and days_with(tab, "Bins") == [1]
}

test "the notice says whether it was moved or skipped" {
  (button, news) = each(("A day later", "Moved to Wednesday, March 17."), ("Skip it", "Skipped."))
  tab = open_with([bins])
  touch(tab, 16)
  tab.click(button)
  expect tab.has_text(css(".toast"), "{news} The others stay put.")
}
