import test_tabs { css }
import ./steps { days_with, in_box, open, open_with, touch }

with test_tabs

test "each date stands under its weekday, whichever day begins the week" {
  (first, column) = each(("Sunday", 3), ("Monday", 2))
  tab = open()
  tab.click("Settings")
  tab.type("Weeks begin on", first)
  tab.click("Done")
  headings = css(".weekdays span")
  expect tab.texts(headings)[0] == first and tab.texts(headings)[column] == "Wednesday"
  third = tab.bounding_box(css(".day[data-day='3']"))
  expect (third.x - tab.bounding_boxes(headings)[column].x).abs() < 2.0
}

test "she chooses how long a quiet stretch is, or not to be told" {
  tab = open_with(["lunch on Thursdays and Sundays"])
  tab.click("Settings")
  tab.type("A long stretch is at least", "3 days")
  expect tab.texts(css(".day.quiet b")).join(" ") == "1 2 3 8 9 10 15 16 17 22 23 24 29 30 31"
  tab.click("Mark long stretches with no visit or outing")
  expect tab.count(css(".day.quiet")) == 0
}

test "the bins follow the holidays that she chooses" {
  tab = open_with(["bins every other Tuesday, a day later after a holiday"])
  tab.click("Settings")
  tab.type("Where you live", "England and Wales")
  expect days_with(tab, "Bins") == [2, 16, 31]
  tab.click(css("label", text: "Easter Monday"))
  expect days_with(tab, "Bins") == [2, 16, 30]

  tab.type("Its name", "Town fair")
  tab.click("Add the holiday")
  expect tab.is_visible("A holiday needs a name and a full date.")
  tab.type("Its date", "2027-03-15")
  tab.click("Add the holiday")
  expect tab.texts(css(".own-holiday p")) == ["Town fair, every March 15"]
  expect in_box(tab, 15) == ["Town fair"] and days_with(tab, "Bins") == [2, 17, 30]
  tab.click("Remove Town fair")
  expect days_with(tab, "Bins") == [2, 16, 30]
}

test "the next dates follow her holidays and her moves, as the calendar does" {
  tab = open_with(["bins every other Tuesday, a day later after a holiday"])
  tab.click("Settings")
  tab.type("Where you live", "England and Wales")
  tab.click("Done")
  touch(tab, 2)
  tab.click("A day earlier")
  expect days_with(tab, "Bins") == [1, 16, 31]
  expect tab.texts(css(".line .next li")) == [
    "Monday, March 1 (moved from March 2)",
    "Tuesday, March 16",
    "Wednesday, March 31 (a day later for Easter Monday)",
    "Tuesday, April 13",
  ]
}
