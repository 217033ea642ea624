import test_tabs { css, wait }
import ./steps { add, clock_on_january_8, days_with, in_box, new_line, open, open_with }

with test_tabs

test "the example in README.md is said back as it's shown there" with Clock = clock_on_january_8() {
  tab = open()
  tab.paste(new_line, "bins every Tuesday, a day later after a holiday")
  expect tab.texts(css("form .read-back p, form .read-back li")) == [
    "Bins",
    "Every Tuesday.",
    "It comes a day later if there’s a holiday on that day or earlier in its week, from Monday on.",
    "Next dates",
    "Tuesday, January 12",
    "Wednesday, January 20 (a day later for M. L. King Day)",
    "Tuesday, January 26",
    "Tuesday, February 2",
  ]
  tab.click("Add")
  expect days_with(tab, "Bins") == [5, 12, 20, 26]
}

test "a line is read back before it's added" {
  tab = open()
  tab.type(new_line, "recycling on the first Tuesday except in April, a day later after a holiday")
  expect tab.texts(css("form .meaning p")) == [
    "Recycling",
    "On the first Tuesday of every month.",
    "Not in April.",
    "It comes a day later if there’s a holiday on that day or earlier in its week, from Monday on.",
  ]
  expect tab.texts(css("form .next li")) == [
    "Tuesday, March 2",
    "Tuesday, May 4",
    "Wednesday, June 2 (a day later for Memorial Day)",
    "Wednesday, July 7 (a day later for Fourth of July observed)",
  ]
  expect days_with(tab, "Recycling").is_empty()
}

test "the next dates begin with today, and name another year" {
  tab = open()
  tab.type(new_line, "Ann’s birthday on March 1")
  expect tab.texts(css("form .next li"))[..2] == ["Monday, March 1", "Wednesday, March 1, 2028"]
  tab.type(new_line, "dentist on February 1, 2027")
  expect tab.is_visible("There are none in the next 10 years.")
}

test "her first line replaces the examples, is added once, and is still there next time" {
  tab = open()
  tab.type(new_line, "swim on Wednesdays")
  tab.double_click("Add")
  expect tab.value(new_line) == ""
  tab.reload()
  expect days_with(tab, "Swim") == [3, 10, 17, 24, 31]
  expect tab.count(css(".day > .item")) == 5
}

test "a day's box shows both ends of a bracket" {
  tab = open_with(["dentist (Dr Patel) on March 3"])
  expect in_box(tab, 3) == ["Dentist (Dr Patel)"]
}

test "a half-typed line is only flagged after a pause" {
  tab = open()
  tab.type(new_line, "swim every")
  expect not tab.is_visible(css("mark"))
  wait(2s)
  expect tab.texts(css("mark")) == ["every"]
}

test "a line with two meanings isn't added until she picks one" {
  tab = open_with(["swim on Friday at 9"])
  expect tab.texts(css("mark")) == ["on Friday"] and days_with(tab, "Swim").is_empty()
  tab.click("Write: this Friday")
  expect tab.value(new_line) == "swim this Friday at 9"
  tab.click("Add")
  expect days_with(tab, "Swim, 9:00") == [5]
}

test "tomorrow stays the day that it was" {
  tab = open_with(["dentist tomorrow"])
  wait(48h)
  tab.reload()
  add(tab, "optician tomorrow")
  expect days_with(tab, "Dentist") == [2] and days_with(tab, "Optician") == [4]
}
