// Skipping one time of a date. Today is Friday, January 8, 2027.
import test_tabs { BrowserTab, css }
import ./steps { in_box, in_january, clock_on_january_8, new_years_eve, open, open_with, reword }

with test_tabs
with Clock = clock_on_january_8()

const nurse = "nurse on Mondays at 9am and 5pm"

fn touch_at(tab: BrowserTab, day: Int, place: Int) {
  below = place - in_box(tab, day).size
  if below > 0 {
    tab.click(css("#continued-{new_years_eve + day} button:nth-of-type({below})"))
  } else {
    tab.click(css(".day[data-day='{day}'] > button.item:nth-of-type({place})"))
  }
}

fn skip_first(tab: BrowserTab, day: Int, label: Str) {
  touch_at(tab, day, 1)
  tab.click("Skip {label} alone")
}

fn next_dates(tab: BrowserTab) -> List<Text> { tab.texts(css("#line-7 .next li")) }

fn is_quiet(tab: BrowserTab, day: Int) -> Bool {
  tab.count(css(".day.quiet[data-day='{day}']")) == 1
}

test "a date counts until its last time is skipped, and a skip follows its date" {
  tab = open_with([nurse, "lunch on January 11 at noon"])
  expect in_january(tab, 11) == ["Nurse, 9 am", "Lunch, 12 pm", "Nurse, 5 pm"]
  expect next_dates(tab)
    == ["Monday, January 11", "Monday, January 18", "Monday, January 25", "Monday, February 1"]

  skip_first(tab, 18, "9 am")
  expect in_january(tab, 18).filter(it => it.starts_with("Nurse")) == ["Nurse, 5 pm"]
  expect not is_quiet(tab, 18) and next_dates(tab).has("Monday, January 18")

  skip_first(tab, 18, "5 pm")
  expect is_quiet(tab, 18)
  expect next_dates(tab)
    == ["Monday, January 11", "Monday, January 25", "Monday, February 1", "Monday, February 8"]

  skip_first(tab, 25, "9 am")
  touch_at(tab, 25, 1)
  tab.click("A day later")
  expect in_january(tab, 25).is_empty() and in_january(tab, 26) == ["Nurse, 5 pm (moved)"]
  expect tab.texts(css(".changed p")) == [
    "Monday, January 25 is moved to Tuesday, January 26.",
    "Monday, January 18 (9 am) is skipped.",
    "Monday, January 18 (5 pm) is skipped.",
    "Tuesday, January 26 (9 am) is skipped.",
  ]
}

test "a skip is saved, and can be put back or undone" {
  tab = open_with(["drops twice a day on Mondays"])
  touch_at(tab, 11, 2)
  tab.click("Skip 2 of 2 alone")
  expect in_january(tab, 11) == ["Drops, 1 of 2"]
  if each(true, false) {
    tab.reload()
    expect in_january(tab, 11) == ["Drops, 1 of 2"]
    tab.click("Put back January 11 (2 of 2)")
  } else {
    tab.click("Undo")
  }

  expect in_january(tab, 11) == ["Drops, 1 of 2", "Drops, 2 of 2"]
    and tab.count(css(".changed")) == 0
}

test "a skip lasts through rewording while the line has its time" {
  (words, left) = each(
    ("carer on Mondays at 7am, 09:00 and 5pm", "Carer, 7 am|Carer, 5 pm"),
    ("nurse on Mondays at 10am and 5pm", "Nurse, 10 am|Nurse, 5 pm"),
    ("nurse on Mondays at 9am", ""),
    ("nurse on Mondays", "Nurse"),
  )
  tab = open_with([nurse])
  skip_first(tab, 11, "9 am")
  reword(tab, words)
  expect in_january(tab, 11).join("|") == left
  expect tab.is_visible("Put back January 11 (9 am)") == words.contains("9")
}

test "skipping a date takes all its times, and a line with one time has only that" {
  tab = open_with([nurse, "tea tomorrow at 4pm"])
  touch_at(tab, 11, 2)
  expect tab.is_visible("Skip 5 pm alone") and not tab.is_visible("Skip 9 am alone")
  tab.click("Skip it")
  expect in_january(tab, 11).is_empty()
  touch_at(tab, 9, 1)
  expect tab.is_visible("Skip it") and not tab.is_visible("Skip 4 pm alone")
}

test "a moved date that loses its last time is reported, and comes back where she moved it" {
  tab = open_with([nurse])
  touch_at(tab, 11, 1)
  tab.click("A day later")
  skip_first(tab, 12, "9 am")
  expect not tab.has_text(css(".toast"), "has gone")
  skip_first(tab, 12, "5 pm")
  expect tab.has_text(css(".toast"), "“Nurse”, moved to Tuesday, January 12, has gone")
  tab.click("Put back January 12 (9 am)")
  expect in_january(tab, 11).is_empty() and in_january(tab, 12) == ["Nurse, 9 am (moved)"]
}

test "two tabs keep each other's skips, and each other's choice of the chart" {
  first = open_with([nurse])
  second = open()
  touch_at(first, 11, 1)
  touch_at(second, 11, 2)
  first.click("Skip 9 am alone")
  first.click("On the tick chart")
  second.click("Skip 5 pm alone")
  for tab in [first, second] {
    expect tab.count(css(".square")) == 6 and not next_dates(tab).has("Monday, January 11")
  }
}
