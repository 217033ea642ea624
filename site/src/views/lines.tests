import test_tabs { BrowserTab, css, wait }
import ../reading/older_saves { OlderLine }
import ./steps {
  add, days_with, in_box, clock_on_january_8, month_shown, open, open_saved, open_with,
}

with test_tabs

fn lines(tab: BrowserTab) -> List<Text> { tab.texts(css(".line h3")) }

test "a line shows its next dates, and she can pick the other weeks" {
  tab = open_with(["bins every other Tuesday"])
  expect tab.texts(css(".line .meaning p"))
    == ["Bins", "Every other week on Tuesday, counting from March 2, 2027."]
  tab.click("Count from a week later")
  expect tab.texts(css(".line .next li"))
    == ["Tuesday, March 9", "Tuesday, March 23", "Tuesday, April 6", "Tuesday, April 20"]
  expect days_with(tab, "Bins") == [9, 23]
}

test "a change of words only counts once it's saved" {
  tab = open_with(["bins on the first Monday"])
  tab.click("Change")
  tab.type("Change the words", "bins on the last Monday")
  tab.click("Leave it as it was")
  expect days_with(tab, "Bins") == [1]
  tab.click("Change")
  expect tab.value("Change the words") == "bins on the first Monday"
  tab.type("Change the words", "bins on the last Monday")
  tab.click("Save")
  expect days_with(tab, "Bins") == [29]
}

test "a flagged line can be kept, and none of it applies until it's mended" {
  tab = open_with(["bins every Tuesday exept March 9"])
  tab.click("Keep it to fix later")
  tab.reload()
  expect tab.texts(css(".line mark")) == ["exept"] and days_with(tab, "Bins").is_empty()
  tab.click("Write: except")
  expect days_with(tab, "Bins") == [2, 16, 23, 30]
}

test "a line with a condition in its name is kept off every day" {
  tab = open_with([
    each(
      "club on Thursdays with Ann, skip Thanksgiving",
      "club, skip Thanksgiving, on Thursdays",
      "club on Thursdays at the hall, no meeting on Thanksgiving",
    ),
  ])
  expect tab.has_text(css("form .flag"), "“except November 25”")
  tab.click("Keep it to fix later")
  expect tab.count(css(".line mark")) == 1 and tab.count(css(".day > .item")) == 0
}

test "a saved line that's now flagged keeps its words and its moves"
    with Clock = clock_on_january_8() {
  // Both lines were accepted when they were saved.
  club = OlderLine {
    id: 7,
    text: "club on Thursdays with Ann, skip Thanksgiving",
    moved: [("2027-01-14", "2027-01-15")],
  }

  tab = open_saved(:before_skips, [club, OlderLine { id: 8, text: "bins every other Tuesday" }])
  expect month_shown(tab) == "January 2027"
  expect lines(tab) == ["club on Thursdays with Ann, skip Thanksgiving", "bins every other Tuesday"]
  expect tab.texts(css(".line mark")) == ["skip"]
  expect tab.is_visible("1 line is not on the calendar yet.")
  expect days_with(tab, "Club").is_empty() and days_with(tab, "Bins") == [12, 26]

  tab.click(css("#line-7 button", text: "Change"))
  tab.type("Change the words", "club on Thursdays with Ann, except November 25")
  tab.click("Save")
  expect not tab.is_visible("1 line is not on the calendar yet.")
  expect days_with(tab, "Club with Ann") == [7, 15, 21, 28]
  for _ in 0..10 { tab.click("Later") }
  expect month_shown(tab) == "November 2027" and days_with(tab, "Club with Ann") == [4, 11, 18]
}

test "one touch marks a flagged range as a time" {
  tab = open_with(["club on Mondays 14 to 16"])
  expect tab.is_visible("If “14 to 16” is a time of day, put “from” before it.")
  tab.click("Write: from 14 to 16")
  tab.click("Add")
  expect days_with(tab, "Club, 2 pm to 4 pm") == [1, 8, 15, 22, 29]
}

test "a saved line gets its number back, and keeps its skipped day"
    with Clock = clock_on_january_8() {
  walk = OlderLine { id: 7, text: "15 minute walk every day", skipped: ["2027-01-14"] }
  tab = open_saved(:before_skips, [walk])
  expect month_shown(tab) == "January 2027"
  for day in 1..=31 {
    walks = in_box(tab, day).filter(entry => entry.contains("walk"))
    expect walks.join("|") == if day == 14 { "" } else { "15 minute walk" }
  }
}

test "a saved line with an unmarked time is flagged, and keeps its move"
    with Clock = clock_on_january_8() {
  club = OlderLine { id: 7, text: "club on Mondays 14.30", moved: [("2027-01-11", "2027-01-12")] }
  tab = open_saved(:before_skips, [club])
  expect lines(tab) == ["club on Mondays 14.30"] and tab.texts(css(".line mark")) == ["14.30"]
  expect tab.is_visible("1 line is not on the calendar yet.")
  expect days_with(tab, "Club").is_empty()

  tab.click("Change")
  tab.type("Change the words", "club on Mondays at 14.30")
  tab.click("Save")
  expect not tab.is_visible("1 line is not on the calendar yet.")
  expect days_with(tab, "Club, 2:30 pm") == [4, 12, 18, 25]
}

test "she can say what counts as a visit" {
  tab = open_with(["Ann tomorrow"])
  expect tab.count(css(".day > .visit")) == 0
  tab.click("A visit or outing")
  expect tab.texts(css(".day > .visit")) == ["Ann"]
}

test "removing and adding can both be undone" {
  tab = open_with(["tea tomorrow", "bins on Mondays"])
  tab.click(css("#line-7 button", text: "Remove"))
  expect lines(tab) == ["bins on Mondays"] and days_with(tab, "Tea").is_empty()
  tab.click("Undo that")
  expect lines(tab) == ["tea tomorrow", "bins on Mondays"]
  tab.click("Undo")
  expect lines(tab) == ["tea tomorrow"]
}

test "two tabs keep each other's lines, and one can't undo over the other" {
  (first, second) = (open(), open())
  add(first, "tea tomorrow")
  add(second, "bins on Mondays")
  expect lines(first) == ["tea tomorrow", "bins on Mondays"]
  expect first.is_disabled("Undo") and not first.is_visible("Undo that")
}

test "a line that couldn't be saved is still shown" {
  tab = open()
  tab.set_storage_full(true)
  add(tab, "tea tomorrow")
  expect lines(tab) == ["tea tomorrow"]
  expect tab.has_text(css("[role=alert].flag"), "couldn’t save")
}

test "a double click counts once" {
  tab = open()

  // These two lines are the same height, so one's Remove slides under the other's.
  expect tab.bounding_box(css("#line-2")).height == tab.bounding_box(css("#line-3")).height
  tab.double_click(css("#line-2 button", text: "Remove"))
  expect lines(tab).size == 5
  tab.double_click(css("#line-1 button", text: "Count from a week later"))
  expect days_with(tab, "Bins") == [9, 23]
}

test "a kept line's “tomorrow” is still that day when she mends it later" {
  tab = open_with([each("dentist tomorrow 10", "dentist tomorow at 10")])
  tab.click("Keep it to fix later")
  wait(72h)
  tab.click(css(".line .flag button:first-child"))
  expect days_with(tab, "Dentist, 10:00") == [2]
}

test "a date that's shifted out of its months is listed with its reason"
    with Clock = clock_on_january_8() {
  tab = open_with([
    "pay the rent on the 1st in January, April, July and October, or the day before if it's a holiday",
  ])
  expect tab.texts(css(".line .next li")) == [
    "Thursday, April 1",
    "Thursday, July 1",
    "Friday, October 1",
    "Friday, December 31 (a day earlier for New Year’s Day)",
  ]
}

test "a saved move comes back, though its old day is ruled out" with Clock = clock_on_january_8() {
  cleaner = OlderLine {
    id: 7,
    text: "cleaner on Fridays except January 15 to 19",
    moved: [("2027-01-15", "2027-01-14")],
  }

  tab = open_saved(:before_skips, [cleaner])
  expect days_with(tab, "Cleaner") == [1, 8, 14, 22, 29]
}

test "a saved move that the new count leaves out is reported" with Clock = clock_on_january_8() {
  rent = OlderLine {
    id: 7,
    text: "rent every 2 months on the 1st in March and April",
    moved: [("2027-04-01", "2027-04-02")],
  }

  tab = open_saved(:before_skips, [rent])
  expect tab.texts(css(".changed p"))
    == ["The entry moved from April 1 to Friday, April 2 has gone from the calendar."]
}

test "one touch gives a day its month" with Clock = clock_on_january_8() {
  tab = open_with(["away June 3-7 and 12 July"])
  expect tab.is_visible("I can’t tell which date “7” goes with. Give each day its month.")
  tab.click("Write: June 7")
  tab.click("Add")
  for _ in 0..5 { tab.click("Later") }
  expect days_with(tab, "Away") == [3, 4, 5, 6, 7]
}
