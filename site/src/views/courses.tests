// Courses, in the calendar's boxes. Today is Friday, January 8, 2027, and January 18 and
// February 15 are holidays.
import test_tabs { BrowserTab, css, wait }
import ../reading/older_saves { OlderLine }
import ./steps {
  days_by_month, clock_on_january_8, new_line, open, open_saved, open_with, reword, touch,
}

with test_tabs
with Clock = clock_on_january_8()

fn last_said(tab: BrowserTab, within: Str = ".line") -> Text {
  tab.texts(css("{within} .meaning p")).last() else "nothing"
}

test "a course is said back before it's added and afterwards, and is on just its dates" {
  set_time_limit(120s)
  (line, name, in_months, total) = each<(Str, Str, List<List<Int>>, Str)>(
    (
      "physio on Mondays for 6 sessions",
      "Physio",
      [[], [11, 18, 25], [1, 8, 15], []],
      "6 dates in all, ending on Monday, February 15",
    ),
    (
      "physio for six Mondays",
      "Physio",
      [[], [11, 18, 25], [1, 8, 15], []],
      "6 dates in all, ending on Monday, February 15",
    ),
    (
      "physio for 6 visits on Mondays",
      "Physio",
      [[], [11, 18, 25], [1, 8, 15], []],
      "6 dates in all, ending on Monday, February 15",
    ),
    (
      "physio on Mondays for 6 sessions except on holidays",
      "Physio",
      [[], [11, 25], [1, 8, 22], [1]],
      "6 dates in all, ending on Monday, March 1",
    ),
    (
      "physio on Mondays for 6 sessions except January 25",
      "Physio",
      [[], [11, 18], [1, 8, 15, 22], []],
      "6 dates in all, ending on Monday, February 22",
    ),
    (
      "nurse on Mondays and Thursdays at 10am starting January 14 for 5 visits",
      "Nurse, 10 am",
      [[], [14, 18, 21, 25, 28], [], []],
      "5 dates in all, ending on Thursday, January 28",
    ),
    (
      "radiotherapy on weekdays starting January 11 for 15 sessions except on holidays",
      "Radiotherapy",
      [[], [11, 12, 13, 14, 15, 19, 20, 21, 22, 25, 26, 27, 28, 29], [1], []],
      "15 dates in all, ending on Monday, February 1",
    ),
    (
      "physio on Mondays for 2 sessions, a day later after a holiday",
      "Physio",
      [[], [11, 19], [], []],
      "2 dates in all, ending on Tuesday, January 19",
    ),
  )
  tab = open()
  tab.paste(new_line, line)
  expect last_said(tab, within: "form") == "It has {total}, 2027."
  tab.click("Add")
  expect last_said(tab) == "It has {total}, 2027." and days_by_month(tab, name) == in_months
}

test "a course can be counted from a week later" {
  tab = open_with(["cleaner every other Friday for 3 visits"])
  expect days_by_month(tab, "Cleaner") == [[], [8, 22], [5], []]
  tab.click("Count from a week later")
  expect days_by_month(tab, "Cleaner") == [[], [15, 29], [12], []]
  expect last_said(tab) == "It has 3 dates in all, ending on Friday, February 12, 2027."
}

test "neither a later day nor new words restart a course" {
  set_time_limit(120s)
  first = open_with(["physio on Mondays for 6 sessions"])
  first.close()
  wait(288h)
  tab = open()
  expect days_by_month(tab, "Physio") == [[], [11, 18, 25], [1, 8, 15], []]
  expect tab.texts(css(".line .next li")).first() == "Monday, January 25"
  for line in ["physio on Mondays for 8 sessions", "physio for eight Mondays"] {
    reword(tab, line)
    expect days_by_month(tab, "Physio") == [[], [11, 18, 25], [1, 8, 15, 22], [1]]
  }

  // One that she missed can still be made up.
  reword(tab, "physio for 6 Mondays except January 18, 2027")
  expect days_by_month(tab, "Physio") == [[], [11, 25], [1, 8, 15, 22], []]
}

test "a course that can't be applied is flagged, and isn't added" {
  (line, advice) = each(
    ("physio on Mondays for 1 session", "from 2 to 99"),
    ("physio on Mondays for 100 sessions", "from 2 to 99"),
    ("physio on Mondays for 6 sessions until March 1", "ends by itself"),
    ("physio on Mondays for 6 sessions for 6 weeks", "ends by itself"),
    ("pay for 6 sessions on March 3", "needs a repeat"),
    ("nurse on Mondays at 9am and 5pm for 6 visits", "one time a day"),
    ("physio on Mondays 6 times", "I don’t understand"),
    ("physio for 6 sessions", "When is it?"),
    ("lunch every December 25 for 3 visits except on holidays", "can’t find 3 dates"),
  )
  tab = open_with([line])
  expect tab.value(new_line) == line and tab.texts(css("form .flag")).join("").contains(advice)
}

test "a count in a name, and a length, are as they were" {
  tab = open_with(["physio, 6 sessions, on Mondays"])
  expect days_by_month(tab, "Physio, 6 sessions")
    == [[7, 14, 21, 28], [4, 11, 18, 25], [1, 8, 15, 22], [1, 8, 15, 22, 29]]
  reword(tab, "physio on Mondays for 6 weeks except on holidays")
  expect days_by_month(tab, "Physio") == [[], [11, 25], [1, 8], []]
}

test "a course is counted again when she changes her holidays" {
  tab = open_with(["physio on Mondays for 6 sessions except on holidays"])
  tab.click("Settings")
  tab.click("M. L. King Day")
  tab.press("escape")
  expect days_by_month(tab, "Physio") == [[], [11, 18, 25], [1, 8, 22], []]
  expect last_said(tab) == "It has 6 dates in all, ending on Monday, February 22, 2027."
}

test "moving or skipping one date changes no other, and the line says what she's left with" {
  set_time_limit(120s)
  tab = open_with(["physio for 3 Mondays"])
  touch(tab, 11)
  tab.click("A day later")
  expect last_said(tab) == "It has 3 dates in all, ending on Monday, January 25, 2027."
  touch(tab, 25)
  tab.click("A day later")
  expect last_said(tab)
    == "With your changes, it has 3 dates in all, ending on Tuesday, January 26, 2027."
  touch(tab, 18)
  tab.click("Skip it")
  expect days_by_month(tab, "Physio") == [[], [12, 26], [], []]
  expect last_said(tab)
    == "With your changes, it has 2 dates in all, ending on Tuesday, January 26, 2027."

  // Naming the skipped date makes it up.
  reword(tab, "physio for 3 Mondays except January 18")
  expect days_by_month(tab, "Physio") == [[], [12, 26], [1], []]
  expect last_said(tab) == "It has 3 dates in all, ending on Monday, February 1, 2027."
}

test "a moved entry that outlasts its own day is an extra one, and the line says so" {
  tab = open_with(["physio for 3 Mondays"])
  touch(tab, 18)
  tab.click("A day later")
  reword(tab, "physio for 3 Mondays except on holidays")
  expect days_by_month(tab, "Physio") == [[], [11, 19, 25], [1], []]
  expect last_said(tab)
    == "With your changes, it has 4 dates in all, ending on Monday, February 1, 2027."
}

test "she's told if a shorter course takes off an entry that she moved" {
  tab = open_with(["physio for 3 Mondays"])
  touch(tab, 25)
  tab.click("A day later")
  reword(tab, "physio for 2 Mondays")
  expect tab.screen()
    .contains("“Physio”, moved to Tuesday, January 26, has gone from the calendar.")
  expect days_by_month(tab, "Physio") == [[], [11, 18], [], []]
}

test "a course with every date skipped has no last date" {
  tab = open_with(["physio for 2 Mondays"])
  for day in [11, 18] {
    touch(tab, day)
    tab.click("Skip it")
  }

  expect last_said(tab) == "With your changes, it has no dates."
}

test "a course that was kept to fix later is counted from the day that she typed it" {
  // It was flagged when she typed it.
  physio = OlderLine { text: "physio for 6 Mondays", added_on: "2027-01-01" }
  tab = open_saved(:before_roles, [physio])
  expect days_by_month(tab, "Physio") == [[], [4, 11, 18, 25], [1, 8], []]
  reword(tab, "physio for 7 Mondays")
  expect days_by_month(tab, "Physio") == [[], [4, 11, 18, 25], [1, 8, 15], []]
}

test "a course is among the lines to borrow" {
  tab = open()
  tab.click("What can I write?")
  tab.click("art class for six Wednesdays")
  expect last_said(tab, within: "form")
    == "It has 6 dates in all, ending on Wednesday, February 17, 2027."
}
