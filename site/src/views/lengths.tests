// Lines with a length and no start, in the calendar's boxes. Today is Friday, January 8, 2027.
import test_tabs { css, wait }
import ../reading/older_saves { OlderLine }
import ./steps {
  days_by_month, days_with, in_box, clock_on_january_8, open, open_saved, open_with, reword, touch,
}

with test_tabs
with Clock = clock_on_january_8()

test "six weeks of Mondays have none before they were written, unless she moves one there" {
  tab = open_with(["physio on Mondays for 6 weeks"])
  expect days_by_month(tab, "Physio") == [[], [11, 18, 25], [1, 8, 15], []]
  expect tab.texts(css(".line .meaning p"))
    == ["Physio", "Every Monday.", "Not before January 8, 2027.", "Not after February 18, 2027."]
  touch(tab, 11)
  tab.type("Or pick a date:", "2027-01-06")
  tab.click("Move it")
  expect days_with(tab, "Physio") == [6, 18, 25] and in_box(tab, 6) == ["Physio (moved)"]
}

test "a line with an end, but no length or start, fills earlier days" {
  tab = open_with(["bins on Thursdays until January 28"])
  expect days_by_month(tab, "Bins") == [[3, 10, 17, 24, 31], [7, 14, 21, 28], [], []]
}

test "a line with a length can still be counted from a week later" {
  tab = open_with(["cleaner every other Tuesday for 6 weeks"])
  expect days_by_month(tab, "Cleaner") == [[], [12, 26], [9], []]
  tab.click("Count from a week later")
  expect days_by_month(tab, "Cleaner") == [[], [19], [2, 16], []]
  reword(tab, "cleaner every other Tuesday for 6 weeks starting today")
  expect not tab.is_visible("Count from a week later")
}

test "a length that's added later begins then, and keeps the line's beat" {
  set_time_limit(120s)
  tab = open_with(["cleaner every other Tuesday"])
  wait(144h)
  reword(tab, "cleaner every other Tuesday for 6 weeks")
  expect days_by_month(tab, "Cleaner") == [[], [26], [9, 23], []]
}

test "a saved move from before the first day stays within the length, or else she's told" {
  // March 2 is after the end.
  physio = OlderLine {
    text: "physio on Mondays for 6 weeks",
    settled: [("for", "2027-01-08")],
    moved: [("2026-12-28", "2027-01-12"), ("2027-01-04", "2027-03-02")],
  }

  tab = open_saved(:before_roles, [physio])
  expect days_by_month(tab, "Physio") == [[], [11, 12, 18, 25], [1, 8, 15], []]
  expect tab.texts(css(".changed p"))
    .has("The entry moved from January 4 to Tuesday, March 2 has gone from the calendar.")
}
