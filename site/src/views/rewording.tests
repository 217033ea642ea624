// Lines that are added on Friday, January 8, 2027, changed on a later day, and then opened again.
import test_tabs { BrowserTab, css, wait }
import ./steps { add, days_by_month, clock_on_january_8, open, open_with, reword }

with test_tabs
with Clock = clock_on_january_8()

fn reopen(tab: BrowserTab, days_later: Int) -> BrowserTab {
  tab.close()
  wait(24h * days_later)
  open()
}

fn said(tab: BrowserTab) -> Text { tab.texts(css(".line .meaning p"))[1..].join(" ") }

test "an end after an exception leaves a square on every other day until then" {
  tab = open_with(["pills every day, except January 18, until March 1"])
  for squares in [30, 28, 1, 0] {
    expect tab.count(css(".square")) == squares
    tab.click("Later")
  }
}

test "new words change only their own dates" {
  set_time_limit(120s)
  (before, days_later, after, meant) = each(
    (
      "pills every day from January 11 to June 30",
      115,
      "pills every day from January 11",
      "Every day. Not before January 11, 2027.",
    ),
    (
      "warfarin every day starting tomorrow",
      12,
      "warfarin every day starting tomorrow except tomorrow",
      "Every day. Not before January 9, 2027. Not on January 21, 2027.",
    ),
    (
      "nurse every other Tuesday and Friday",
      12,
      "nurse every other Tuesday",
      "Every other week on Tuesday, counting from January 5, 2027.",
    ),
    (
      "antibiotics twice a day starting tomorrow for 7 days",
      5,
      "antibiotics twice a day for 7 days",
      "Every day from January 9, 2027 to January 15, 2027, twice a day.",
    ),
  )
  tab = reopen(open_with([before]), days_later)
  reword(tab, after)
  expect said(tab) == meant
  expect said(reopen(tab, 400)) == meant
}

test "an end that would be a year or more after the start isn't saved without its year" {
  tab = reopen(open_with(["pills every day from January 11"]), 269)
  reword(tab, "pills every day from January 11 until March 1")
  expect tab.texts(css(".line mark")) == ["March 1"]
  expect tab.has_text(css(".line .flag"), "Give each its year.")
  tab.type("Change the words", "pills every day from January 11 until March 1, 2028")
  tab.click("Save")
  expect said(tab) == "Every day from January 11, 2027 to March 1, 2028."
}

test "a missed session is made up" {
  set_time_limit(120s)
  tab = reopen(open_with(["physio on Mondays for 6 sessions"]), 19)
  reword(tab, "physio on Mondays for 6 sessions except January 25")
  expect days_by_month(reopen(tab, 3), "Physio") == [[], [11, 18], [1, 8, 15, 22], []]
}

// With the holidays of the United States, these 50 Mondays would run on to February 2028.
test "whether it was missed goes by her own holidays" {
  first = open(language: "en-AU")
  add(first, "physio on Mondays for 50 sessions except holidays")
  tab = reopen(first, 19)
  reword(tab, "physio on Mondays for 50 sessions except holidays and January 25")
  expect said(tab).contains("Not on January 25, 2027.")
}
