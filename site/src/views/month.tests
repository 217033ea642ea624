import test_tabs { css, wait }
import ./steps { days_with, in_box, month_shown, open }

with test_tabs

test "the examples fill this month" {
  tab = open()
  expect month_shown(tab) == "March 2027"
  expect days_with(tab, "Bins") == [2, 16, 30]
  expect days_with(tab, "Choir, 7 pm") == [4, 18]
  expect days_with(tab, "Lunch with my niece") == [26]
}

test "later months have their holidays and exceptions" {
  tab = open()
  for _ in 0..5 { tab.click("Later") }
  expect month_shown(tab) == "August 2027" and days_with(tab, "Lunch").is_empty()
  tab.click("Earlier")
  expect days_with(tab, "Bins") == [7, 20] and in_box(tab, 7) == ["Bins (moved)"]
  expect in_box(tab, 5) == ["Fourth of July observed"]
  tab.click("This month")
  expect month_shown(tab) == "March 2027"
}

test "the first holidays are those of the browser's language" {
  expect days_with(open(language: "en-GB"), "Easter Monday") == [29]
}

test "today moves on overnight" {
  tab = open()
  expect tab.texts(css(".today b")) == ["1"]
  wait(24h)
  expect tab.texts(css(".today b")) == ["2"]
}

test "her letter size is kept" {
  tab = open()
  for _ in 0..3 { tab.click("Larger letters") }
  tab.reload()
  expect tab.is_visible("28 point") and tab.is_disabled("Larger letters")
}
