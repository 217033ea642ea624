import test_tabs { css, wait }
import ../rules/helpers { day }
import ./steps { days_with, in_box, month_shown, open, open_with, take_off_chart }

with test_tabs

test "the examples fill this month" {
  tab = open()
  expect month_shown(tab) == "March 2027"
  expect days_with(tab, "Bins") == [2, 16, 30]
  expect days_with(tab, "Choir, 7 pm") == [4, 18]
  expect days_with(tab, "Lunch with my niece") == [26]
}

test "later months have their holidays and exceptions" {
  tab = open()
  for _ in 0..5 { tab.click("Later") }
  expect month_shown(tab) == "August 2027" and days_with(tab, "Lunch").is_empty()
  tab.click("Earlier")
  expect days_with(tab, "Bins") == [7, 20] and in_box(tab, 7) == ["Bins (moved)"]
  expect in_box(tab, 5) == ["Fourth of July observed"]
  tab.click("This month")
  expect month_shown(tab) == "March 2027"
}

test "the first holidays are those of the browser's language" {
  expect days_with(open(language: "en-GB"), "Easter Monday") == [29]
}

test "today moves on overnight" {
  tab = open()
  expect tab.texts(css(".today b")) == ["1"]
  wait(24h)
  expect tab.texts(css(".today b")) == ["2"]
}

test "her letter size is kept" {
  tab = open()
  for _ in 0..3 { tab.click("Larger letters") }
  tab.reload()
  expect tab.is_visible("28 point") and tab.is_disabled("Larger letters")
}

const busy_day = [
  "choir on March 9 at 7 pm",
  "eye appointment on March 9 at 10 am",
  "bins on March 9",
  "lunch with Joan and her sister at the garden centre on March 9 at noon",
  "water the ferns in the front room every day",
]

test "at every size, a crowded day's box and the list below it have everything, once" {
  set_time_limit(120s)
  tab = open_with(busy_day)
  take_off_chart(tab)
  tab.click("Smaller letters")
  for _ in 0..each(0..5) { tab.click("Larger letters") }
  below = tab.texts(css("#continued-{day("2027-03-09")} .item"))
  expect in_box(tab, 9) + below == [
    "Bins",
    "Water the ferns in the front room",
    "Eye appointment, 10 am",
    "Lunch with Joan and her sister at the garden centre, 12 pm",
    "Choir, 7 pm",
  ]
  marker = tab.texts(css(".day[data-day='9'] .more")).join("")
  expect marker == "{below.size} more↓" or marker == "+{below.size}↓"
  expect tab.texts(css("#continued-{day("2027-03-09")} h4")) == ["Tuesday, March 9"]
  tab.click("{below.size} more on March 9, in the list below")
  expect tab.is_focused(css("#continued-{day("2027-03-09")}"))
  tab.click(css(".continued .item", text: "Choir, 7 pm"))
  expect tab.texts(css(".found h3")) == ["choir on March 9 at 7 pm"]
}

test "on a phone the days become a list, and the largest letters still fit" {
  set_time_limit(120s)
  tab = open_with(busy_day)
  take_off_chart(tab)
  for _ in 0..3 { tab.click("Larger letters") }
  tab.resize(390, 800)
  expect tab.texts(css(".day[data-day='9'] .item")).size == 5
  expect tab.bounding_box(css(".toast")).height < 800.0 / 3.0
  tab.click(css(".day .item", text: "Bins"))
  expect not tab.overflows_horizontally(css("html"))
  tab.click("Settings")
  expect not tab.overflows_horizontally(css("dialog"))
}

// A word that's too wide for any box puts one entry below on the 9th, and all of them on the 12th.
test "every day of the month is drawn with all that's due on it, in its box or below" {
  set_time_limit(120s)
  wide = "W".repeat(12)
  tab = open_with(["pills every other day", "{wide} on March 9 and 12", "tea March 12 at 3pm"])
  for _ in 0..each(0, 3) { tab.click("Larger letters") }
  for number in 1..=31 {
    var expected = List<Text>()
    if number % 2 == 1 { expected.push("Pills") }
    if number is 9 | 12 { expected.push(wide) }
    if number == 12 { expected.push("Tea, 3 pm") }
    below = tab.texts(css("#continued-{day("2027-03-01") + number - 1} .item"))
    expect in_box(tab, number) + below == expected
  }

  expect tab.texts(css(".continued h4")) == ["Tuesday, March 9", "Friday, March 12"]
  expect tab.texts(css(".day[data-day='12'] .see-list")) == ["See list"]
}
