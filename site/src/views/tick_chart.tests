// Today is Friday, January 8, 2027.
import test_tabs { BrowserTab, css, wait }
import ../reading/older_saves { OlderLine }
import ./steps {
  add, days_with, in_box, in_january, clock_on_january_8, new_years_eve, open, open_saved,
  open_with, reword,
}

with test_tabs
with Clock = clock_on_january_8()

fn row_names(tab: BrowserTab) -> List<Text> { tab.texts(css(".chart table:first-child tbody th")) }

fn squares(tab: BrowserTab) -> Int { tab.count(css(".square")) }

fn squares_by_row(tab: BrowserTab) -> List<Int> {
  List.filled_by(row_names(tab).size, at => tab.count(css("tr:nth-child({at + 1}) .square")))
}

// The heading above each of a row's squares, going by where they stand in their tables.
fn headings_over(tab: BrowserTab, row: Int) -> List<Text> {
  var found = List<Text>()
  for part in 1..=tab.count(css(".chart table")) {
    within = ".chart table:nth-child({part})"
    for at, heading in tab.texts(css("{within} .when")) {
      count = tab.count(css("{within} tr:nth-child({row}) > :nth-child({at + 2}) .square"))
      found += List.filled(count, heading)
    }
  }

  found
}

fn headings(dates: [Int]) -> List<Text> {
  dates.map(date => "{["Thu", "Fri", "Sat", "Sun", "Mon", "Tue", "Wed"][date % 7]} {date}")
}

fn dates_from(first: Int, last: Int) -> List<Int> {
  List.filled_by(last + 1 - first, at => first + at)
}

fn touch_square(tab: BrowserTab, label: Str) { tab.click(css(".square[aria-label='{label}']")) }

fn entries_in(tab: BrowserTab, place: Str) -> Int { tab.count(css("{place} > button.item")) }

fn has_chart(tab: BrowserTab) -> Bool { tab.count(css(".chart, .to-chart")) > 0 }

fn bring_back_a_copy(tab: BrowserTab) {
  tab.click("Settings")
  tab.click("Save a copy")
  tab.click("Done")
  tab.click("Remove")
  expect not has_chart(tab)
  tab.add_file("copy.json", "application/json", tab.downloads()[0].body)
  tab.click("Settings")
  tab.type("Replace them with a copy", "copy.json")
  tab.click("Done")
}

test "a daily pill goes on the chart, and leaves the month as it was" {
  set_time_limit(120s)
  tab = open_with([
    "bins every other Tuesday, a day later after a holiday",
    "lunch with my niece on the last Friday except in August",
    "church on Sundays at 10:30 am",
    "hairdresser every 5 weeks from Jan 14 at 2pm",
    "Dr. Patel January 21 at 10:15 am",
    "bridge club on the first and third Wednesday at 2 pm",
    "pay the rent on the 1st of every month",
    "Joan's birthday on January 26",
    "order prescription every 28 days starting Jan 11",
  ])
  expect not has_chart(tab)
  before = (entries_in(tab, ".day"), tab.texts(css(".continued .item")))
  add(tab, "blood pressure pill every morning")
  expect (entries_in(tab, ".day"), tab.texts(css(".continued .item"))) == before
  expect entries_in(tab, ".day") == 15 and tab.count(css(".continued")) == 0
  expect row_names(tab) == ["Blood pressure pill, morning"] and squares(tab) == 31

  tab.click(css(".on-chart input:checked"))
  expect not has_chart(tab)
  expect dates_from(1, 31).all(day => in_january(tab, day).has("Blood pressure pill, morning"))
  expect entries_in(tab, ".day") + entries_in(tab, ".continued-day > div") == 46
  tab.click("Undo")
  expect squares(tab) == 31 and entries_in(tab, ".day") == 15
}

test "each time and label has a row, with squares just on its own days" {
  tab = open_with([
    "pills at 8pm and 8am every day",
    "eye drops three times a day for 10 days starting January 11",
  ])
  pills: List<Text> = ["Pills, 8 am", "Pills, 8 pm"]
  expect row_names(tab) == List.filled_by(3, at => "Eye drops, {at + 1} of 3") + pills
  for row in 1..=3 {
    expect headings_over(tab, row) == headings(dates_from(11, 20))
  }

  expect squares(tab) == 92 and entries_in(tab, ".day") == 0
  expect tab.texts(css(".chart .title")) == List.filled(3, "Tick chart January 2027")
  tab.click("Later")
  expect row_names(tab) == pills and squares_by_row(tab) == [28, 28]
}

test "one square can be skipped alone, and stays so through rewording and a spare copy" {
  set_time_limit(120s)
  tab = open_with(["metformin every morning and evening except Sundays"])
  for row in 1..=2 {
    expect headings_over(tab, row) == headings(dates_from(1, 31).filter(date => date % 7 != 3))
  }

  expect squares_by_row(tab) == [26, 26]
  touch_square(tab, "Metformin, morning, Thursday, January 21")
  tab.click("Skip morning alone")
  expect squares_by_row(tab) == [25, 26] and not headings_over(tab, 1).has("Thu 21")
  reword(tab, "metformin every morning, noon and evening except Sundays")
  bring_back_a_copy(tab)
  expect row_names(tab) == ["Metformin, morning", "Metformin, 12 pm", "Metformin, evening"]
  expect squares_by_row(tab) == [25, 26, 26]
  tab.click("Put back January 21 (morning)")
  expect squares_by_row(tab) == [26, 26, 26]
}

test "a square can be moved onto another, and her choice of the chart is kept" {
  set_time_limit(120s)
  tab = open_with(["warfarin every other day at 6pm"])
  even = dates_from(1, 15).map(it => 2 * it)
  expect not has_chart(tab) and days_with(tab, "Warfarin") == even
  tab.click("On the tick chart")
  expect headings_over(tab, 1) == headings(even) and days_with(tab, "Warfarin").is_empty()

  touch_square(tab, "Warfarin, 6 pm, Tuesday, January 12")
  expect tab.is_focused(css(".found")) and tab.texts(css(".which")) == ["Tuesday, January 12"]
  tab.type("Or pick a date:", "2027-01-14")
  tab.click("Move it")
  expect tab.is_focused(css("#chart-day-{new_years_eve + 14}"))
  match each(0..4) {
    1 => tab.reload()
    2 => bring_back_a_copy(tab)
    3 => reword(tab, "warfarin 5 mg every other day at 6pm")
    else => {}
  }

  expect headings_over(tab, 1) == headings(even.map(date => if date == 12 { 14 } else { date }))
  expect tab.texts(css(".moved")) == ["moved"]
  expect tab.count(css(".square[aria-label$='6 pm (moved), Thursday, January 14'] + .moved")) == 1
}

test "a visit on the chart is still company" {
  tab = open_with(["walk every day", "Tom in Spain January 11 to 17"])
  expect not has_chart(tab) and in_box(tab, 11) == ["Walk", "Tom in Spain"]
  tab.click(css("#line-7 .on-chart input"))
  expect days_with(tab, "Tom in Spain") == dates_from(11, 17) and entries_in(tab, ".day") == 7
  expect squares(tab) == 31 and tab.count(css(".day.quiet")) == 0
}

test "the guess follows her words and the visit box, until she has chosen" {
  tab = open_with(["pills on Mondays"])
  reword(tab, "pills every day")
  expect tab.is_checked("On the tick chart")
  tab.click("A visit or outing")
  expect not tab.is_checked("On the tick chart") and not has_chart(tab)
  tab.click("Undo")
  tab.click("On the tick chart")
  reword(tab, "pills twice a day")
  expect not tab.is_checked("On the tick chart") and not has_chart(tab)
}

test "the calendar points to the chart at every size" {
  tab = open_with(["pills daily"])
  for _ in 0..each(0, 3) { tab.click("Larger letters") }
  tab.click(css(".calendar .to-chart"))
  expect tab.is_focused(css(".chart"))
}

test "skipping the last square leaves her at its day in the calendar" {
  tab = open_with(["pills tomorrow"])
  tab.click("On the tick chart")
  touch_square(tab, "Pills, Saturday, January 9")
  tab.click("Skip it")
  expect not has_chart(tab) and tab.is_focused(css(".day[data-day='9']"))
}

test "saved lines and old copies are read by the new rules" {
  // These were saved before there was a chart.
  pills = OlderLine {
    id: 7,
    text: "pills every morning",
    skipped: ["2027-01-14"],
    moved: [("2027-01-15", "2027-01-16")],
  }

  tab = open_saved(:before_skips, [pills, OlderLine { id: 8, text: "drops twice a day" }])
  expect row_names(tab) == ["Drops, 1 of 2", "Drops, 2 of 2", "Pills, morning"]
  expect headings_over(tab, 3) == headings(dates_from(1, 13) + [16] + dates_from(16, 31))
}

test "a list or a count that can't be used puts nothing anywhere" {
  tab = open_with([
    each(
      "pills every day at 8 and 2",
      "pills every day at 8 and 10pm",
      "pills every day at 8am and 8am",
      "pills twice a day at 8am",
      "pills 7 times a day",
      "pills every 8 hours",
      "dentist at 9am and 12 March",
    ),
  ])
  tab.click("Keep it to fix later")
  expect tab.count(css(".line mark")) == 1 and not has_chart(tab) and entries_in(tab, ".day") == 0
}

test "a line has a row for each time that it's read to have" {
  (line, rows) = each(
    ("pills twice a day at 08:00 and 20:00", "Pills, 8 am|Pills, 8 pm"),
    ("morning and evening pills every day", "Morning and evening pills"),
    ("pills every morning, at 8am", "Pills, 8 am"),
    ("drops twice a day on Mondays", ""),
  )
  tab = open_with([line])
  expect row_names(tab).join("|") == rows and squares(tab) == 31 * row_names(tab).size
}

test "on a phone the chart has fewer days side by side, and all its squares" {
  set_time_limit(120s)
  tab = open_with(["prednisolone acetate eye drops in the left eye twice a day"])
  for _ in 0..each(0, 3) { tab.click("Larger letters") }
  tab.resize(390, 800)
  expect tab.count(css(".stacked .square")) == 62
    and tab.texts(css(".when")) == headings(dates_from(1, 31))
  expect not tab.overflows_horizontally(css("html"))
  tab.click(css(".stacked .square[aria-label$='2 of 2, Saturday, January 9']"))
  expect not tab.overflows_horizontally(css("html"))
  tab.click("Skip 2 of 2 alone")

  // She comes back to the top of that part, with its first row clear of the days.
  heading = tab.bounding_box(css("#chart-day-{new_years_eve + 9}"))
  first_row = css("table:has(#chart-day-{new_years_eve + 9}) tbody tr:first-child")
  expect -1.0 <= heading.y and heading.y + heading.height <= tab.bounding_box(first_row).y + 1.0
  expect tab.count(css(".stacked .square")) == 61
    and tab.is_focused(css(".stacked #chart-day-{new_years_eve + 9}"))
}

// Each of the rows has one square on each of those days, and no other.
fn expect_daily_squares(tab: BrowserTab, rows: Int, first: Int, last: Int) {
  expect squares(tab) == rows * (last + 1 - first)
  for row in 1..=rows {
    expect headings_over(tab, row) == headings(dates_from(first, last))
  }
}

test "a length of seven days has squares on seven days" {
  tab = open_with(["amoxicillin three times a day for 7 days"])
  expect_daily_squares(tab, 3, 8, 14)
  expect tab.texts(css(".line .meaning p"))
    == ["Amoxicillin", "Every day from January 8, 2027 to January 14, 2027, 3 times a day."]
  tab.click("Earlier")
  expect not has_chart(tab)
}

test "a length with a start of its own is counted from that" {
  expect_daily_squares(
    open_with(["eye drops 3 times daily for 10 days starting January 4"]),
    3,
    4,
    13,
  )
}

test "a length keeps its first day when it's opened later, and when it's reworded" {
  set_time_limit(120s)
  text = "amoxicillin three times a day for 7 days"
  tab = if each(true, false) {
    open_with([text])
  } else {
    // This was saved when a length gave a line no first day.
    open_saved(:before_roles, [OlderLine { text, settled: [("for", "2027-01-08")] }])
  }

  wait(96h)
  tab.reload()
  expect tab.texts(css(".line .next li"))[0] == "Tuesday, January 12"
  expect_daily_squares(tab, 3, 8, 14)
  reword(tab, "amoxicillin 500 mg three times a day for 10 days")
  expect_daily_squares(tab, 3, 8, 17)
}

test "the parts of the day that end a name each have a row" {
  (line, parts) = each(
    ("metformin morning and evening every day", "morning evening"),
    ("metformin in the morning and at night every day", "morning night"),
    ("metformin morning, afternoon and evening daily", "morning afternoon evening"),
  )
  tab = open_with([line])
  rows = parts.words().list().map(part => "Metformin, {part}")
  expect row_names(tab) == rows and tab.texts(css(".line .meaning p"))[0] == "Metformin"
  expect_daily_squares(tab, rows.size, 1, 31)
}

test "they each have an entry in the boxes too" {
  tab = open_with(["nurse morning and evening on Mondays"])
  expect days_with(tab, "Nurse") == [4, 11, 18, 25]
  for day in [4, 11, 18, 25] {
    holidays: List<Text> = if day == 18 { ["M. L. King Day"] } else { [] }
    expect in_january(tab, day) == ["Nurse, morning", "Nurse, evening"] + holidays
  }
}

test "five days of mornings and nights have a square for each dose" {
  expect_daily_squares(open_with(["drops morning and night every day for 5 days"]), 2, 8, 12)
}

test "parts of the day that stay in a name have one row" {
  name = each(
    "Morning and evening pills",
    "Metformin in the morning",
    "Morning and evening",
    "“Metformin morning and evening”",
  )
  tab = open_with(["{name.lower_ascii()} every day"])
  expect row_names(tab) == [name.replace("“", "").replace("”", "")] and squares(tab) == 31
}

test "parts of the day that can't be the line's times are flagged with advice" {
  (line, advice) = each(
    ("metformin morning and evening every day at 8am", "The line has another time besides these."),
    ("metformin morning and morning every day", "This time is here twice."),
  )
  tab = open_with([line])
  expect tab.screen().contains(advice)
  tab.click("Keep it to fix later")
  expect tab.count(css(".line mark")) == 1 and not has_chart(tab) and entries_in(tab, ".day") == 0
}

test "a saved line gains its second row, and keeps its skip and its move" {
  // This was saved when it had one row.
  metformin = OlderLine {
    text: "metformin morning and evening every day",
    skipped: ["2027-01-12"],
    moved: [("2027-01-14", "2027-01-15")],
  }

  tab = open_saved(:before_roles, [metformin])
  expect row_names(tab) == ["Metformin, morning", "Metformin, evening"]
  expect squares_by_row(tab) == [30, 30] and tab.count(css(".moved")) == 2
  for at, name in row_names(tab) {
    expect headings_over(tab, at + 1) == headings(dates_from(1, 11) + [13, 15] + dates_from(15, 31))
    expect tab.count(css(".square[aria-label='{name} (moved), Friday, January 15'] + .moved")) == 1
  }
}
