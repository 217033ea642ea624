import ./helpers { day, march_1 }

fn weekly(weekday: Weekday, trigger: Trigger, days: ShiftDays = 1) -> Rule {
  Rule { pattern: :weekly([weekday], 1, march_1), shift: HolidayShift { days, trigger } }
}

fn planned(rule: Rule, usual: Str) -> Text {
  rule.planned_day(Holidays {}, day(usual)).map(days.short) else "none"
}

// Memorial Day is Monday, May 31, and Thanksgiving is Thursday, November 25.
test "a holiday delays what comes on it or later in its week, and nothing else" {
  expect planned(weekly(:monday, :that_week), "2027-05-31") == "June 1"
  expect planned(weekly(:friday, :that_week), "2027-06-04") == "June 5"
  expect planned(weekly(:monday, :that_week), "2027-06-07") == "June 7"
  expect planned(weekly(:tuesday, :that_week), "2027-11-23") == "November 23"
  expect planned(weekly(:tuesday, :that_week), "2027-11-30") == "November 30"
}

test "a shift can be kept to the holiday itself, or to the day after it" {
  expect planned(weekly(:monday, :that_day, days: -1), "2027-05-31") == "May 30"
  expect planned(weekly(:tuesday, :that_day), "2027-06-01") == "June 1"
  expect planned(weekly(:tuesday, :day_before), "2027-06-01") == "June 2"
  expect planned(weekly(:wednesday, :day_before), "2027-06-02") == "June 2"
}

test "an exception may name either the usual day or the shifted one" {
  named = day(each("2027-06-01", "2027-06-02"))
  bins = Rule {
    ..weekly(:tuesday, :that_week),
    exceptions: [:dates([Span { first: named, last: named }])],
  }

  expect planned(bins, "2027-06-01") == "none"
  expect planned(bins, "2027-06-08") == "June 8"
}

test "the first and last days are included" {
  course = Rule { pattern: :daily(1, march_1), first: march_1 + 1, last: march_1 + 2 }
  dates = ["2027-03-01", "2027-03-02", "2027-03-03", "2027-03-04"]
  expect dates.map(date => planned(course, date)) == ["none", "March 2", "March 3", "none"]
}
