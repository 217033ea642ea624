import ./helpers { day }
import ./rule { HolidayShift }

// January 18 and February 15 are holidays.
const mondays = Rule { pattern: :weekly([:monday], 1, day("2027-01-11")), first: day("2027-01-08") }

fn dates(rule: Rule, count: Sessions) -> Text {
  course = of(rule, Holidays {}, count) else return "too few"
  course.dates.map(date => days.short(date.day)).join(", ")
}

test "a course is a rule's first so many dates, from its first day on" {
  expect dates(mondays, 3) == "January 11, January 18, January 25"
  expect dates(Rule { ..mondays, first: day("2027-01-18") }, 2) == "January 18, January 25"
  expect of(mondays, Holidays {}, 3)?.rule == Rule { ..mondays, last: day("2027-01-25") }
}

test "a date that's left out doesn't count, and one that's shifted counts once" {
  expect dates(Rule { ..mondays, exceptions: [:holidays] }, 2) == "January 11, January 25"

  shifted = Rule { ..mondays, shift: HolidayShift { days: 1, trigger: :that_day } }
  expect dates(shifted, 3) == "January 11, January 19, January 25"
  expect dates(Rule { ..shifted, exceptions: [:weekdays([:tuesday])] }, 2)
    == "January 11, January 25"
}

test "there's no course unless all its dates are on the calendar" {
  expect dates(Rule { ..mondays, exceptions: [:weekdays([:monday])] }, 2) == "too few"

  last_two = Rule { pattern: :daily(1, 0), first: day("2199-12-30") }
  expect dates(last_two, 2) == "December 30, December 31" and dates(last_two, 3) == "too few"

  // Christmas Day would be shifted into 2200.
  shift = HolidayShift { days: 7, trigger: :that_day }
  expect dates(Rule { ..last_two, first: day("2199-12-24"), shift }, 2) == "too few"
}
