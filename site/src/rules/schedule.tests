import ./helpers { day, march_1 }
import ./rule { HolidayShift }

fn bins() -> Schedule {
  shift = HolidayShift { days: 1, trigger: :that_week }
  Schedule {
    rule: Rule { pattern: :weekly([:tuesday], 2, day("2027-05-18")), shift },
    holidays: Holidays {},
  }
}

fn next_four(schedule: Schedule) -> Text {
  schedule.upcoming(day("2027-05-10"), 4).map(it => days.short(it.day)).join(", ")
}

test "a holiday delays one collection, and the next is back on its Tuesday" {
  expect next_four(bins()) == "May 18, June 2, June 15, June 29"
}

test "moving or skipping one leaves the rest where they were" {
  var schedule = bins()
  schedule.changes[day("2027-05-18")] = :moved(day("2027-06-20"))
  expect next_four(schedule) == "June 2, June 15, June 20, June 29"
  schedule.changes[day("2027-06-01")] = :skipped
  expect next_four(schedule) == "June 15, June 20, June 29, July 13"
}

test "one that's moved on top of another doesn't replace it" {
  var schedule = bins()
  schedule.changes[day("2027-05-18")] = :moved(day("2027-06-15"))
  expect next_four(schedule) == "June 2, June 15, June 15, June 29"
}

test "a change to a day that the rule doesn't have adds nothing" {
  var schedule = bins()
  schedule.changes[day("2027-05-25")] = :moved(day("2027-05-26"))
  expect next_four(schedule) == next_four(bins())
}

test "a rule that has ended has nothing coming up" {
  var schedule = bins()
  schedule.rule.last = march_1
  expect next_four(schedule) == ""
}

test "a single date is still found after a holiday or a move has put it later" {
  var schedule = bins()
  schedule.rule.pattern = :dates([days.Span { first: day("2027-06-01"), last: day("2027-06-01") }])
  expect next_four(schedule) == "June 2"
  schedule.changes[day("2027-06-01")] = :moved(day("2027-09-09"))
  expect next_four(schedule) == "September 9"
}
