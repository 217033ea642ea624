import ../rules/helpers { day, march_1 }
import ../rules/holidays { Holidays }
import ./samples { reminder_of, unread }

fn said(timing: Str) -> Text {
  restate(reminder_of(unread("it {timing}", on: march_1))).join(" ")
}

test "each kind of pattern is said back" {
  expect said("tomorrow at 2:30pm") == "Just once, on Tuesday, March 2, 2027, at 2:30 pm."
  expect said("on May 3 and 10") == "Only on May 3, 2027 and on May 10, 2027."
  expect said("from May 3 to 10") == "Every day from May 3, 2027 to May 10, 2027."
  expect said("every morning at 8") == "Every day, at 8 am."
  expect said("every other day") == "Every other day, counting from Monday, March 1, 2027."
  expect said("Mon-Wed evenings") == "Every Monday, Tuesday and Wednesday, in the evening."
  expect said("every 3 weeks on Friday") == "Every 3 weeks on Friday, counting from March 5, 2027."
  expect said("2nd and last Sunday") == "On the second Sunday and the last Sunday of every month."
  expect said("quarterly on the 9th") == "Every 3 months on the 9th, counting from March 9, 2027."
  expect said("every May 30") == "Every year on May 30."
  expect said("on the first Monday in May") == "Every year on the first Monday of May."
  expect said("monthly on the 30th")
    == "On the 30th of every month. If the month is too short, on its last day."
}

test "and so are the rarer ways of saying when" {
  (timing, expected) = each(
    ("every fortnight on Weds", "Every other week on Wednesday, counting from March 3, 2027."),
    ("on weekdays", "Every Monday, Tuesday, Wednesday, Thursday and Friday."),
    ("last day of the month", "On the last day of every month."),
    (
      "every 2 years from May 4",
      "Every 24 months on the 4th, counting from May 4, 2027. Not before May 4, 2027.",
    ),
    ("daily unless it’s a holiday", "Every day. Not on a holiday."),
    (
      "daily, a day later if the day before is a holiday",
      "Every day. It comes a day later if the day before is a holiday.",
    ),
    ("every night at 4", "Every day, at 4 am."),
    ("every night at 5", "Every day, at 5 pm."),
    // It's 60 days since December 31.
    ("daily from December 31", "Every day. Not before December 31, 2026."),
    ("daily from December 30", "Every day. Not before December 30, 2027."),
  )
  expect said(timing) == expected
}

test "so is every limit and exception" {
  line = "Fridays in May and June, starting May 9, until June 20, but not the last Friday, holidays or June 4, a day later after a holiday"
  expect restate(reminder_of(unread("it {line}", on: march_1))) == [
    "Every Friday.",
    "Only in May and June.",
    "Not before May 9, 2027.",
    "Not after June 20, 2027.",
    "Not on the last Friday of a month.",
    "Not on a holiday.",
    "Not on June 4, 2027.",
    "It comes a day later if there’s a holiday on that day or earlier in its week, from Monday on.",
  ]
  expect said("daily except weekends and July or August")
    == "Every day. Not on a Saturday or Sunday. Not in July. Not in August."
  expect said("Mondays, 3 days early on holidays")
    == "Every Monday. It comes 3 days earlier if that day is a holiday."
}

test "the days of a shift aren't taken for one more date" {
  expect said("Mondays except March 8, 2 days later on holidays")
    == "Every Monday. Not on March 8, 2027. It comes 2 days later if that day is a holiday."
}

test "a date that isn't the usual one has a reason" {
  var bins = Schedule {
    rule: reminder_of(unread("it Tuesdays, a day later after a holiday", on: march_1)).rule,
    holidays: Holidays {},
  }

  expect reason(bins, day("2027-05-25")) is none
  expect reason(bins, day("2027-06-01")) == "a day later for Memorial Day"
  bins.changes[day("2027-06-01")] = :moved(day("2027-06-01"))
  expect reason(bins, day("2027-06-01")) == "moved from June 2"
}
