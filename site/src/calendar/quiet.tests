import ../rules/helpers { day }
import ./samples { plans_of }

fn in_april(lines: [Str], shortest: StretchLength) -> Text {
  april = Span { first: day("2027-04-01"), last: day("2027-04-30") }
  found = runs(quiet_days(plans_of(lines), april, shortest))
  found.map(span => "{days.date_of(span.first).day}-{days.date_of(span.last).day}").join(" ")
}

test "a weekly visit leaves six days, and not seven" {
  expect in_april(["lunch on Thursdays"], 6) == "2-7 9-14 16-21 23-28 30-30"
  expect in_april(["lunch on Thursdays"], 7) == ""
}

test "the days before and after the month count" {
  expect in_april(["lunch on March 27, April 2 to 29 and May 5"], 5) == "1-1 30-30"
  expect in_april(["lunch on March 28, April 2 to 29 and May 4"], 5) == ""
}

test "neither a chore nor a flagged visit is company" {
  expect in_april(["pills every day", "lunch most Thursdays"], 5) == "1-30"
}
