// A holiday at the edge of a line. These lines are typed on Friday, January 8, 2027.
import ../reading/samples { reminder_of }
import ../rules/days
import ../rules/helpers { january_8 }
import ../rules/holidays { Holidays }
import ./entries
import ./notebook { Line }

// The days of 2027 that have it on the calendar, which its next dates have to agree with.
fn days_of(text: Str) -> List<Text> {
  plan = entries.plan_for(1, Line(text, january_8, Holidays {}), Holidays {})
    else panic("“{text}” is flagged")
  year = List.filled_by(358, at => january_8 + at)
  shown = year.flat_map(day => entries.entries_on([plan], day).map(_ => day))
  expect plan.schedule.upcoming(january_8, 99).map(next => next.day).filter(day => year.has(day))
    == shown
  shown.map(days.short)
}

test "January's rent is paid on the last day of December" {
  rent = "pay the rent on the 1st in January, April, July and October, or the day before if it's a holiday"
  expect days_of(rent) == ["April 1", "July 1", "October 1", "December 31"]
}

// Memorial Day is Monday, May 31.
test "the last collection may come after the end, unless an exception names it" {
  bins = "bins every Tuesday starting May 18 until June 1, a day later after a holiday"
  expect days_of(bins) == ["May 18", "May 25", "June 2"]
  expect days_of("{bins}, except {each("June 2", "June 1", "in June", "Wednesdays")}")
    == ["May 18", "May 25"]
}

test "a date from before the start isn't shifted in" {
  expect days_of("bins every Tuesday starting June 2, a day later after a holiday")[0] == "June 8"
}

// M. L. King Day is Monday, January 18.
test "the first visit may come before the start, unless an exception names it" {
  cleaner =
    "cleaner every Monday starting January 18 for 3 weeks, or the day before if it's a holiday"
  expect days_of(cleaner) == ["January 17", "January 25", "February 1"]
  expect days_of("{cleaner}, except January 17") == ["January 25", "February 1"]
}

test "a length's first day is a start like any other" {
  when = each(
    "on Mondays for 3 weeks, or the day before if it's a holiday",
    "on Sundays for 3 weeks, a day later if it's a holiday",
    "every other day for a month, 2 days earlier after a holiday",
  )
  typed = january_8 + 10
  (implied, named) = (
    Line("cleaner {when}", typed, Holidays {}),
    Line("cleaner starting today {when}", typed, Holidays {}),
  )
  expect reminder_of(implied).rule == reminder_of(named).rule
}
