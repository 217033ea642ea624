// A repeat of every so many months that names its months. Today is Friday, January 8, 2027.
import ../reading/samples { today }
import ../rules/days { Day }
import ../rules/holidays { Holidays }
import ./entries
import ./notebook { Line }

fn next_four(text: Str, typed: Day = today) -> List<Day> {
  plan = entries.plan_for(1, Line(text, typed), Holidays {}) else panic("“{text}” is flagged")
  plan.schedule.upcoming(typed, 4).map(next => next.day)
}

test "a bill comes in the months that she names" {
  (when, dates) = each(
    (
      "quarterly on the 25th in March, June, September and December",
      "March 25, June 25, September 25, December 25",
    ),
    (
      "every 6 months on the 1st in March and September",
      "March 1, September 1, March 1, September 1",
    ),
    ("quarterly on the 25th", "January 25, April 25, July 25, October 25"),
  )
  expect next_four("rent {when}").map(days.short).join(", ") == dates
}
