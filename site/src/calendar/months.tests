// A repeat of every so many months that names its months. Today is Friday, January 8, 2027.
import time
import ../reading/samples { next_days }
import ../rules/days
import ../rules/helpers { january_8, without_years }
import ./wordings { added }

test "a bill comes in the months that she names" {
  (when, dates) = each(
    (
      "quarterly on the 25th in March, June, September and December",
      "March 25, June 25, September 25, December 25",
    ),
    (
      "every 6 months on the 1st in March and September",
      "March 1, September 1, March 1, September 1",
    ),
    ("quarterly on the 25th", "January 25, April 25, July 25, October 25"),
  )
  expect without_years(next_days(added("rent {when}"), 4)) == dates
}

test "every other month is counted from the first of its days that's still to come" {
  club = "book club on the first Wednesday of every other month"
  expect without_years(next_days(added(club), 4)) == "February 3, April 7, June 2, August 4"
}

type Gap = Int where 2 <= it <= 12
type DaysLater = Int where 0 <= it <= 1500
type Ahead = Int where 0 <= it <= 300

test "it begins on the same day as it would if it came monthly, whenever it's written" (
  gap: Gap,
  month: time.Month,
  others: List<time.Month>,
  later: DaysLater,
  ahead: Ahead,
) {
  set_time_limit(120s)
  typed = january_8 + later
  months = ([month] + others.first_items(3)).map(it => "{time.month_names[it - 1]}").join(" and ")
  start = "starting {days.with_year(typed + ahead)}"
  for which in [
    "on the 25th",
    "on the 1st and 31st",
    "on the last Friday",
    start,
    "on the 9th {start}",
  ] {
    wanted = next_days(added("rent monthly {which}, in {months}", on: typed), 4)[0]
    expect next_days(added("rent every {gap} months {which}, in {months}", on: typed), 4).first()
      == wanted
  }
}
