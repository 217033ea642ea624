// An end that comes after an exception. These lines are added on Friday, January 8, 2027.
import sim
import ../reading/samples { reminder_of }
import ../rules/days
import ../rules/helpers { january_8 }
import ../rules/holidays { Holidays }
import ./wordings { added, saved_earlier, shown }

test "an end that's set off from an exception ends the line" {
  line = each(
    "pills every day, except January 18, until March 1",
    "pills every day (except January 18) until March 1",
    "pills every day; except January 18; through March 1",
    "pills every day, apart from January 18, till March 1",
  )
  expect shown(added(line), from: "2027-01-01") == "01-01..01-17 01-19..03-01"
}

test "so does one after a list" {
  line = added("pills every day, except January 18 and 25, until March 1")
  expect shown(line, from: "2027-01-01") == "01-01..01-17 01-19..01-24 01-26..03-01"
}

test "with no such mark, or after “except from”, it ends the run that's left out" {
  line = each(
    "pills every day except January 18 until January 22",
    "pills every day except from January 18, until January 22",
    "pills every day except January 18 (until January 22)",
    "pills every day except January 18, to January 22",
  )
  expect shown(added(line)) == "2026-01-01..01-17 01-23..2029-12-31"
}

test "a saved line gets its end back, in the year that she meant" {
  renamed_on = each("2027-01-08", "2027-01-27", "2027-04-01")
  line = saved_earlier("pills every day, except January 18, until March 1", renamed_on, [
    ("on march 1", "2027-03-01"),
  ])
  expect shown(line) == "2026-01-01..01-17 01-19..03-01"
  relative = saved_earlier("pills every day, except tomorrow, until March 1", renamed_on, [
    ("tomorrow", "2027-01-09"),
  ])
  expect shown(relative) == "2026-01-01..01-08 01-10..03-01"
}

// Every kind of thing that can be left out. @ is the date that's drawn.
const left_out: List<Text> = [
  "@",
  "on @",
  "tomorrow",
  "this Friday",
  "2027-02-03",
  "February 3 and 10",
  "3 and 10 February",
  "February 3 to 10",
  "from February 3 to 10",
  "from February 3 to February 10 and @",
  "in February",
  "February and April",
  "from February to April",
  "Sundays",
  "on Saturday",
  "Monday to Wednesday",
  "weekends",
  "the first Monday",
  "the 9th of every month",
  "holidays",
  "Sundays and @",
  "@ or in April",
]

type Ahead = Int where 1 <= it <= 300

test "an end means the same after any exception that's set off as it does before it" (
  missed: Ahead,
  last: Ahead,
) {
  set_time_limit(120s)
  lead = sim.one_of(["except", "but not", "apart from", "skip"])
  (date, weekday) = (days.short(january_8 + last), days.weekday_of(january_8 + last).label)
  for kind in left_out {
    exception = "{lead} {kind.replace("@", days.short(january_8 + missed))}"
    for end in [date, "{date} 2028", weekday, "this {weekday}", "tomorrow"] {
      meant = reminder_of(added("pills daily ending {end}, {exception}")).rule
      until = sim.one_of(["until", "till", "through"])
      for form in [", #, ", " #; ", " (#) "] {
        text = "pills daily{form.replace("#", exception)}{until} {end}"
        expect (text, reminder_of(added(text)).rule) == (text, meant)
      }
    }
  }
}

test "an end that can't be read there is flagged, and isn't left out" {
  line = each(
    "pills daily, except in July, until September",
    "pills daily, except January 18, until 25",
    "pills daily, except January 18, thru March 1",
  )
  expect added(line).reading(Holidays {}) is :flagged(_)
}
