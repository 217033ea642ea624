// Which year a date is in, if she doesn't say. These lines are typed on Friday, January 8, 2027.
import ../calendar/notebook { Line }
import ../rules/days
import ../rules/helpers { january_8 }
import ../rules/holidays { Holidays }
import ./restating
import ./samples { reminder_of, said }

test "an exception with no year falls within its line" {
  expect said("choir on Thursdays starting September 2 except February 17")
    == "Choir: Every Thursday. Not before September 2, 2027. Not on February 17, 2028."
  expect said("away March 3 to 10 2028 except March 5")
    == "Away: Every day from March 3, 2028 to March 10, 2028. Not on March 5, 2028."
}

// A start that's further ahead than this is taken for the one that has just gone.
type Ahead = Int where 0 <= it <= 300
type DaysLater = Int where 0 <= it <= 1500

test "an exception takes out the days of the line that it names, however far ahead the line begins" (
  later: DaysLater,
  begins: Ahead,
  within: Ahead,
) {
  set_time_limit(120s)
  typed = january_8 + later
  (first, left_out) = (typed + begins, typed + begins + within)
  for form in [
    "pills daily starting {days.short(first)} except #",
    "pills daily except #, starting {days.with_year(first)}",
    "pills {days.with_year(first)} to {days.with_year(first + 310)}, but not #",
  ] {
    for more in [0, 3] {
      run = if more == 0 { "" } else { " to {days.short(left_out + more)}" }
      rule =
        reminder_of(Line(form.replace("#", days.short(left_out) + run), typed, Holidays {})).rule
      for day in first..first + 310 {
        is_shown = rule.planned_day(Holidays {}, day) is not none
        expect is_shown == not (left_out <= day <= left_out + more)
      }
    }
  }
}

test "saving a line that has one date in two years changes neither" {
  text = "pills daily except March 3 and June 1 2027 to March 3"
  expect restating.restate(reminder_of(Line(text, january_8, Holidays {})))[1]
    == "Not on March 3, 2027 or from June 1, 2027 to March 3, 2028."
}

test "two uses of one date are each saved with their own year" {
  line = Line("pills on March 3, starting September 2, except March 3", january_8, Holidays {})
  expect restating.restate(reminder_of(line)) == [
    "Just once, on Wednesday, March 3, 2027.",
    "Not before September 2, 2027.",
    "Not on March 3, 2028.",
  ]
}

test "a few days that have just gone don't become a year and a few days" {
  expect said("antibiotics daily starting January 4 until January 7") == "?January 7"
  expect said("swim on Mondays starting December 1 until December 31") == "?December 31"
}

type Near = Int where -90 <= it <= 300

test "a start and an end with no years are less than a year apart, or are flagged" (
  later: DaysLater,
  begins: Near,
  length: Ahead,
) {
  set_time_limit(120s)
  typed = january_8 + later
  (first, last) = (typed + begins, typed + begins + length)
  text = "pills daily starting {days.short(first)}, ending {days.short(last)}"
  match Line(text, typed, Holidays {}).reading(Holidays {}) {
    :understood(reminder) => {
      :dates([span]) = reminder.rule.in_short().pattern else panic("it's a run of days")
      expect days.short(span.first) == days.short(first) and span.last - span.first < 366
      expect days.short(span.last) == days.short(last)
    }
    :flagged(_) => expect last < typed or (begins < -60 and days.short(last) == "February 29")
  }
}

test "an exception can name the day before the start that a holiday shifts the first date to" (
  later: DaysLater,
  begins: Ahead,
) {
  set_time_limit(120s)
  typed = january_8 + later
  for early in 1..=min(7, begins) {
    (first, left_out) = (typed + begins, typed + begins - early)
    for when in ["daily starting {days.with_year(first)}", "on {days.with_year(first)}"] {
      text = "pills {when}, {early} days earlier on holidays, except {days.short(left_out)}"
      expect reminder_of(Line(text, typed, Holidays {})).rule.exceptions
        == [:dates([days.Span { first: left_out, last: left_out }])]
    }
  }
}
