// Naming a session that has gone by. These lines are added on Friday, January 8, 2027.
import ../reading/restating
import ../reading/samples { reminder_of }
import ../rules/days { Day, Span }
import ../rules/helpers { day, january_8 }
import ./wordings { added, changed, saved_earlier, shown }

const january_27 = day("2027-01-27")

test "a missed session is made up, and stays so when the course is made longer" {
  course = added("physio on Mondays for 6 sessions")
  line = changed(course, january_27, "{course.text} except {each("", "Monday ")}January 25")
  expect shown(line) == "01-11 01-18 02-01 02-08 02-15 02-22"
  longer = changed(line, january_27 + 1, line.text.replace("6", "99"))
  expect shown(longer, to: "2027-02-01") == "01-11 01-18 02-01"
}

test "it keeps its year when the line stops being a course" {
  course = added("physio on Mondays for 6 sessions")
  missed = changed(course, january_27, "{course.text} except January 25")
  line = changed(missed, january_27 + 1, "physio on Mondays except January 25")
  expect restating.restate(reminder_of(line)) == ["Every Monday.", "Not on January 25, 2027."]
}

test "a missed session is made up in a new line" {
  expect shown(added("physio on Mondays for 6 sessions starting December 14 except January 4"))
    == "2026-12-14 2026-12-21 2026-12-28 01-11 01-18 01-25"
}

test "and in one that was saved with the wrong year" {
  line = saved_earlier("physio on Mondays for 6 sessions except January 25", "2027-01-27", [
    ("for", "2027-01-08"),
    ("on january 25", "2028-01-25"),
  ])
  expect shown(line) == "01-11 01-18 02-01 02-08 02-15 02-22"
}

test "any other line leaves out the next one" {
  line = added("physio on Mondays{each("", " for 99 sessions", " for 6 weeks")}")
  next = Span { first: day("2028-01-25"), last: day("2028-01-25") }
  expect reminder_of(changed(line, january_27, "{line.text}, except January 25")).rule.exceptions
    == [:dates([next])]
}

type Sessions = Int where 2 <= it <= 99
type Gap = Int where 1 <= it <= 10
type Ahead = Int where 0 <= it <= 100
type DaysLater = Int where 1 <= it <= 300
type More = Int where 0 <= it <= 9

test "in any course, days that have gone are left out unless the next of them could be meant" (
  count: Sessions,
  gap: Gap,
  begins: Ahead,
  later: DaysLater,
  ago: DaysLater,
  more: More,
) {
  set_time_limit(120s)
  (first, now) = (january_8 + begins, january_8 + later)
  course = added("physio every {gap} days starting {days.short(first)} for {count} sessions")
  gone = Span { first: now - ago - more, last: now - ago }
  run = if more == 0 { "" } else { " to {days.short(gone.last)}" }
  line = changed(course, now, "{course.text} except {days.short(gone.first)}{run}")

  // As in any line, the next one is the next once it has begun.
  var next = Span { first: a_year_on(gone.first), last: a_year_on(gone.last) }
  if next.last < first {
    next = Span { first: a_year_on(next.first), last: a_year_on(next.last) }
  }

  is_missed = first <= gone.last and next.first > first + gap * (count - 1)
  expect reminder_of(line).rule.exceptions == [:dates([if is_missed { gone } else { next }])]
}

fn a_year_on(number: Day) -> Day {
  (days.date_of(number).plus_months(12) else panic("it's on the calendar")).day_number()
}

test "each date in a list has its own year" {
  course = added("physio on Mondays for 6 sessions")
  expect shown(changed(course, january_27, "{course.text} except January 18, 25 and February 8"))
    == "01-11 02-01 02-15 02-22 03-01 03-08"
}

test "a run that she lengthens may end on any day that has gone in the course" {
  course = added("physio on Mondays for 20 sessions except January 18")
  line = changed(course, day("2027-05-03"), "{course.text} to 25")
  expect shown(line, to: "2027-02-01") == "01-11 02-01"
}

test "a weekday that isn't the missed date's is flagged" {
  course = added("physio on Mondays for 6 sessions")
  expect shown(changed(course, january_27, "{course.text} except Tuesday January 25"))
    == "January 25, 2027 is a Monday, not a Tuesday."
}

test "a missed session is still made up if the line is mended later, with a new date" {
  text = "physio on Mondays for 6 sessions starting January 11 except January 25"
  kept = added("{text} or so", on: january_27)
  expect shown(changed(kept, january_27 + 1, "{text} and February 1"))
    == "01-11 01-18 02-08 02-15 02-22 03-01"
}
