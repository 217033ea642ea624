// Naming a session that has gone by. These lines are added on Friday, January 8, 2027.
import ../rules/days { Span }
import ../rules/helpers { day }
import ./wordings { added, changed, rule_of, saved_earlier, shown }

const january_27 = day("2027-01-27")

test "a missed session is made up, and stays so when the course is made longer" {
  course = added("physio on Mondays for 6 sessions")
  line = changed(course, january_27, "{course.text} except {each("", "Monday ")}January 25")
  expect shown(line) == "01-11 01-18 02-01 02-08 02-15 02-22"
  longer = changed(line, january_27 + 1, line.text.replace("6", "99"))
  expect shown(longer, to: "2027-02-01") == "01-11 01-18 02-01"
}

test "so it is in a new line" {
  expect shown(added("physio on Mondays for 6 sessions starting December 14 except January 4"))
    == "2026-12-14 2026-12-21 2026-12-28 01-11 01-18 01-25"
}

test "and in one that was saved with the wrong year" {
  line = saved_earlier("physio on Mondays for 6 sessions except January 25", "2027-01-27", [
    ("for", "2027-01-08"),
    ("on january 25", "2028-01-25"),
  ])
  expect shown(line) == "01-11 01-18 02-01 02-08 02-15 02-22"
}

test "any other line leaves out the next one" {
  line = added("physio on Mondays{each("", " for 99 sessions", " for 6 weeks")}")
  next = Span { first: day("2028-01-25"), last: day("2028-01-25") }
  expect rule_of(changed(line, january_27, "{line.text}, except January 25")).exceptions
    == [:dates([next])]
}
