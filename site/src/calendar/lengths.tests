// The day that a length or a course begins on. These lines are added on Friday, January 8, 2027.
import ../reading/samples { said }
import ../rules/helpers { day }
import ./wordings { added, changed, shown }

test "a length with no start begins on the day that it's typed" {
  pills = "order pills for 3 months on the first Monday"
  expect shown(added(pills)) == "02-01 03-01 04-05"
  expect said(pills).ends_with("Not after April 7, 2027.")
  expect shown(added("vitamin D every day for a year")) == "01-08..2028-01-07"
}

test "a length doesn't say which days, and has to fit the calendar" {
  expect shown(added("haircut every 6 weeks for a year")).starts_with("On which day?")
  expect shown(added("pills every day for 200 years")) == "That’s too long for this calendar."
}

test "a length that's taken off and put back begins again" {
  first = added("antibiotics twice a day for 7 days")
  line = changed(first, day("2027-01-12"), "antibiotics twice a day")
  expect shown(changed(line, day("2027-01-20"), first.text)) == "01-20..01-26"
}

test "a length keeps its first day while its line is flagged" {
  first = added("antibiotics twice a day for 7 days")
  line = changed(first, day("2027-01-11"), "{first.text} or so")
  expect shown(changed(line, day("2027-01-13"), "antibiotics twice a day for 10 days"))
    == "01-08..01-17"
}

test "a length that becomes a course keeps its first day" {
  line = added("physio on Mondays for 6 weeks")
  expect shown(changed(line, day("2027-01-27"), "physio on Mondays for 6 sessions"))
    == "01-11 01-18 01-25 02-01 02-08 02-15"
}

test "a new course isn't counted from a start that was taken out before it" {
  first = added("haircut every 6 weeks starting January 14")
  line = changed(first, day("2027-03-01"), "haircut every 6 weeks")
  expect shown(changed(line, day("2027-03-01"), "{line.text} for 3 visits")) == "04-08 05-20 07-01"
}
