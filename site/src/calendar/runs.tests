// Changing one end of a run of dates. These lines are added on Friday, January 8, 2027.
import ../rules/helpers { day }
import ./wordings { added, changed, saved_earlier, shown }

const give_the_year = "This would be a year or more after the start. Give each its year."

test "a start keeps its year when its end is taken off, and when another is put on" {
  first = added("pills every day from January 11 to June 30")
  line = changed(first, day("2027-05-03"), "pills every day from January 11")
  expect shown(line) == "01-11..2029-12-31"
  (end, meant) = each(
    ("March 1", give_the_year),
    ("March 1, 2028", "01-11..2028-03-01"),
    ("December 1", "01-11..12-01"),
    ("January 10", "01-11..2028-01-10"),
    ("January 11", give_the_year),
  )
  expect shown(changed(line, day("2027-10-04"), "{line.text} until {end}")) == meant
}

test "an exception keeps its year when it's made a run" {
  course = added("physio on Mondays for 6 sessions except January 18")
  expect shown(changed(course, day("2027-01-26"), "{course.text} to 25"))
    == "01-11 02-01 02-08 02-15 02-22 03-01"
  pills = added("pills every day from January 11 except January 18")
  expect shown(changed(pills, day("2027-01-26"), "{pills.text} to 25"))
    == "01-11..01-17 01-26..2029-12-31"
  expect shown(changed(pills, day("2027-10-04"), "{pills.text} to March 1")) == give_the_year
}

test "a saved run keeps both its dates" {
  line = saved_earlier("pills every day from January 11 to June 30", "2027-01-08", [
    ("on june 30", "2027-06-30"),
  ])
  expect shown(changed(line, day("2027-05-03"), "pills every day from January 11"))
    == "01-11..2029-12-31"
  expect shown(changed(line, day("2027-08-02"), "pills every day until June 30"))
    == "2026-01-01..06-30"
}
