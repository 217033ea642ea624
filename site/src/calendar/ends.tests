// An end that comes after an exception. These lines are added on Friday, January 8, 2027.
import ./wordings { added, saved_earlier, shown }

test "an end that's set off from an exception ends the line" {
  line = each(
    "pills every day, except January 18, until March 1",
    "pills every day (except January 18) until March 1",
    "pills every day; except January 18; through March 1",
  )
  expect shown(added(line), from: "2027-01-01") == "01-01..01-17 01-19..03-01"
}

test "so does one after a list" {
  line = added("pills every day, except January 18 and 25, until March 1")
  expect shown(line, from: "2027-01-01") == "01-01..01-17 01-19..01-24 01-26..03-01"
}

test "with no such mark, or after “except from”, it ends the run that's left out" {
  line = each(
    "pills every day except January 18 until January 22",
    "pills every day except from January 18, until January 22",
    "pills every day except January 18 (until January 22)",
    "pills every day except January 18, to January 22",
  )
  expect shown(added(line)) == "2026-01-01..01-17 01-23..2029-12-31"
}

test "a saved line gets its end back" {
  line = saved_earlier("pills every day, except January 18, until March 1", "2027-01-08", [
    ("on march 1", "2027-03-01"),
  ])
  expect shown(line) == "2026-01-01..01-17 01-19..03-01"
}
