// Changing one end of a run of dates. These lines are added on Friday, January 8, 2027.
import sim
import ../reading/samples { reminder_of }
import ../rules/days { Day }
import ../rules/helpers { day, january_8 }
import ./notebook { Line }
import ./wordings { added, changed, saved_earlier, shown }

const give_the_year = "This would be a year or more after the start. Give each its year."

test "a start keeps its year when its end is taken off, and when another is put on" {
  first = added("pills every day from January 11 to June 30")
  line = changed(first, day("2027-05-03"), "pills every day from January 11")
  expect shown(line) == "01-11..2029-12-31"
  (end, meant) = each(
    ("March 1", give_the_year),
    ("March 1, 2028", "01-11..2028-03-01"),
    ("December 1", "01-11..12-01"),
    ("January 10", "01-11..2028-01-10"),
    ("January 11", give_the_year),
  )
  expect shown(changed(line, day("2027-10-04"), "{line.text} until {end}")) == meant
}

test "an exception keeps its year when it's made a run" {
  course = added("physio on Mondays for 6 sessions except January 18")
  expect shown(changed(course, day("2027-01-26"), "{course.text} to 25"))
    == "01-11 02-01 02-08 02-15 02-22 03-01"
  pills = added("pills every day from January 11 except January 18")
  expect shown(changed(pills, day("2027-01-26"), "{pills.text} to 25"))
    == "01-11..01-17 01-26..2029-12-31"
  expect shown(changed(pills, day("2027-10-04"), "{pills.text} to March 1")) == give_the_year
}

test "a saved run keeps both its dates" {
  line = saved_earlier("pills every day from January 11 to June 30", "2027-01-08", [
    ("on june 30", "2027-06-30"),
  ])
  expect shown(changed(line, day("2027-05-03"), "pills every day from January 11"))
    == "01-11..2029-12-31"
  expect shown(changed(line, day("2027-08-02"), "pills every day until June 30"))
    == "2026-01-01..06-30"
}

type Run = limits | named | left_out
type Ahead = Int where 1 <= it <= 150
type DaysLater = Int where 0 <= it <= 500

// One of the ways to write a line with these ends, of which it has at least one.
fn Run.text(self, first: Text?, last: Text?) -> Text {
  forms: List<Text> = match (self, first, last) {
    (:limits, _, none) => ["daily from #", "daily starting #"]
    (:limits, none, _) => ["daily until @", "daily ending @"]
    (:limits, _, _) => ["daily from # to @", "daily between # and @", "daily starting #, until @"]
    (:named, some(_), some(_)) => ["# to @", "from # until @"]
    (:named, _, _) => ["on #@"]
    (:left_out, some(_), some(_)) => ["daily except # to @", "daily, but not from # through @"]
    (:left_out, _, _) => ["daily except #@"]
  }

  "pills {sim.one_of(forms).replace("#", first else "").replace("@", last else "")}"
}

fn Run.ends(self, line: Line) -> (Day?, Day?) {
  rule = reminder_of(line).rule.in_short()
  match (rule.exceptions, rule.pattern) {
    ([:dates([span])], _) | (_, :dates([span])) => (span.first, span.last)
    else => (rule.first, rule.last)
  }
}

test "whatever she does to one end of a run, and whenever, the other stays where it was" (
  run: Run,
  begins: Ahead,
  lasts: Ahead,
  other: Ahead,
  later: DaysLater,
  had_both: Bool,
) {
  set_time_limit(120s)
  (first, last, now) = (january_8 + begins, january_8 + begins + lasts, january_8 + later)
  (from, to) = (days.short(first), days.short(last))
  with_start = added(run.text(from, if had_both { to } else { none }))
  with_end = added(run.text(if had_both { from } else { none }, to))
  expect run.ends(changed(with_start, now, run.text(from, none))).0 == first
  expect run.ends(changed(with_end, now, run.text(none, to))).1 == last

  // An end with its year.
  dated = changed(with_start, now, run.text(from, days.with_year(last + 3 * other)))
  expect run.ends(dated) == (some(first), some(last + 3 * other))
  dated_start = changed(with_end, now, run.text(days.with_year(last - other), to))
  expect run.ends(dated_start) == (some(last - other), some(last))

  // An end with no year is one that's still to come, or else she's asked for the year.
  new_last = last + other
  ended = changed(with_start, now, run.text(from, days.short(new_last)))
  if new_last >= now {
    expect run.ends(ended) == (some(first), some(new_last))
  } else if run == :limits or new_last < now - 60 {
    expect shown(ended) == give_the_year
  }
}

test "a start with its year, or a relative one, is kept too" {
  line = added("pills daily from {each("tomorrow", "January 9, 2027")}")
  expect shown(changed(line, day("2027-10-04"), "{line.text} until March 1")) == give_the_year
  expect shown(changed(line, day("2027-02-04"), "{line.text} until March 1")) == "01-09..03-01"
}

test "a new start isn't put in last year to come before an end that has gone" {
  line = added("heating daily from October 1 to April 30")
  expect shown(changed(line, day("2027-09-20"), "heating daily from October 15 to April 30"))
    == "These dates end before they begin."
  expect shown(changed(line, day("2027-05-20"), "heating daily from October 15 to April 30"))
    == "2026-10-15..04-30"
}

test "a year that's written after a month's days is the year of both" {
  line = added("away June 3 to 7{each("", ", 2027")}")
  expect shown(changed(line, january_8 + 1, "away June 3 to 7, 2028")) == "2028-06-03..2028-06-07"
}

test "runs with the same words in different years each keep their own" {
  line = added("away December 20 to January 3, 2028")
  both = changed(line, january_8 + 1, "{line.text} and December 20 to January 3, 2029")
  expect shown(both) == "12-20..2028-01-03 2028-12-20..2029-01-03"
  longer = changed(both, january_8 + 2, "{line.text} and December 20 to January 5, 2029")
  expect shown(longer) == "12-20..2028-01-03 2028-12-20..2029-01-05"
}
