// Gives a date its day: the one that its line remembers, or else one in the year that she's likely
// to mean. The two ends of a run depend on each other, so they're in runs.stet.
import ../rules/days { Day }
import ./dates { Date }
import ./kept { Role }
import ./older_saves
import ./reader { Reader }

// "Starting March 1", typed in April, means the one that has just gone.
pub const days_looked_back = 60

// The day that a start or an end already has, or else the next one.
pub fn on_or_after(date: Date, edit reader: Reader, earliest: Day, role: Role) -> Day {
  // The day that's handed out is saved, and takes the place of no other.
  claim if succeeds { reader.to_remember.has(role, date.words(), result) }
  claim reader.to_remember.has_all_of(old reader.to_remember)

  words = date.words()
  known =
    reader.day_in_role(role, words) else date.day() else older_saves.loose_day(reader, role, words)
  day = date.checked(reader, known else next(date, earliest))
  reader.keep(role, words, day)
  day
}

// A relative date needs its role before another date can borrow its month.
pub fn in_role(date: Date, reader: Reader, role: Role) -> Date {
  :relative(words, day) = date else return date
  :relative(words, reader.day_in_role(role, words) else day)
}

// The start may have gone, and the end that she meant with it.
pub fn refuse_a_year_after(end: Date, reader: Reader, first: Day, last: Day) {
  :loose(loose) = end else return
  if days.date_of(first).plus_months(12) is some(limit) and last >= limit.day_number() {
    message = "This would be a year or more after the start. Give each its year."
    fail Reader { ..reader, at: loose.end }.problem(loose.start, message)
  }
}

// The first day from `earliest` on that a date with no year could be.
pub fn next(date: Date, earliest: Day) -> Day? { nearest(date, earliest, 1) }

// The last such day up to `latest`.
pub fn previous(date: Date, latest: Day) -> Day? { nearest(date, latest, -1) }

// Searches forward if `direction` is 1, and back if it's -1. A February 29 can be eight years off.
fn nearest(date: Date, from: Day, direction: Int) -> Day? {
  :loose(loose) = date else return none
  for years in 0..=8 {
    day = days.of(days.date_of(from).year + years * direction, loose.month, loose.number)
      else continue
    if (day - from) * direction >= 0 { return day }
  }

  none
}
