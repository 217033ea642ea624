// Gives both ends of a run of dates their days. One date by itself is a run with the same two ends.
import ../rules/days { Day, Span }
import ./dates { Date }
import ./kept { Purpose }
import ./missed
import ./older_saves
import ./reader { Reader }
import ./vocabulary
import ./years

// The reader has just passed a run's words. Both its ends are kept, since she may take either away.
pub fn span_between(
  edit reader: Reader,
  start: Int,
  from: Date,
  to: Date,
  earliest: Day,
  purpose: Purpose,
) -> Span {
  phrase = "{from.words()} to {to.words()}"
  unchanged = (
    reader.day_in_same_run(phrase, purpose.first, from.words()),
    reader.day_in_same_run(phrase, purpose.last, to.words()),
  )
  span = if unchanged is (some(first), some(last)) {
    Span { last: to.checked(reader, last), first: from.checked(reader, first) }
  } else {
    new_span(reader, start, from, to, earliest, purpose)
  }

  reader.keep(purpose.first, from.words(), span.first, phrase: phrase)
  reader.keep(purpose.last, to.words(), span.last, phrase: phrase)
  span
}

// An end that the line already had stays where it was. With neither, a run with no year is the one
// that ends next, so it may already have begun.
pub fn new_span(
  reader: Reader,
  start: Int,
  from: Date,
  to: Date,
  earliest: Day,
  purpose: Purpose,
) -> Span {
  today: Day = reader.context.today
  backward = reader.problem(start, "These dates end before they begin.")
  (kept_first, kept_last): (Day?, Day?) = if shares_year(reader, from, to) {
    (none, none)
  } else {
    (
      reader.day_not_yet_used(purpose.first, from.words()),
      reader.day_not_yet_used(purpose.last, to.words()),
    )
  }

  // Neither "June 7 to June 3" nor "tomorrow until 5" runs on round the year. A line that has begun
  // may, as it does after "starting".
  goes_back = from.month() == to.month() and from.number() > to.number()
  has_begun = purpose == :limits and (kept_first else today) < today
  if goes_back
      and (to.borrows_month() or ((from, to) is (:loose(_), :loose(_)) and not has_begun)) {
    fail backward
  }

  last = to.checked(reader, to.day() else kept_last else match (kept_first, from.day()) {
    (some(day), _) => new_end(reader, day, to, purpose)
    (none, some(day)) => years.next(to, day)
    (none, none) => next_end(reader, from, to, earliest, purpose)
  })

  first = from.checked(reader, from.day() else kept_first else years.previous(from, last))
  if first > last { fail backward }
  if (kept_first else kept_last) is not none { years.refuse_a_year_after(to, reader, first, last) }

  // A new start that's close at hand isn't last year's, just because the old end has gone by.
  if kept_first is none
      and kept_last is not none
      and last < today
      and to is not :exact(_)
      and years.next(from, today - years.days_looked_back) is some(near)
      and last < near <= today + years.days_looked_back {
    fail backward
  }

  Span { first, last }
}

// The end that she has put to a run that already had its first day.
fn new_end(reader: Reader, first: Day, to: Date, purpose: Purpose) -> Day? {
  today: Day = reader.context.today
  next = try years.next(to, max(first, today))
  if purpose == :limits { return next }

  // Days that she names or leaves out may have just gone.
  nearest = try years.next(to, first)
  is_in_course = purpose == :left_out
    and (reader.course_days == :sought or missed.is_missed(reader, nearest, next))
  if nearest >= today - years.days_looked_back or is_in_course { nearest } else { next }
}

fn next_end(reader: Reader, from: Date, to: Date, earliest: Day, purpose: Purpose) -> Day? {
  next = try (older_saves.loose_day(reader, purpose.last, to.words()) else years.next(to, earliest))
  gone = try years.previous(to, next - 1)
  if purpose == :left_out and missed.is_missed(reader, gone, try years.previous(from, next)) {
    gone
  } else {
    next
  }
}

// In "June 3 to 7, 2028", the one year serves both days, as the one month does.
fn shares_year(reader: Reader, from: Date, to: Date) -> Bool {
  match (from, to) {
    (:exact(_), _) => to.borrows_month()
    (:loose(loose), :exact(_)) => reader.peek(ahead: -1).size == 4
      and reader.words[loose.start..reader.at].count(
        word => vocabulary.month(word.text) is not none
      ) == 1
    else => false
  }
}
