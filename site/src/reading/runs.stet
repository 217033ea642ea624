// Gives both ends of a run of dates their days. One date by itself is a run with the same two ends.
import ../rules/days { Day, Span }
import ./dates { Date }
import ./kept { Purpose }
import ./missed
import ./older_saves
import ./reader { Problem, Reader }
import ./vocabulary
import ./years

// Its words begin at `start`, and the reader has just passed them.
pub data Run { from: Date, to: Date, purpose: Purpose, start: Int }

// The days of those ends that the line already had.
data KeptEnds { first: Day? = none, last: Day? = none }

// A named date has a role of its own when it's by itself.
pub fn of_one_date(typed: Date, reader: Reader, of_list: Purpose, start: Int) -> Run {
  purpose = if of_list == :named { Purpose.one_day } else { of_list }
  date = years.in_role(typed, reader, purpose.first)
  Run { from: date, to: date, purpose, start }
}

// Both ends are kept, since she may take either away.
pub fn Run.span(self, edit reader: Reader, earliest: Day) -> Span {
  // The days that are handed out are saved, and take the place of no others.
  claim if succeeds {
    reader.to_remember.has(@purpose.first, @from.words(), result.first)
      and reader.to_remember.has(@purpose.last, @to.words(), result.last)
  }

  claim reader.to_remember.has_all_of(old reader.to_remember)

  phrase = @phrase()
  span = @unchanged_span(reader, phrase) else @new_span(reader, earliest)
  reader.keep(@purpose.first, @from.words(), span.first, phrase: phrase)
  reader.keep(@purpose.last, @to.words(), span.last, phrase: phrase)
  span
}

fn Run.phrase(self) -> Text { "{@from.words()} to {@to.words()}" }

fn Run.unchanged_span(self, reader: Reader, phrase: Str) -> Span? {
  first = try reader.day_in_same_run(phrase, @purpose.first, @from.words())
  last = try reader.day_in_same_run(phrase, @purpose.last, @to.words())
  Span { last: @to.checked(reader, last), first: @from.checked(reader, first) }
}

// An end that the line already had stays where it was. With neither, a run with no year is the one
// that ends next, so it may already have begun.
pub fn Run.new_span(self, reader: Reader, earliest: Day) -> Span {
  had = @kept_ends(reader)
  if @is_written_backward(reader, had) { fail @ends_too_soon(reader) }

  last = @to.checked(reader, @to.day() else had.last else @new_last(reader, had, earliest))
  first = @from.checked(reader, @from.day() else had.first else years.previous(@from, last))
  if first > last { fail @ends_too_soon(reader) }
  if had != KeptEnds {} { years.refuse_a_year_after(@to, reader, first, last) }
  if @starts_after_old_end(reader, had, last) { fail @ends_too_soon(reader) }
  Span { first, last }
}

fn Run.kept_ends(self, reader: Reader) -> KeptEnds {
  if @shares_year(reader) { return KeptEnds {} }
  KeptEnds {
    first: reader.day_not_yet_used(@purpose.first, @from.words()),
    last: reader.day_not_yet_used(@purpose.last, @to.words()),
  }
}

// In "June 3 to 7, 2028", the one year serves both days, as the one month does.
fn Run.shares_year(self, reader: Reader) -> Bool {
  match (@from, @to) {
    (:exact(_), _) => @to.borrows_month()
    (:loose(loose), :exact(_)) => reader.peek(ahead: -1).size == 4
      and reader.words[loose.start..reader.at].count(
        word => vocabulary.month(word.text) is not none
      ) == 1
    else => false
  }
}

// The day of an end that's new, and has no year.
fn Run.new_last(self, reader: Reader, had: KeptEnds, earliest: Day) -> Day? {
  match (had.first, @from.day()) {
    (some(first), _) => @end_after_kept(reader, first)
    (none, some(first)) => years.next(@to, first)
    (none, none) => @next_end(reader, earliest)
  }
}

// The end that she has put to a run that already had its first day.
fn Run.end_after_kept(self, reader: Reader, first: Day) -> Day? {
  today: Day = reader.context.today
  next = try years.next(@to, max(first, today))
  if @purpose == :limits { return next }

  // Days that she names or leaves out may have just gone.
  nearest = try years.next(@to, first)
  is_in_course = @purpose == :left_out and missed.may_be_missed(reader, nearest, next)
  if nearest >= today - years.days_looked_back or is_in_course { nearest } else { next }
}

fn Run.next_end(self, reader: Reader, earliest: Day) -> Day? {
  saved = older_saves.loose_day(reader, @purpose.last, @to.words())
  next = try (saved else years.next(@to, earliest))
  gone = try years.previous(@to, next - 1)
  if @purpose != :left_out { return next }
  if missed.is_missed(reader, gone, try years.previous(@from, next)) { gone } else { next }
}

// Neither "June 7 to June 3" nor "tomorrow until 5" runs on round the year. A line that has begun
// may, as it does after "starting".
fn Run.is_written_backward(self, reader: Reader, had: KeptEnds) -> Bool {
  goes_back = @from.month() == @to.month() and @from.number() > @to.number()
  has_no_year = @from is :loose(_) and @to is :loose(_)
  has_begun = @purpose == :limits and had.first is some(first) and first < reader.context.today
  goes_back and (@to.borrows_month() or (has_no_year and not has_begun))
}

// A new start that's close at hand isn't last year's, just because the old end has gone by.
fn Run.starts_after_old_end(self, reader: Reader, had: KeptEnds, last: Day) -> Bool {
  today: Day = reader.context.today
  had is KeptEnds { first: none, last: some(_) }
    and last < today
    and @to is not :exact(_)
    and years.next(@from, today - years.days_looked_back) is some(near)
    and last < near <= today + years.days_looked_back
}

fn Run.ends_too_soon(self, reader: Reader) -> Problem {
  reader.problem(@start, "These dates end before they begin.")
}
