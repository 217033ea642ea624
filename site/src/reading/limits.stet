// Reads when a reminder starts and ends, and which months it's kept to.
import ../rules/days { Day, Month, Span }
import ./bookings { TypedBooking }
import ./date_lists
import ./dates { Date }
import ./lists
import ./reader { Reader }
import ./repeats { Length }
import ./runs { Run }
import ./times
import ./vocabulary
import ./years

pub type Limit = start(Day) | end(End) | between(Span) | only_in(List<Month>) | course(TypedBooking)

// An end can't be worked out until the start is known.
pub type End = on(Date) | after(Length)

pub fn read_limit(edit reader: Reader) -> Limit? {
  reader.attempt(read_between)
    else reader.attempt(read_season)
    else reader.attempt(read_start)
    else reader.attempt(read_end)
}

fn read_between(edit reader: Reader) -> Limit? {
  start = reader.at
  joiners = if reader.peek() == "between" { "and" } else { "to|through|thru|until|till|-" }
  if not reader.accept("from|between") { return none }
  first = years.in_role(try dates.read_date(edit reader), reader, :run_start)
  after_first = copy reader
  if not reader.accept(joiners) or times.is_range_set_off(copy reader) { return none }
  date_lists.refuse_day_between_months(after_first, start + 1, first)
  last = try dates.read_date(edit reader, month_before: first.month())
  run = Run { from: first, to: years.in_role(last, reader, :run_end), purpose: :limits, start }
  :between(run.span(edit reader, reader.context.today))
}

fn read_season(edit reader: Reader) -> Limit? {
  is_run = reader.accept("only from|from")
  if not is_run and not reader.accept("only in|only during|in|during|of") { return none }
  months = try lists.read_months(edit reader, :limits)
  if is_run and months.size == 1 { return none }
  reader.accept("only")
  :only_in(months)
}

fn read_start(edit reader: Reader) -> Limit? {
  if not reader.accept("starting from|starting|beginning|from") { return none }
  date = try read_boundary(edit reader)
  :start(
    years.on_or_after(date, edit reader, reader.context.today - years.days_looked_back, :start)
  )
}

fn read_end(edit reader: Reader) -> Limit? {
  if reader.attempt(bookings.read_booking) is some(booking) { return :course(booking) }
  if reader.peek() == "for" { return :end(:after(try read_how_long(edit reader))) }
  if not reader.accept("until|till|through|ending") { return none }
  :end(:on(try read_boundary(edit reader)))
}

// "For morning" and "for the next day" say what it's for, and not for how long.
fn read_how_long(edit reader: Reader) -> Length? {
  has_article = reader.accept("for the next|for a")
  if not has_article { reader.accept("for") }
  has_count = vocabulary.count(reader.peek()) is not none
  length = try repeats.read_length(edit reader)
  if has_count or (has_article and length.unit != :day) { length } else { none }
}

fn read_boundary(edit reader: Reader) -> Date? {
  start = reader.at
  reader.accept("on|in")
  if reader.attempt((edit it) => dates.read_date(edit it)) is some(date) { return date }
  if vocabulary.weekday(reader.peek()) is some(weekday) {
    reader.at += 1
    return dates.coming(reader, weekday)
  }

  // "Until June" could stop before June or after it.
  reader.accept("the end of|the start of|the beginning of")
  month = try lists.read_month(edit reader)
  year = days.date_of(reader.context.today).year
    + if Int(month) < Int(days.month_of(reader.context.today)) { 1 } else { 0 }
  length = days.month_length(try days.of(year, month, 1))
  fixes: List<Text> = ["{month.label} 1", "{month.label} {length}"]
  fail reader.problem(start, "Which day in {month.label}?", fixes: fixes)
}

pub fn End.last_day(self, edit reader: Reader, first: Day?) -> Day {
  today: Day = reader.context.today
  match self {
    :on(date) => {
      last = years.on_or_after(date, edit reader, max(today, first else today), :end)
      if first is some(day) { years.refuse_a_year_after(date, reader, day, last) }
      last
    }
    :after(length) => {
      last = day_after(first_day(edit reader, first), length) - 1
      days.CalendarDay.of(last) else fail reader.problem(0, "That’s too long for this calendar.")
    }
  }
}

// Whether `first..=last` is that long. Months and years are left to the date library.
pub spec fn lasts(first: Day, last: Day, length: Length) -> Bool {
  match length.unit {
    :day => last - first + 1 == length.count
    :week => last - first + 1 == 7 * length.count
    :month | :year => last + 1 == day_after(first, length)
  }
}

// With no start, a length or a course is counted from the one that it had, if that has gone by, or
// else from the day that it was typed.
pub fn first_day(edit reader: Reader, first: Day?) -> Day {
  if first is some(day) { return day }
  begun = if reader.beat(none) is some(beat) and beat.has_length_or_course {
    beat.start
  } else {
    none
  }

  reader.keep_first_day(begun else reader.context.today)
}

fn day_after(first: Day, length: Length) -> Day {
  months = match length.unit {
    :day => return first + length.count
    :week => return first + 7 * length.count
    :month => length.count
    :year => 12 * length.count
  }

  days.date_of(first).plus_months(months)?.day_number() else Int.max_value()
}
