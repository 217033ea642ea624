// Reads dates such as "March 3", "the 3rd of March 2027" and "tomorrow", alone or in lists.
import time
import ../rules/days { CalendarDay, Day, Month, Span, Weekday, Year }
import ./kept { Purpose, Role }
import ./older_saves
import ./reader { Context, Problem, Reader }
import ./times
import ./vocabulary

const out_of_order = "If these are all days, give each its month. Put “at” before a time, and quotation marks around part of the name."

// "Starting March 1", typed in April, means the one that has just gone.
pub const days_looked_back = 60

// A relative date, such as "tomorrow", is read from today until it's known what its role is.
pub type Date = exact(Day) | relative(words: Text, day: Day) | loose(LooseDate)

// A date whose year hasn't been worked out. Its words are `start..end`.
pub type LooseDate {
  month: Month,
  number: Int,
  weekday: Weekday?,
  start: Int,
  end: Int,
  names_month: Bool,
}

// In a list such as "March 3 and 10", `month_before` is the month of the date before.
pub fn read_date(edit reader: Reader, month_before: Month? = none) -> Date? {
  if reader.attempt(read_relative) is some(date) { return date }
  if read_figures(edit reader) is some(day) { return :exact(day) }

  start = reader.at
  weekday = vocabulary.weekday(reader.peek())
  if weekday is not none { reader.at += 1 }
  (month, number) = try read_month_and_number(edit reader, month_before)
  names_month = reader.words[start..reader.at].any(word => vocabulary.month(word.text) is not none)
  loose = LooseDate { month, number, weekday, start, end: reader.at, names_month }
  if reader.peek().size != 4 { return :loose(loose) }
  written = reader.peek().parse_digits(10) else return :loose(loose)
  reader.at += 1
  year = Year.of(written) else fail reader.problem(start, "That’s too far away for this calendar.")
  :exact(Date.loose(loose).checked(reader, days.of(year, month, number)))
}

// Reads "March 3, 10 and 17" or "June 28 to July 5". Without a year, it's the next such date
// from `earliest` on.
pub fn read_spans(edit reader: Reader, earliest: Day, of_list: Purpose) -> List<Span>? {
  start = reader.at
  var earlier = List<Date>(), has_guessed_year = false
  reader.list((edit it) => {
    before = copy earlier.last()
    if before is not none and times.is_range_set_off(copy it, could_be_day: earlier.size > 1) {
      return none
    }

    item = it.at
    it.accept("on")
    typed = try read_listed_date(edit it, before?.month())
    var purpose = of_list
    var first = typed.in_role(it, purpose.first)
    if before is some(date) and is_out_of_order(date, first) {
      fail it.problem(start, out_of_order)
    }

    stands_alone = it.is_line_end_next(item, purpose)
    if stands_alone { older_saves.recover_swallowed_end(edit it, first, earliest) }
    end = if stands_alone {
      none
    } else {
      it.attempt((edit rest) => read_range_end(edit rest, first))
    }

    if end is none and purpose == :named {
      (purpose, first) = (:one_day, typed.in_role(it, :alone))
    }

    last = if end is some(date) { date.in_role(it, purpose.last) } else { copy first }
    if has_guessed_year and ends_with_year(it) {
      fail it.problem(start, "Give each of these dates its year, or leave the year out.")
    }

    has_guessed_year = has_guessed_year or (first is :loose(_) and last is :loose(_))
    earlier.push(last)
    [span_between(edit it, start, first, last, earliest, purpose)]
  })
}

// The 20 of "suite 20, 3 March" and the 3 of "tomorrow, 3" are unlikely to be days of that month.
fn is_out_of_order(earlier: Date, later: Date) -> Bool {
  (earlier.borrows_month() or later.borrows_month())
    and earlier.month() == later.month()
    and earlier.number() >= later.number()
}

pub fn read_range_end(edit reader: Reader, first: Date) -> Date? {
  if not reader.accept_range_word() or times.is_range_set_off(copy reader) { return none }
  read_listed_date(edit reader, first.month())
}

fn read_listed_date(edit reader: Reader, month_before: Month?) -> Date? {
  start = reader.at
  date = try read_date(edit reader, month_before: month_before)
  refuse_day_between_months(copy reader, start, date)
  date
}

// The 7 of "June 3-7 and 12 July" could be in either month. The reader has just passed `date`,
// whose words begin at `start`.
pub fn refuse_day_between_months(take ahead: Reader, start: Int, date: Date) {
  lead = if vocabulary.weekday(ahead.words[start].text) is none { start } else { start + 1 }
  word = ahead.words.get(lead)?.text else return
  if vocabulary.month(word) is none and time.Date.parse(word) is none { return }
  day_start = read_joined_day(edit ahead) else return
  if ahead.attempt(read_month_after) is not none { return }
  (day, place) = (ahead.typed(day_start), ahead.problem(day_start, ""))
  while read_joined_day(edit ahead) is not none {
    later = ahead.attempt(read_month_after) else continue
    fail Problem {
      ..place,
      message: "I can’t tell which date “{day}” goes with. Give each day its month.",
      fixes: ["{date.month().label} {day}", "{day} {later.label}"],
    }
  }
}

// Moves past "and on Monday the 12th", or just ", 12", and gives where its number begins.
fn read_joined_day(edit reader: Reader) -> Int? {
  is_joined = reader.accept("and from|or from|nor from|and|or|nor")
    or reader.follows_comma()
    or reader.accept_range_word()
  if not is_joined { return none }
  reader.accept("on")
  if vocabulary.weekday(reader.peek()) is not none { reader.at += 1 }
  start = reader.at
  _ = try read_number(edit reader)
  start
}

pub fn ends_with_year(reader: Reader) -> Bool {
  figures = reader.peek(ahead: -1).first_bytes(4)
  figures.size == 4 and figures.parse_digits(10) is not none
}

// The reader has just passed a run's words. Both its ends are kept, since she may take either away.
pub fn span_between(
  edit reader: Reader,
  start: Int,
  from: Date,
  to: Date,
  earliest: Day,
  purpose: Purpose,
) -> Span {
  phrase = "{from.words()} to {to.words()}"
  unchanged = (
    reader.day_in_same_run(phrase, purpose.first, from.words()),
    reader.day_in_same_run(phrase, purpose.last, to.words()),
  )
  span = if unchanged is (some(first), some(last)) {
    Span { last: to.checked(reader, last), first: from.checked(reader, first) }
  } else {
    new_span(reader, start, from, to, earliest, purpose)
  }

  reader.keep(purpose.first, from.words(), span.first, phrase: phrase)
  reader.keep(purpose.last, to.words(), span.last, phrase: phrase)
  span
}

// An end that the line already had stays where it was. With neither, a run with no year is the one
// that ends next, so it may already have begun.
pub fn new_span(
  reader: Reader,
  start: Int,
  from: Date,
  to: Date,
  earliest: Day,
  purpose: Purpose,
) -> Span {
  today: Day = reader.context.today
  backward = reader.problem(start, "These dates end before they begin.")
  (kept_first, kept_last): (Day?, Day?) = if shares_year(reader, from, to) {
    (none, none)
  } else {
    (
      reader.day_not_yet_used(purpose.first, from.words()),
      reader.day_not_yet_used(purpose.last, to.words()),
    )
  }

  // Neither "June 7 to June 3" nor "tomorrow until 5" runs on round the year. A line that has begun
  // may, as it does after "starting".
  goes_back = from.month() == to.month() and from.number() > to.number()
  has_begun = purpose == :limits and (kept_first else today) < today
  if goes_back
      and (to.borrows_month() or ((from, to) is (:loose(_), :loose(_)) and not has_begun)) {
    fail backward
  }

  last = to.checked(reader, to.day() else kept_last else match (kept_first, from.day()) {
    (some(day), _) => new_end(reader, day, to, purpose)
    (none, some(day)) => to.nearest(day, 1)
    (none, none) => next_end(reader, from, to, earliest, purpose)
  })

  first = from.checked(reader, from.day() else kept_first else from.nearest(last, -1))
  if first > last { fail backward }
  if (kept_first else kept_last) is not none { to.refuse_a_year_after(reader, first, last) }

  // A new start that's close at hand isn't last year's, just because the old end has gone by.
  if kept_first is none
      and kept_last is not none
      and last < today
      and to is not :exact(_)
      and from.nearest(today - days_looked_back, 1) is some(near)
      and last < near <= today + days_looked_back {
    fail backward
  }

  Span { first, last }
}

// The end that she has put to a run that already had its first day.
fn new_end(reader: Reader, first: Day, to: Date, purpose: Purpose) -> Day? {
  today: Day = reader.context.today
  next = try to.nearest(max(first, today), 1)
  if purpose == :limits { return next }

  // Days that she names or leaves out may have just gone.
  nearest = try to.nearest(first, 1)
  is_in_course =
    purpose == :left_out and (reader.course_days == :sought or is_missed(reader, nearest, next))
  if nearest >= today - days_looked_back or is_in_course { nearest } else { next }
}

fn next_end(reader: Reader, from: Date, to: Date, earliest: Day, purpose: Purpose) -> Day? {
  next = try (older_saves.loose_day(reader, purpose.last, to.words()) else to.nearest(earliest, 1))
  gone = try to.nearest(next - 1, -1)
  if purpose == :left_out and is_missed(reader, gone, try from.nearest(next, -1)) {
    gone
  } else {
    next
  }
}

// Whether a course had begun by a day that has gone, and will be over before the next such day.
fn is_missed(reader: Reader, gone: Day, next: Day) -> Bool {
  reader.course_days is :found(course)
    and course.first <= gone < reader.context.today
    and next > course.last
}

// In "June 3 to 7, 2028", the one year serves both days, as the one month does.
fn shares_year(reader: Reader, from: Date, to: Date) -> Bool {
  match (from, to) {
    (:exact(_), _) => to.borrows_month()
    (:loose(loose), :exact(_)) => reader.peek(ahead: -1).size == 4
      and reader.words[loose.start..reader.at].count(
        word => vocabulary.month(word.text) is not none
      ) == 1
    else => false
  }
}

// The start may have gone, and the end that she meant with it.
pub fn Date.refuse_a_year_after(self, reader: Reader, first: Day, last: Day) {
  :loose(loose) = self else return
  if days.date_of(first).plus_months(12) is some(limit) and last >= limit.day_number() {
    message = "This would be a year or more after the start. Give each its year."
    fail Reader { ..reader, at: loose.end }.problem(loose.start, message)
  }
}

// The day that a start or an end already has, or else the next one.
pub fn Date.on_or_after(self, edit reader: Reader, earliest: Day, role: Role) -> Day {
  known = reader.day_in_role(role, @words())
    else @day()
    else older_saves.loose_day(reader, role, @words())
  day = @checked(reader, known else @nearest(earliest, 1))
  reader.keep(role, @words(), day)
  day
}

// A relative date needs its role before another date can borrow its month.
pub fn Date.in_role(self, reader: Reader, role: Role) -> Date {
  :relative(words, day) = self else return self
  :relative(words, reader.day_in_role(role, words) else day)
}

// A loose date has none yet.
fn Date.day(self) -> Day? {
  if self is :exact(day) | :relative(_, day) { day } else { none }
}

pub fn Date.words(self) -> Text {
  match self {
    :exact(day) => "{days.date_of(day)}"
    :relative(words, _) => words
    :loose(loose) => "{loose.month.name} {loose.number}"
  }
}

pub fn Date.month(self) -> Month {
  match self {
    :exact(day) | :relative(_, day) => days.month_of(day)
    :loose(loose) => loose.month
  }
}

fn Date.number(self) -> Int {
  match self {
    :exact(day) | :relative(_, day) => days.date_of(day).day
    :loose(loose) => loose.number
  }
}

fn Date.borrows_month(self) -> Bool { self is :loose(loose) and not loose.names_month }

// Searches forward if `direction` is 1, and back if it's -1. A February 29 can be eight years off.
fn Date.nearest(self, from: Day, direction: Int) -> Day? {
  :loose(loose) = self else return none
  for years in 0..=8 {
    day = days.of(days.date_of(from).year + years * direction, loose.month, loose.number)
      else continue
    if (day - from) * direction >= 0 { return day }
  }

  none
}

fn Date.checked(self, reader: Reader, found: Day?) -> Day {
  :loose(loose) = self else return found else panic("any other date has its day")
  day = found else fail reader.problem(loose.start, "There’s no such day in {loose.month.label}.")
  actual = days.weekday_of(day)
  if loose.weekday is some(said) and said != actual and reader.course_days != :sought {
    fail reader.problem(
      loose.start,
      "{days.with_year(day)} is a {actual.label}, not a {said.label}.",
    )
  }

  day
}

fn read_relative(edit reader: Reader) -> Date? {
  start = reader.at
  today: Day = reader.context.today
  if reader.accept("today") { return relative(reader, "today", today) }
  if reader.accept("tomorrow") { return relative(reader, "tomorrow", today + 1) }

  is_next = reader.accept("next")
  if not is_next and not reader.accept("this coming|this") { return none }
  weekday = try vocabulary.weekday(reader.peek())
  reader.at += 1
  if not is_next { return coming(reader, weekday) }

  sooner = days.on_or_after(today + 1, weekday)
  message = "People mean different days by “{reader.typed(start)}”. Which is it?"
  fail reader.problem(start, message, fixes: [days.short(sooner), days.short(sooner + 7)])
}

pub fn coming(reader: Reader, weekday: Weekday) -> Date {
  relative(reader, weekday.name, days.on_or_after(reader.context.today, weekday))
}

fn relative(reader: Reader, words: Str, from_today: Day) -> Date {
  :relative(words, older_saves.relative_day(reader, words) else from_today)
}

// Whatever in a line, understood or not, may mean one day or another by when it's typed.
pub fn loose_parts(line: Str, context: Context) -> List<Text> {
  var reader = Reader(line, context), parts = List<Text>()
  for at in 0..reader.words.size {
    reader.at = at
    word = reader.peek()
    if word is "today" | "tomorrow" | "this" | "for" { parts.push(word) }
    if (vocabulary.weekday(word) else vocabulary.plural_weekday(word)) is some(weekday) {
      parts.push(weekday.name)
    }

    date = read_date(edit reader) catch _ { continue }
    if date is some(found) and found is :loose(_) { parts.push(found.words()) }
  }

  parts
}

// Only 2027-03-04 is read. 3/4 is March 4 to some people and April 3 to others.
fn read_figures(edit reader: Reader) -> Day? {
  day = try CalendarDay.of((try time.Date.parse(reader.peek())).day_number())
  reader.at += 1
  day
}

fn read_month_and_number(edit reader: Reader, month_before: Month?) -> (Month, Int)? {
  if vocabulary.month(reader.peek()) is some(month) {
    reader.at += 1
    if reader.follows_comma() { return none }
    return (month, try read_number(edit reader))
  }

  number = try read_number(edit reader)
  month = reader.attempt(read_month_after) else shared_month(reader) else month_before
  (try month, number)
}

fn read_number(edit reader: Reader) -> Int? {
  reader.accept("the")
  number = try (vocabulary.ordinal(reader.peek()) else reader.peek().parse_digits(10))
  reader.at += 1

  // These are "3 pm", "3 days later", "3 times a day" and "the 3rd Friday".
  next = if reader.follows_comma() { "" } else { reader.peek() }
  if number > 99
      or next is "am" | "pm" | "oclock" | "days" | "times"
      or vocabulary.weekday(next) is not none {
    return none
  }

  number
}

fn read_month_after(edit reader: Reader) -> Month? {
  if reader.follows_comma() { return none }
  reader.accept("of")
  month = try vocabulary.month(reader.peek())
  reader.at += 1
  month
}

// In "3 and 10 March", the 3 has to look ahead for its month. In "the 3rd, until 10 March", it has
// none.
fn shared_month(take ahead: Reader) -> Month? {
  loop {
    is_joined = ahead.accept("and") or ahead.follows_comma() or ahead.accept_range_word()
    if not is_joined { return none }
    _ = try read_number(edit ahead)
    if ahead.attempt(read_month_after) is some(month) { return month }
  }
}
