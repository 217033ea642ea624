// Reads one date, such as "March 3", "the 3rd of March 2027" or "tomorrow". If it has no year,
// years.stet chooses one.
import time
import ../rules/days { CalendarDay, Day, Month, Weekday, Year }
import ./older_saves
import ./reader { Reader }
import ./vocabulary

// A relative date, such as "tomorrow", is read from today until it's known what its role is.
pub type Date = exact(Day) | relative(words: Text, day: Day) | loose(LooseDate)

// A date whose year hasn't been worked out. Its words are `start..end`.
pub data LooseDate {
  month: Month,
  number: Int,
  weekday: Weekday?,
  start: Int,
  end: Int,
  names_month: Bool,
}

// In a list such as "March 3 and 10", `month_before` is the month of the date before.
pub fn read_date(edit reader: Reader, month_before: Month? = none) -> Date? {
  if reader.attempt(read_relative) is some(date) { return date }
  if read_figures(edit reader) is some(day) { return :exact(day) }

  start = reader.at
  weekday = vocabulary.weekday(reader.peek())
  if weekday is not none { reader.at += 1 }
  (month, number) = try read_month_and_number(edit reader, month_before)
  names_month = reader.words[start..reader.at].any(word => vocabulary.month(word.text) is not none)
  loose = LooseDate { month, number, weekday, start, end: reader.at, names_month }
  if reader.peek().size != 4 { return :loose(loose) }
  written = reader.peek().parse_digits(10) else return :loose(loose)
  reader.at += 1
  year = Year.of(written) else fail reader.problem(start, "That’s too far away for this calendar.")
  :exact(Date.loose(loose).checked(reader, days.of(year, month, number)))
}

pub fn ends_with_year(reader: Reader) -> Bool {
  figures = reader.peek(ahead: -1).first_bytes(4)
  figures.size == 4 and figures.parse_digits(10) is not none
}

// A loose date has none yet.
pub fn Date.day(self) -> Day? {
  if self is :exact(day) | :relative(_, day) { day } else { none }
}

pub fn Date.words(self) -> Text {
  match self {
    :exact(day) => "{days.date_of(day)}"
    :relative(words, _) => words
    :loose(loose) => "{loose.month.name} {loose.number}"
  }
}

pub fn Date.month(self) -> Month {
  match self {
    :exact(day) | :relative(_, day) => days.month_of(day)
    :loose(loose) => loose.month
  }
}

pub fn Date.number(self) -> Int {
  match self {
    :exact(day) | :relative(_, day) => days.date_of(day).day
    :loose(loose) => loose.number
  }
}

pub fn Date.borrows_month(self) -> Bool { self is :loose(loose) and not loose.names_month }

// Flags a date that has no day in the year that was found for it, or is on another weekday there.
pub fn Date.checked(self, reader: Reader, found: Day?) -> Day {
  :loose(loose) = self else return found else panic("any other date has its day")
  day = found else fail reader.problem(loose.start, "There’s no such day in {loose.month.label}.")
  actual = days.weekday_of(day)
  if loose.weekday is some(said) and said != actual and reader.pass.course_days != :sought {
    fail reader.problem(
      loose.start,
      "{days.with_year(day)} is a {actual.label}, not a {said.label}.",
    )
  }

  day
}

fn read_relative(edit reader: Reader) -> Date? {
  start = reader.at
  today: Day = reader.context.today
  if reader.accept("today") { return relative(reader, "today", today) }
  if reader.accept("tomorrow") { return relative(reader, "tomorrow", today + 1) }

  is_next = reader.accept("next")
  if not is_next and not reader.accept("this coming|this") { return none }
  weekday = try vocabulary.weekday(reader.peek())
  reader.at += 1
  if not is_next { return coming(reader, weekday) }

  sooner = days.on_or_after(today + 1, weekday)
  message = "People mean different days by “{reader.typed(start)}”. Which is it?"
  fail reader.problem(start, message, fixes: [days.short(sooner), days.short(sooner + 7)])
}

pub fn coming(reader: Reader, weekday: Weekday) -> Date {
  relative(reader, weekday.name, days.on_or_after(reader.context.today, weekday))
}

fn relative(reader: Reader, words: Str, from_today: Day) -> Date {
  :relative(words, older_saves.relative_day(reader, words) else from_today)
}

// Only 2027-03-04 is read. 3/4 is March 4 to some people and April 3 to others.
fn read_figures(edit reader: Reader) -> Day? {
  day = try CalendarDay.of((try time.Date.parse(reader.peek())).day_number())
  reader.at += 1
  day
}

fn read_month_and_number(edit reader: Reader, month_before: Month?) -> (Month, Int)? {
  if vocabulary.month(reader.peek()) is some(month) {
    reader.at += 1
    if reader.follows_comma() { return none }
    return (month, try read_number(edit reader))
  }

  number = try read_number(edit reader)
  month = reader.attempt(read_month_after) else shared_month(reader) else month_before
  (try month, number)
}

pub fn read_number(edit reader: Reader) -> Int? {
  reader.accept("the")
  number = try (vocabulary.ordinal(reader.peek()) else reader.peek().parse_digits(10))
  reader.at += 1

  // These are "3 pm", "3 days later", "3 times a day" and "the 3rd Friday".
  next = if reader.follows_comma() { "" } else { reader.peek() }
  if number > 99
      or next is "am" | "pm" | "oclock" | "days" | "times"
      or vocabulary.weekday(next) is not none {
    return none
  }

  number
}

pub fn read_month_after(edit reader: Reader) -> Month? {
  if reader.follows_comma() { return none }
  reader.accept("of")
  month = try vocabulary.month(reader.peek())
  reader.at += 1
  month
}

// In "3 and 10 March", the 3 has to look ahead for its month. In "the 3rd, until 10 March", it has
// none.
fn shared_month(take ahead: Reader) -> Month? {
  loop {
    is_joined = ahead.accept("and") or ahead.follows_comma() or ahead.accept_range_word()
    if not is_joined { return none }
    _ = try read_number(edit ahead)
    if ahead.attempt(read_month_after) is some(month) { return month }
  }
}
