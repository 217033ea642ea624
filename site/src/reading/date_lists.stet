// Reads lists and runs of dates, in which one date may borrow its month from another.
import time
import ../rules/days { Day, Month, Span }
import ./dates { Date }
import ./kept { Purpose }
import ./older_saves
import ./reader { Reader }
import ./runs { Run }
import ./times
import ./vocabulary
import ./years

const out_of_order = "If these are all days, give each its month. Put “at” before a time, and quotation marks around part of the name."

// Reads "March 3, 10 and 17" or "June 28 to July 5". Without a year, it's the next such date
// from `earliest` on.
pub fn read_spans(edit reader: Reader, earliest: Day, purpose: Purpose) -> List<Span>? {
  start = reader.at
  var earlier = List<Date>(), has_guessed_year = false
  reader.list((edit it) => {
    before = copy earlier.last()
    if before is not none and times.is_range_set_off(copy it, could_be_day: earlier.size > 1) {
      return none
    }

    item = it.at
    it.accept("on")
    typed = try read_listed_date(edit it, before?.month())
    first = years.in_role(typed, it, purpose.first)
    if before is some(date) and is_out_of_order(date, first) {
      fail it.problem(start, out_of_order)
    }

    stands_alone = it.is_line_end_next(item, purpose)
    if stands_alone { older_saves.recover_swallowed_end(edit it, first, earliest) }
    run = if not stands_alone
        and it.attempt((edit rest) => read_range_end(edit rest, first)) is some(end) {
      Run { from: first, to: years.in_role(end, it, purpose.last), purpose, start }
    } else {
      runs.of_one_date(typed, it, purpose, start)
    }

    if has_guessed_year and dates.ends_with_year(it) {
      fail it.problem(start, "Give each of these dates its year, or leave the year out.")
    }

    has_guessed_year = has_guessed_year or (run.from, run.to) is (:loose(_), :loose(_))
    earlier.push(run.to)
    [run.span(edit it, earliest)]
  })
}

// The 20 of "suite 20, 3 March" and the 3 of "tomorrow, 3" are unlikely to be days of that month.
fn is_out_of_order(earlier: Date, later: Date) -> Bool {
  (earlier.borrows_month() or later.borrows_month())
    and earlier.month() == later.month()
    and earlier.number() >= later.number()
}

pub fn read_range_end(edit reader: Reader, first: Date) -> Date? {
  if not reader.accept_range_word() or times.is_range_set_off(copy reader) { return none }
  read_listed_date(edit reader, first.month())
}

fn read_listed_date(edit reader: Reader, month_before: Month?) -> Date? {
  start = reader.at
  date = try dates.read_date(edit reader, month_before: month_before)
  refuse_day_between_months(copy reader, start, date)
  date
}

// The 7 of "June 3-7 and 12 July" could be in either month. The reader has just passed `date`,
// whose words begin at `start`.
pub fn refuse_day_between_months(take ahead: Reader, start: Int, date: Date) {
  lead = if vocabulary.weekday(ahead.words[start].text) is none { start } else { start + 1 }
  word = ahead.words.get(lead)?.text else return
  if vocabulary.month(word) is none and time.Date.parse(word) is none { return }
  day_start = read_joined_day(edit ahead) else return
  if ahead.attempt(dates.read_month_after) is not none { return }
  (day, place) = (ahead.typed(day_start), ahead.place(day_start))
  while read_joined_day(edit ahead) is not none {
    later = ahead.attempt(dates.read_month_after) else continue
    fail place.problem(
      "I can’t tell which date “{day}” goes with. Give each day its month.",
      fixes: ["{date.month().label} {day}", "{day} {later.label}"],
    )
  }
}

// Moves past "and on Monday the 12th", or just ", 12", and gives where its number begins.
fn read_joined_day(edit reader: Reader) -> Int? {
  is_joined = reader.accept("and from|or from|nor from|and|or|nor")
    or reader.follows_comma()
    or reader.accept_range_word()
  if not is_joined { return none }
  reader.accept("on")
  if vocabulary.weekday(reader.peek()) is not none { reader.at += 1 }
  start = reader.at
  _ = try dates.read_number(edit reader)
  start
}
