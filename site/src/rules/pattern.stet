// The ways in which something can repeat. A pattern is asked about one day at a time, and never
// counts on from the occurrence before, so what happens to one date can't affect another.
import ./days { Day, Month, Span, Weekday }

pub type Interval = Int where it >= 1

pub type MonthDay = numbered(Int) | last_day | nth(Int, Weekday) | last(Weekday)

// `from` says which days, weeks or months are the ones that count. It isn't a start.
pub type Pattern =
  | dates(List<Span>)
  | daily(interval: Interval, from: Day)
  | weekly(weekdays: List<Weekday>, interval: Interval, from: Day)
  | monthly(picks: List<MonthDay>, interval: Interval, from: Day)
  | yearly(month: Month, pick: MonthDay)

pub fn MonthDay.falls_on(self, day: Day) -> Bool {
  number = days.date_of(day).day
  length = days.month_length(day)
  match self {
    // A bill that's due on the 31st still has to be paid in April.
    :numbered(wanted) => number == min(wanted, length)
    :last_day => number == length
    :nth(n, weekday) => days.weekday_of(day) == weekday and (number + 6) / 7 == n
    :last(weekday) => days.weekday_of(day) == weekday and number + 7 > length
  }
}

pub fn Pattern.falls_on(self, day: Day) -> Bool {
  match self {
    :dates(spans) => spans.any(span => span.has(day))
    :daily(interval, from) => (day - from).floor_mod(interval) == 0
    :weekly(weekdays, interval, from) =>
      weekdays.has(days.weekday_of(day)) and (day - from).floor_div(7).floor_mod(interval) == 0
    :monthly(picks, interval, from) =>
      picks.any(pick => pick.falls_on(day)) and months_between(from, day).floor_mod(interval) == 0
    :yearly(month, pick) => days.month_of(day) == month and pick.falls_on(day)
  }
}

pub fn Pattern.is_every_day(self) -> Bool {
  match self {
    :daily(interval, _) => interval == 1
    :weekly(weekdays, interval, _) => interval == 1 and Weekday.all.all(it => weekdays.has(it))
    else => false
  }
}

fn months_between(from: Day, to: Day) -> Int {
  days.date_of(from).year_month().months_until(days.date_of(to).year_month())
}
