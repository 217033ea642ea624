// Everything that a sentence says about which days: a pattern, its limits and its exceptions.
import ./days { Day, Month, Span, Weekday }
import ./holidays { Holidays }
import ./pattern { MonthDay, Pattern }

pub type Exception =
  | months(List<Month>)
  | dates(List<Span>)
  | weekdays(List<Weekday>)
  | picks(List<MonthDay>)
  | holidays

// `that_week` is how collections work: a Monday holiday puts the whole week's rounds back.
pub type Trigger = that_day | day_before | that_week

pub type ShiftDays = Int where -7 <= it <= 7
pub data HolidayShift { days: ShiftDays, trigger: Trigger }

pub data Rule {
  pattern: Pattern,
  only_in: List<Month>? = none,
  first: Day? = none,
  last: Day? = none,
  exceptions: List<Exception> = [],
  shift: HolidayShift? = none,
}

pub fn Exception.covers(self, holidays: Holidays, day: Day) -> Bool {
  match self {
    :months(months) => months.has(days.month_of(day))
    :dates(spans) => spans.any(span => span.has(day))
    :weekdays(weekdays) => weekdays.has(days.weekday_of(day))
    :picks(picks) => picks.any(pick => pick.falls_on(day))
    :holidays => holidays.has(day)
  }
}

pub fn Rule.allows(self, holidays: Holidays, day: Day) -> Bool {
  if @first is some(first) and day < first { return false }
  if @last is some(last) and day > last { return false }
  if @only_in is some(months) and not months.has(days.month_of(day)) { return false }
  not @exceptions.any(exception => exception.covers(holidays, day))
}

pub fn Rule.shift_days(self) -> Int { @shift?.days else 0 }

// The holiday, if there is one, that shifts an occurrence from its usual day.
pub fn Rule.holiday_behind(self, holidays: Holidays, usual: Day) -> Day? {
  shift = try @shift
  (from, to) = match shift.trigger {
    :that_day => (usual, usual)
    :day_before => (usual - 1, usual - 1)
    :that_week => (usual - days.since_monday(usual), usual)
  }

  for day in from..=to {
    if holidays.has(day) { return day }
  }

  none
}

fn Rule.shifted(self, holidays: Holidays, usual: Day) -> Day {
  if @holiday_behind(holidays, usual) is none { usual } else { usual + @shift_days() }
}

// Where the sentence alone puts the occurrence whose usual day is given, if it has one. An
// exception cancels it whether it names the usual day or the one that a holiday shifts it to.
pub fn Rule.planned_day(self, holidays: Holidays, usual: Day) -> Day? {
  // A day of the pattern is never lost, unless a limit or an exception rules it out.
  claim if @pattern.falls_on(usual)
      and @allows(holidays, usual)
      and @allows(holidays, @shifted(holidays, usual)) {
    result is not none
  }

  claim if result is some(day) {
    @pattern.falls_on(usual) and (day == usual or day == usual + @shift_days())
  }

  // Not even a holiday puts something on a day that she has ruled out.
  claim if result is some(day) {
    (@first else day) <= day <= (@last else day)
      and every exception in @exceptions { not exception.covers(holidays, day) }
  }

  claim if result is some(day) and @only_in is some(months) { months.has(days.month_of(day)) }

  if not @pattern.falls_on(usual) or not @allows(holidays, usual) { return none }
  shifted = @shifted(holidays, usual)
  if @allows(holidays, shifted) { shifted } else { none }
}
