// Everything that a sentence says about which days: a pattern, its limits and its exceptions.
import ./days { CalendarDay, Day, Month, Span, Weekday }
import ./holidays { Holidays }
import ./pattern { MonthDay, Pattern }

pub type Exception =
  | months(List<Month>)
  | dates(List<Span>)
  | weekdays(List<Weekday>)
  | picks(List<MonthDay>)
  | holidays

// `that_week` is how collections work: a Monday holiday puts the whole week's rounds back.
pub type Trigger = that_day | day_before | that_week

pub type ShiftDays = Int where -7 <= it <= 7
pub data HolidayShift { days: ShiftDays, trigger: Trigger }

pub data Rule {
  pattern: Pattern,
  only_in: List<Month>? = none,
  first: Day? = none,
  last: Day? = none,
  exceptions: List<Exception> = [],
  shift: HolidayShift? = none,
}

pub fn Exception.covers(self, holidays: Holidays, day: Day) -> Bool {
  match self {
    :months(months) => months.has(days.month_of(day))
    :dates(spans) => spans.any(span => span.has(day))
    :weekdays(weekdays) => weekdays.has(days.weekday_of(day))
    :picks(picks) => picks.any(pick => pick.falls_on(day))
    :holidays => holidays.has(day)
  }
}

pub spec fn Rule.is_within_limits(self, day: Day) -> Bool {
  (@first else day) <= day <= (@last else day)
    and if @only_in is some(months) { months.has(days.month_of(day)) }
}

// Whether its start, its end, its months or one of its exceptions leaves a day out.
pub spec fn Rule.rules_out(self, holidays: Holidays, day: Day) -> Bool {
  not @is_within_limits(day) or @has_exception_for(holidays, day)
}

spec fn Rule.has_exception_for(self, holidays: Holidays, day: Day) -> Bool {
  any exception in @exceptions {
    match exception {
      :months(left_out) => left_out.has(days.month_of(day))
      :dates(spans) => any span in spans { span.first <= day <= span.last }
      :weekdays(left_out) => left_out.has(days.weekday_of(day))
      :picks(picks) => any pick in picks { pick.falls_on(day) }
      :holidays => holidays.has(day)
    }
  }
}

// Whether a holiday on one day would shift what's due on another.
spec fn Trigger.reaches(self, holiday: Day, usual: Day) -> Bool {
  match self {
    :that_day => holiday == usual
    :day_before => holiday + 1 == usual
    // Day 4 was a Monday.
    :that_week => holiday <= usual and (holiday - 4).floor_div(7) == (usual - 4).floor_div(7)
  }
}

spec fn Rule.meets_holiday(self, holidays: Holidays, usual: Day) -> Bool {
  @shift is some(shift)
    and any day in usual - 6..=usual { shift.trigger.reaches(day, usual) and holidays.has(day) }
}

pub fn Rule.allows(self, holidays: Holidays, day: Day) -> Bool {
  claim result == not @rules_out(holidays, day)

  if @first is some(first) and day < first { return false }
  if @last is some(last) and day > last { return false }
  if @only_in is some(months) and not months.has(days.month_of(day)) { return false }
  not @is_excepted(holidays, day)
}

fn Rule.is_excepted(self, holidays: Holidays, day: Day) -> Bool {
  @exceptions.any(exception => exception.covers(holidays, day))
}

// Its start, or else the first of its named dates, or as much sooner as a holiday could make that.
pub fn Rule.begins(self) -> Day? {
  named = if @pattern is :dates(spans) { spans.map(span => span.first).min() } else { none }
  (try (@first else named)) + min(@shift_days(), 0)
}

// One day of one month as a yearly date, and every day from a start to an end as a run of dates.
pub fn Rule.in_short(self) -> Rule {
  claim result.exceptions == @exceptions and result.shift == @shift

  // It has just the same days.
  claim every day: CalendarDay {
    if @pattern.falls_on(day) returns is_due {
      (result.pattern.falls_on(day) and result.is_within_limits(day))
        == (is_due and @is_within_limits(day))
    }
  }

  if (@pattern, @only_in) is (:monthly([pick], 1, _), some([month])) {
    Rule { ..self, pattern: :yearly(month, pick), only_in: none }
  } else if (@pattern, @first, @last) is (:daily(1, _), some(first), some(last)) {
    Rule { ..self, pattern: :dates([Span { first, last }]), first: none, last: none }
  } else {
    self
  }
}

pub fn Rule.shift_days(self) -> Int { @shift?.days else 0 }

// The holiday, if there is one, that shifts an occurrence from its usual day.
pub fn Rule.holiday_behind(self, holidays: Holidays, usual: Day) -> Day? {
  claim (result is not none) == @meets_holiday(holidays, usual)

  // The holiday that she's told of is a real one, and is the cause.
  claim if result is some(day) {
    holidays.has(day) and @shift is some(wanted) and wanted.trigger.reaches(day, usual)
  }

  shift = try @shift
  (from, to) = match shift.trigger {
    :that_day => (usual, usual)
    :day_before => (usual - 1, usual - 1)
    :that_week => (usual - days.since_monday(usual), usual)
  }

  for day in from..=to {
    if holidays.has(day) { return day }
  }

  none
}

// The day that an occurrence is moved from, and put back on. One that's ruled out isn't shifted.
pub fn Rule.home_day(self, holidays: Holidays, usual: Day) -> Day {
  is_shifted = @allows(holidays, usual) and @holiday_behind(holidays, usual) is not none
  if is_shifted { usual + @shift_days() } else { usual }
}

// Where the sentence alone puts the occurrence whose usual day is given, if it has one. An
// exception cancels it whether it names the usual day or the one that a holiday shifts it to.
pub fn Rule.planned_day(self, holidays: Holidays, usual: Day) -> Day? {
  spec due = if @meets_holiday(holidays, usual) { usual + (@shift?.days else 0) } else { usual }

  // It's shifted if there's a holiday, only if there is, and by just the days that she said.
  claim if result is some(day) { day == due }

  // The limits go by the usual day alone, and the exceptions by both days.
  claim (result is not none)
    == (@pattern.falls_on(usual)
      and not @rules_out(holidays, usual)
      and not @has_exception_for(holidays, due))

  // Nothing moves after a week with no holiday in it.
  claim if result is some(day) and day != usual {
    any earlier: Day { usual - 7 < earlier <= usual and holidays.has(earlier) }
  }

  // Not even a holiday puts something on a day that an exception names, or brings a date in from
  // outside the limits.
  claim if result is some(day) {
    (@first else usual) <= usual <= (@last else usual)
      and every exception in @exceptions { not exception.covers(holidays, day) }
  }

  claim if result is not none and @only_in is some(months) { months.has(days.month_of(usual)) }

  if not @pattern.falls_on(usual) or not @allows(holidays, usual) { return none }
  shifted = @home_day(holidays, usual)
  if @is_excepted(holidays, shifted) { none } else { shifted }
}

// Saying what to do about holidays never adds a date, and only loses one that an exception names.
pub proof fn a_shift_loses_no_date(
  rule: Rule,
  shift: HolidayShift,
  holidays: Holidays,
  usual: Day,
) {
  claim if Rule { ..rule, shift: none }.planned_day(holidays, usual) returns without {
    if Rule { ..rule, shift }.planned_day(holidays, usual) returns shifted {
      (shifted is none) == (without is none)
        or (shifted is none and rule.has_exception_for(holidays, usual + shift.days))
    }
  }
}
