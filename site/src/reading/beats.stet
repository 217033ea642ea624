// How a line was being counted, so that new words can carry on from there.
import json { Json }
import ../rules/days { CalendarDay, Day, Month, Weekday }
import ../rules/pattern { Interval, MonthDay, Pattern }

// This is saved from the last wording that was understood.
pub data Beat {
  pattern: Pattern,
  start: CalendarDay?,
  names_days: Bool,
  has_length_or_course: Bool,
} where is_near_calendar(pattern)

Beat is Json { has_length_or_course as "has_length" }

// A saved day that's far outside the calendar couldn't be given its month.
fn is_near_calendar(pattern: Pattern) -> Bool {
  pattern is not :daily(_, from) | :weekly(_, _, from) | :monthly(_, _, from)
    or -7 <= from <= 2 * days.end_of_calendar
}

// Whether new words have the same start, or have only lost one that has gone by.
pub fn Beat.goes_on(self, start: Day?, today: Day) -> Bool {
  before = @start else return start is none
  if start is some(day) { day == before } else { before <= today }
}

pub fn Beat.has_gap_of(self, fresh: Pattern) -> Bool {
  match (@pattern, fresh) {
    (:daily(a, _), :daily(b, _))
      | (:weekly(_, a, _), :weekly(_, b, _))
      | (:monthly(_, a, _), :monthly(_, b, _)) => a == b
    (:yearly(_, _), :yearly(_, _)) => true
    else => false
  }
}

pub fn Beat.put_back_a_week(edit self) {
  if @pattern is :weekly(weekdays, interval, from) {
    @pattern = :weekly(weekdays, interval, from + 7)
  }
}

// Puts a pattern that has been counted afresh on this beat, if it has the same gap.
pub fn Beat.applied(self, fresh: Pattern, start: Day?, only_in: List<Month>?) -> Pattern {
  if not @has_gap_of(fresh) { return fresh }

  // With none of its old days left, a line that's due on its own start begins there.
  is_due_at_start = start is some(day) and fresh.falls_on(day)
  match (@pattern, fresh) {
    (:daily(interval, from), _) if interval > 1 => :daily(interval, from)
    (:weekly(had, interval, from), :weekly(weekdays, _, _))
      if interval > 1 and (weekdays.any(it => had.has(it)) or not is_due_at_start) =>
        :weekly(weekdays, interval, first_in_week(had, from, weekdays))
    (:monthly(had, interval, from), :monthly(picks, _, _))
      if interval > 1
        and (picks.any(it => had.has(it)) or not is_due_at_start)
        and has_turn_in(only_in, interval, from) =>
          :monthly(picks, interval, first_in_month(from, picks))
    else => fresh
  }
}

// The day that `weekdays` are to be counted from, if `had` were counted from `from`.
fn first_in_week(had: [Weekday], from: Day, weekdays: [Weekday]) -> Day {
  // Each day that she keeps is in the week that it was in, so none of its dates changes.
  claim every weekday in weekdays {
    if had.has(weekday) {
      days.on_or_after(result, weekday) == days.on_or_after(from, weekday)
    }
  }

  if weekdays == had { return from }
  wanted = week_joined(had, from, weekdays)
  splits_old_days =
    weekdays.any(it => had.has(it) and days.on_or_after(wanted, it) != days.on_or_after(from, it))
  first_of(weekdays, if splits_old_days { from } else { wanted })
}

// A week is from Monday on, but a Sunday stays with the days that she names beside it.
fn week_joined(had: [Weekday], from: Day, weekdays: [Weekday]) -> Day {
  kept = weekdays.filter(it => had.has(it)).map(it => days.on_or_after(from, it))
  usual = had.filter(it => it != :sunday).map(it => days.on_or_after(from, it)).min() else from
  within = kept.min() else days.on_or_after(usual - days.since_monday(usual), weekdays[0])
  days.on_or_after(within - 6, if weekdays.has(:sunday) { weekdays[0] } else { :monday })
}

// It's said back, so it's one of her days.
fn first_of(weekdays: [Weekday], from: Day) -> Day {
  claim every weekday in weekdays {
    days.on_or_after(result, weekday) == days.on_or_after(from, weekday)
  }

  first = weekdays.min_by(it => days.on_or_after(from, it)) else panic("a repeat has a weekday")
  days.on_or_after(from, first)
}

// Only its month counts, but it's said back, so it's one of her days if there is one.
fn first_in_month(from: Day, picks: [MonthDay]) -> Day {
  first = from + 1 - days.date_of(from).day
  in_month = List.filled_by(days.month_length(from), at => first + at)
  ([from] + in_month).first_where(day => picks.any(pick => pick.falls_on(day))) else from
}

// If all the months that she names are off the beat, the line would have no dates.
fn has_turn_in(only_in: List<Month>?, interval: Interval, from: Day) -> Bool {
  months = only_in else return true
  months.any(month => (Int(month) - Int(days.month_of(from))).floor_mod(12) % interval == 0)
}
