// A course ends after so many dates. Which is its last depends on the holidays, but never on what
// she has moved or skipped, so a change to one date still can't affect another.
import ./days { CalendarDay, Day }
import ./holidays { Holidays }
import ./rule { Rule }
import ./schedule { Occurrence }

pub type Sessions = Int where 2 <= it <= 99

// A rule that has been given its end, and the dates that it's left with.
pub data Course { rule: Rule, dates: List<Occurrence> }

// Whether these are all the dates that a rule has, once each.
pub spec fn are_all_of(dates: [Occurrence], rule: Rule, holidays: Holidays) -> Bool {
  dates.all_distinct(date => date.usual)
    and (every date in dates { rule.planned_day(holidays, date.usual) == date.day })
    and every usual: CalendarDay {
      if rule.planned_day(holidays, usual) is some(day) { dates.has(Occurrence { usual, day }) }
    }
}

spec fn dates_before(rule: Rule, holidays: Holidays, first: Day, end: Int) -> Int {
  range_list(first, end).count(usual => rule.planned_day(holidays, usual) is not none)
}

// Ends a rule after its first `count` dates. Returns none if the calendar hasn't that many.
pub fn of(rule: Rule, holidays: Holidays, count: Sessions) -> Course? {
  proved require rule.first is not none and rule.last is none

  // She gets just as many as she asked for.
  claim if result is some(course) {
    course.dates.size == count and are_all_of(course.dates, course.rule, holidays)
  }

  // It only gains an end, so they're the first that it had.
  claim if result is some(course) { course.rule == Rule { ..rule, last: course.rule.last } }

  // She's only refused if there are too few, or a holiday shifts one off the calendar.
  claim if result is none and rule.first is some(start) {
    dates_before(rule, holidays, start, days.end_of_calendar + 1) < count
      or any usual in start..=days.end_of_calendar {
        rule.planned_day(holidays, usual) is some(day) and CalendarDay.of(day) is none
      }
  }

  first = rule.first else panic("a course has a first day")
  var dates = List<Occurrence>()
  for usual in first..=days.end_of_calendar {
    invariant dates.size == dates_before(rule, holidays, first, usual) and dates.size < count
    invariant dates.all_distinct(date => date.usual)
    invariant every date in dates {
      date.usual < usual and rule.planned_day(holidays, date.usual) == date.day
    }

    invariant every done in first..usual {
      if rule.planned_day(holidays, done) is some(due) {
        dates.has(Occurrence { usual: done, day: due })
      }
    }

    day = rule.planned_day(holidays, usual) else continue
    if CalendarDay.of(day) is none { return none }
    dates.push(Occurrence { usual, day })
    if dates.size == count { return Course { rule: Rule { ..rule, last: usual }, dates } }
  }

  none
}
