// A course ends after so many dates. Which is its last depends on the holidays, but never on what
// she has moved or skipped, so a change to one date still can't affect another.
import ./days { CalendarDay, Day }
import ./holidays { Holidays }
import ./rule { Rule }
import ./schedule { Occurrence }

pub type Sessions = Int where 2 <= it <= 99

// A rule that has been given its end, and the dates that it's left with.
pub data Course { rule: Rule, dates: List<Occurrence> }

// Whether these are all the dates that a rule has, once each.
pub spec fn are_all_of(dates: [Occurrence], rule: Rule, holidays: Holidays) -> Bool {
  dates.all_distinct(date => date.usual)
    and (every date in dates { rule.planned_day(holidays, date.usual) == date.day })
    and every usual: CalendarDay {
      if rule.planned_day(holidays, usual) is some(day) { dates.has(Occurrence { usual, day }) }
    }
}

// Ends a rule after its first `count` dates. Returns none if the calendar hasn't that many.
pub fn of(rule: Rule, holidays: Holidays, count: Sessions) -> Course? {
  require rule.first is not none and rule.last is none

  // She gets just as many as she asked for.
  claim if result is some(course) {
    course.dates.size == count and are_all_of(course.dates, course.rule, holidays)
  }

  // It only gains an end, so they're the first that it had.
  claim if result is some(course) { course.rule == Rule { ..rule, last: course.rule.last } }

  first = rule.first else panic("a course has a first day")
  var dates = List<Occurrence>()
  for usual in first..=days.end_of_calendar {
    day = rule.planned_day(holidays, usual) else continue
    if CalendarDay.of(day) is none { return none }
    dates.push(Occurrence { usual, day })
    if dates.size == count { return Course { rule: Rule { ..rule, last: usual }, dates } }
  }

  none
}
