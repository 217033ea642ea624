// A rule, with the single dates that she has moved or skipped by hand.
//
// An occurrence is known by its usual day, which is the one that the pattern gives it. A change is
// filed under that day and the rule is left alone, which is why no other occurrence can move.
import ./days { CalendarDay, Day, Span }
import ./holidays { Holidays }
import ./rule { Rule }

pub const years_searched = 10

pub type Change = moved(CalendarDay) | skipped
pub type Changes = Map<CalendarDay, Change>

pub data Schedule { rule: Rule, holidays: Holidays, changes: Changes = Map() }
pub data Occurrence { usual: Day, day: Day }

pub fn Schedule.change_to(self, usual: Day) -> Change? { @changes.get(try CalendarDay.of(usual)) }

// The day on which an occurrence really happens, if it does. This defines what the calendar shows.
pub fn Schedule.day_for(self, usual: Day) -> Day? {
  // A date that she hasn't touched is just where the sentence puts it.
  claim if @change_to(usual) is none { result == @rule.planned_day(@holidays, usual) }

  // One that she has moved is where she put it. It goes just when the repeat no longer has its
  // usual day, or the sentence has lost that date and rules out the new day too.
  claim every changed, change in @changes {
    if changed == usual {
      match change {
        :moved(day) if @rule.planned_day(@holidays, usual) is not none => result == day
        :moved(day) if @rule.pattern.falls_on(usual) and not @rule.rules_out(@holidays, day) =>
          result == day
        else => result is none
      }
    }
  }

  planned = @rule.planned_day(@holidays, usual)
  match @change_to(usual) {
    some(:moved(day)) => {
      stays =
        planned is not none or (@rule.pattern.falls_on(usual) and @rule.allows(@holidays, day))
      if stays { day } else { none }
    }
    some(:skipped) => none
    none => planned
  }
}

// The usual days of the occurrences that happen on a day.
pub fn Schedule.arriving_on(self, day: Day) -> List<Day> {
  // None is missed, however far it has come, none is made up, and none is there twice.
  claim every usual: CalendarDay {
    if @day_for(usual) == day { result.has(usual) }
  }

  claim every usual in result { @day_for(usual) == day }
  claim every later in 0..result.size {
    every earlier in 0..later { result[earlier] != result[later] }
  }

  unshifted = day - @rule.shift_days()
  var candidates: List<Day> = [unshifted, day]
  for usual, change in @changes {
    invariant candidates.has(day) and candidates.has(unshifted)
    invariant every done, made in @changes {
      _rest.has(done) or made is not :moved(to) or to != day or candidates.has(done)
    }

    if change is :moved(to) and to == day { candidates.push(usual) }
  }

  var found = List<Day>()
  for at, usual in candidates {
    invariant every other: Day {
      found.has(other) == (candidates[..at].has(other) and @day_for(other) == day)
    }

    if not found.has(usual) and @day_for(usual) == day { found.push(usual) }
  }

  found
}

pub fn Schedule.during(self, span: Span) -> List<Occurrence> {
  // It has just what happens on those days, once each.
  claim every usual: CalendarDay {
    if @day_for(usual) is some(day) and span.has(day) { result.has(Occurrence { usual, day }) }
  }

  claim every date in result { span.has(date.day) and @day_for(date.usual) == date.day }
  claim result.all_distinct(date => date.usual)

  var found = List<Occurrence>()
  for day in span.first..span.last + 1 {
    invariant every date in found {
      span.first <= date.day < day and @day_for(date.usual) == date.day
    }

    found += @arriving_on(day).map(usual => Occurrence { usual, day })
  }

  found
}

pub fn Schedule.upcoming(self, from: Day, count: Size) -> List<Occurrence> {
  // Each is on the calendar on that day, and they're in order, once each.
  claim result.size <= count
  claim every next in result { next.day >= from and @day_for(next.usual) == next.day }
  claim every later in 0..result.size {
    every earlier in 0..later {
      result[earlier].day <= result[later].day and result[earlier].usual != result[later].usual
    }
  }

  // One is only left out if the list is full, of dates that are no later.
  claim every usual: CalendarDay {
    if @day_for(usual) is some(day) and from <= day <= from + 366 * years_searched {
      result.has(Occurrence { usual, day })
        or (result.size == count and every next in result { next.day <= day })
    }
  }

  var found = List<Occurrence>()
  for day in from..@end_of_search(from) + 1 {
    invariant every next in found { from <= next.day < day and @day_for(next.usual) == next.day }
    invariant every later in 0..found.size {
      every earlier in 0..later {
        found[earlier].day <= found[later].day and found[earlier].usual != found[later].usual
      }
    }

    invariant every usual: CalendarDay {
      if @day_for(usual) is some(done) and from <= done < day {
        found.has(Occurrence { usual, day: done })
      }
    }

    found += @arriving_on(day).map(usual => Occurrence { usual, day })
    if found.size >= count { return found[..count] }
  }

  found
}

// Stopping where a line ends keeps the page quick when she has many old appointments.
fn Schedule.end_of_search(self, from: Day) -> Day {
  claim every usual: CalendarDay {
    if @day_for(usual) is some(day) and day <= from + 366 * years_searched { day <= result }
  }

  limit = from + 366 * years_searched
  var end = @rule.last else limit
  if @rule.pattern is :dates(spans) { end = spans.map(span => span.last).max() else from }
  end += @rule.shift_days().abs()

  spec unmoved = end
  for _, change in @changes {
    invariant end >= unmoved
    invariant every done, made in @changes {
      _rest.has(done) or made is not :moved(to) or to <= end
    }

    if change is :moved(day) { end = max(end, day) }
  }

  min(end, limit)
}
