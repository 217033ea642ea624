// Finds long stretches with no visit or outing.
import ../rules/days { CalendarDay, Day, Span }
import ./entries { Plan }

pub type StretchLength = Int where 1 <= it <= 31

spec fn is_quiet(plans: [Plan], day: Day, shortest: StretchLength) -> Bool {
  any start in day + 1 - shortest..=day { has_no_visit(plans, start, shortest) }
}

spec fn has_no_visit(plans: [Plan], start: Int, length: Int) -> Bool {
  every day in start..start + length { not entries.has_visit(plans, day) }
}

// Looks past both ends of `shown`, so that a stretch isn't missed for crossing into another month.
pub fn quiet_days(plans: [Plan], shown: Span, shortest: StretchLength) -> List<Day> {
  // A day is marked just when it lies in a long enough run of days with no visit on the calendar.
  claim every day in shown.first..=shown.last { result.has(day) == is_quiet(plans, day, shortest) }
  claim every day in result { shown.has(day) }
  claim every at in 1..result.size { result[at - 1] < result[at] }

  // The day of a visit is never marked, wherever a holiday or a move has put it.
  claim every plan in plans {
    every usual: CalendarDay {
      if plan.kind == :visit and plan.schedule.day_for(usual) is some(day) { not result.has(day) }
    }
  }

  first = shown.first - shortest
  has_company =
    List.filled_by(shown.last + shortest + 1 - first, at => entries.has_visit(plans, first + at))

  var quiet = List<Day>()
  for day in shown.first..shown.last + 1 {
    invariant every done in quiet { shown.first <= done < day }

    proof looks_far_enough(plans, has_company, first, day, shortest)
    if is_in_stretch(has_company, day - first, shortest) { quiet.push(day) }
  }

  quiet
}

// The days that are looked up reach far enough either way to hold any stretch that has `day` in it.
proof fn looks_far_enough(
  plans: [Plan],
  has_company: [Bool],
  first: Day,
  day: Day,
  shortest: StretchLength,
) {
  require first + shortest <= day and day + shortest < first + has_company.size <= Int.max_value()
  require every at, is_visited in has_company { is_visited == entries.has_visit(plans, first + at) }
  claim is_in_stretch(has_company, day - first, shortest) == is_quiet(plans, day, shortest)

  prove every start in day + 1 - shortest..=day {
    has_none(has_company, start - first, shortest) == has_no_visit(plans, start, shortest)
  }
}

spec fn has_none(has_company: [Bool], start: Int, length: Int) -> Bool {
  0 <= start
    and start + length <= has_company.size
    and every day in start..start + length { not has_company[day] }
}

fn is_in_stretch(has_company: [Bool], at: Size, shortest: StretchLength) -> Bool {
  require at < has_company.size
  claim result == any start in 0..=at {
    at < start + shortest and has_none(has_company, start, shortest)
  }

  // She's never told that a day is quiet when someone is coming.
  claim if has_company[at] { not result }

  if has_company[at] { return false }
  var from = at, to = at + 1
  while from > 0 and to - from < shortest and not has_company[from - 1] { from -= 1 }
  while to < has_company.size and to - from < shortest and not has_company[to] { to += 1 }
  to - from == shortest
}

// Joins neighboring days, which have to be in order.
pub fn runs(quiet: [Day]) -> List<Span> {
  // The stretches that she's told of are the marked days, and no others.
  claim every day: Day {
    quiet.has(day) == any span in result { span.has(day) }
  }

  var spans = List<Span>()
  for day in quiet {
    invariant every span in spans { span.first <= span.last }

    if spans.last()?.last == day - 1 {
      spans[spans.size - 1].last = day
    } else {
      spans.push(Span { first: day, last: day })
    }
  }

  spans
}
