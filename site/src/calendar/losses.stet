// Finds the entries that she moved, and that a change has taken off the calendar.
import ../reading/restating
import ../rules/days { CalendarDay, Day }
import ./entries { Plan }

data Loss { name: Text, day: Day }

// A sentence for each name that has lost any that were still to come.
pub fn news(before: [Plan], after: [Plan], today: Day) -> List<Text> {
  var dates = Map<Text, List<Text>>()
  for loss in between(before, after, today).sorted_by(loss => loss.day) {
    dates.get_or_insert(loss.name, []).push(days.seen_from(today, loss.day))
  }

  dates.map(sentence)
}

fn sentence(name: Text, dates: List<Text>) -> Text {
  "“{name}”, moved to {restating.joined(dates, "and")}, has gone from the calendar."
}

spec fn is_lost(plan: Plan, usual: CalendarDay, day: Day, after: [Plan], today: Day) -> Bool {
  plan.schedule.changes.get(usual) is some(:moved(_))
    and plan.schedule.day_for(usual) == day
    and day >= today
    and every later in after {
      later.line_id != plan.line_id or later.schedule.day_for(usual) is none
    }
}

fn between(before: [Plan], after: [Plan], today: Day) -> List<Loss> {
  // No coming entry that she moved leaves the calendar without being listed, under its own date.
  claim every plan in before {
    every usual: CalendarDay, day: Day {
      if is_lost(plan, usual, day, after, today) { result.has(Loss { name: plan.name, day }) }
    }
  }

  // She's never told that one has gone when it hasn't.
  claim every loss in result {
    any plan in before {
      plan.name == loss.name
        and any usual: CalendarDay { is_lost(plan, usual, loss.day, after, today) }
    }
  }

  var lost = List<Loss>()
  for plan in before {
    for usual, change in plan.schedule.changes {
      :moved(day) = change else continue
      if day < today or plan.schedule.day_for(usual) is none { continue }
      is_kept = after.any(
        later => later.line_id == plan.line_id and later.schedule.day_for(usual) is not none
      )
      if not is_kept { lost.push(Loss { name: plan.name, day }) }
    }
  }

  lost
}
