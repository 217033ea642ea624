// What's written on each day of the calendar.
import ../reading/times { Time }
import ../rules/days { CalendarDay, Day }
import ../rules/holidays { Holidays }
import ../rules/schedule { Schedule }
import ./kinds { Kind }
import ./notebook { Line, Notebook }

// A line that has been understood. The calendar is filled from these alone.
pub data Plan { line_id: u32, name: Text, time: Time?, kind: Kind, schedule: Schedule }

pub data Entry { line_id: u32, usual: Day, text: Text, kind: Kind, minutes: Int }

pub fn plan_for(line_id: u32, line: Line, holidays: Holidays) -> Plan? {
  // A flagged line has no plan, and any other has the whole of its rule.
  claim match line.reading() {
    :flagged(_) => result is none
    :understood(reminder) =>
      result is some(plan) and identical(plan.schedule, line.schedule(reminder.rule, holidays))
  }

  :understood(reminder) = line.reading() else return none
  Plan {
    line_id,
    name: reminder.name,
    time: reminder.time,
    kind: line.kind else kinds.guess(reminder.name),
    schedule: line.schedule(reminder.rule, holidays),
  }
}

pub fn plans_in(notebook: Notebook) -> List<Plan> {
  claim every id, line in notebook.lines {
    if plan_for(id, line, notebook.holidays) is some(plan) {
      any kept in result { identical(kept, plan) }
    }
  }

  claim every plan in result {
    any id, line in notebook.lines {
      plan_for(id, line, notebook.holidays) is some(made) and identical(made, plan)
    }
  }

  var plans = List<Plan>()
  for id, line in notebook.lines {
    if plan_for(id, line, notebook.holidays) is some(plan) { plans.push(plan) }
  }

  plans
}

// Those with no time come first, and the rest follow through the day.
pub fn entries_on(plans: [Plan], day: Day) -> List<Entry> {
  // Everything that's due is there, and nothing else is.
  claim every plan in plans {
    every usual: CalendarDay {
      if plan.schedule.day_for(usual) == day { result.has(plan.entry(usual, day)) }
    }
  }

  claim every entry in result {
    any plan in plans {
      plan.line_id == entry.line_id and plan.schedule.day_for(entry.usual) == day
    }
  }

  plans
    .flat_map(plan => plan.schedule.arriving_on(day).map(usual => plan.entry(usual, day)))
    .sorted_by(entry => entry.minutes)
}

fn Plan.entry(self, usual: Day, day: Day) -> Entry {
  at_time = @time.map(time => ", {time.on_calendar()}") else ""
  moved = if usual == day { "" } else { " (moved)" }
  Entry {
    line_id: @line_id,
    usual,
    text: "{@name}{at_time}{moved}",
    kind: @kind,
    minutes: @time?.minutes() else -1,
  }
}
