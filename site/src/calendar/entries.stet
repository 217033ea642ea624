// What's written on each day of the calendar.
import ../reading/times { Time }
import ../rules/days { CalendarDay, Day }
import ../rules/holidays { Holidays }
import ../rules/schedule { Schedule }
import ./kinds { Kind }
import ./notebook { Line, Notebook }

// A line that has been understood. The calendar is filled from these alone.
pub data Plan { line_id: u32, name: Text, time: Time?, kind: Kind, schedule: Schedule }

pub data Entry { line_id: u32, usual: Day, text: Text, kind: Kind, minutes: Int }

pub fn plan_for(line_id: u32, line: Line, holidays: Holidays) -> Plan? {
  // A flagged line has no plan, and any other has the whole of its rule.
  claim match line.reading() {
    :flagged(_) => result is none
    :understood(reminder) =>
      result is some(plan) and identical(plan.schedule, line.schedule(reminder.rule, holidays))
  }

  // Its days go by her holidays and her moves, under the name and the time that were read.
  claim if result is some(plan) and line.reading() is :understood(reminder) {
    plan.line_id == line_id
      and plan.name == reminder.name
      and plan.time == reminder.time
      and identical(plan.schedule, Schedule {
        rule: reminder.rule,
        holidays,
        changes: line.changes,
      })
  }

  // Her tick box overrules the guess.
  claim if result is some(plan) and line.kind is some(chosen) { plan.kind == chosen }

  :understood(reminder) = line.reading() else return none
  Plan {
    line_id,
    name: reminder.name,
    time: reminder.time,
    kind: line.kind else kinds.guess(reminder.name),
    schedule: line.schedule(reminder.rule, holidays),
  }
}

pub spec fn is_one_each(plans: [Plan]) -> Bool {
  every later in 0..plans.size {
    every earlier in 0..later { plans[earlier].line_id != plans[later].line_id }
  }
}

pub fn plans_in(notebook: Notebook) -> List<Plan> {
  claim every id, line in notebook.lines {
    if plan_for(id, line, notebook.holidays) is some(plan) {
      any kept in result { identical(kept, plan) }
    }
  }

  claim every plan in result {
    any id, line in notebook.lines {
      plan_for(id, line, notebook.holidays) is some(made) and identical(made, plan)
    }
  }

  // No line is there twice.
  claim is_one_each(result)

  var plans = List<Plan>()
  for id, line in notebook.lines {
    invariant is_one_each(plans) and every plan in plans { not _rest.has(plan.line_id) }

    if plan_for(id, line, notebook.holidays) is some(plan) { plans.push(plan) }
  }

  plans
}

// This is quicker than making the day's entries, and `entries_on` claims that they agree.
pub fn has_visit(plans: [Plan], day: Day) -> Bool {
  claim result == any plan in plans { plan.is_visit_on(day) }

  plans.any(plan => plan.is_visit_on(day))
}

fn Plan.is_visit_on(self, day: Day) -> Bool {
  @kind == :visit and not @schedule.arriving_on(day).is_empty()
}

// Those with no time come first, and the rest follow through the day.
pub fn entries_on(plans: [Plan], day: Day) -> List<Entry> {
  // Everything that's due is there, and nothing else is.
  claim every plan in plans {
    every usual: CalendarDay {
      if plan.schedule.day_for(usual) == day { result.has(plan.entry(usual, day)) }
    }
  }

  claim every entry in result {
    any plan in plans {
      plan.schedule.day_for(entry.usual) == day and entry == plan.entry(entry.usual, day)
    }
  }

  // No occurrence is there twice.
  claim if is_one_each(plans) { result.all_distinct(entry => (entry.line_id, entry.usual)) }

  claim every at in 1..result.size { result[at - 1].minutes <= result[at].minutes }

  // A visit is drawn just on the days that count as having company.
  claim result.any(entry => entry.kind == :visit) == any plan in plans { plan.is_visit_on(day) }

  var due = List<Entry>()
  for at, plan in plans {
    invariant every done in plans[..at] {
      every usual: CalendarDay {
        if done.schedule.day_for(usual) == day { due.has(done.entry(usual, day)) }
      }
    }

    invariant every entry in due {
      any done in plans[..at] {
        done.schedule.day_for(entry.usual) == day and entry == done.entry(entry.usual, day)
      }
    }

    invariant if is_one_each(plans) { due.all_distinct(entry => (entry.line_id, entry.usual)) }

    invariant due.any(entry => entry.kind == :visit)
      == any done in plans[..at] { done.is_visit_on(day) }

    due += plan.schedule.arriving_on(day).map(usual => plan.entry(usual, day))
  }

  due.sorted_by(entry => entry.minutes)
}

fn Plan.entry(self, usual: Day, day: Day) -> Entry {
  // Touching it finds its own line, and its own date.
  claim result.line_id == @line_id and result.usual == usual and result.kind == @kind

  // One with no time sorts before any that has one.
  claim if @time is some(time) {
    result.minutes == time.minutes() >= 0
  } else {
    result.minutes == -1
  }

  // It has the whole name, the time only if there is one, and "(moved)" only if it was.
  claim match (@time, usual == day) {
    (none, true) => result.text == @name
    (none, false) => result.text == "{@name} (moved)"
    (some(time), true) => result.text == "{@name}, {time.on_calendar()}"
    (some(time), false) => result.text == "{@name}, {time.on_calendar()} (moved)"
  }

  at_time = @time.map(time => ", {time.on_calendar()}") else ""
  moved = if usual == day { "" } else { " (moved)" }
  Entry {
    line_id: @line_id,
    usual,
    text: "{@name}{at_time}{moved}",
    kind: @kind,
    minutes: @time?.minutes() else -1,
  }
}
