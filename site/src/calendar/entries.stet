// What's written on each day of the calendar.
import ../reading/slots { Slot }
import ../rules/days { CalendarDay, Day }
import ../rules/holidays { Holidays }
import ../rules/schedule { Occurrence, Schedule }
import ./kinds { Kind }
import ./notebook { Line, Notebook }
import ./skips { Skip, Skips }

// A line that has been understood. The calendar is filled from these alone.
pub type Plan {
  pub readonly line_id: u32,
  pub readonly name: Text,
  pub readonly slots: List<Slot>,
  pub readonly kind: Kind,
  pub readonly is_on_chart: Bool,
  pub readonly schedule: Schedule,
  pub readonly skips: Skips,
}
  claim slots.are_sound(@slots)
  // A date is only on its schedule while it has a time left.
  claim every usual: CalendarDay {
    if skips.has_all(@skips, usual, @slots) { @schedule.changes.get(usual) is some(:skipped) }
  }

pub data Entry { line_id: u32, usual: Day, slot: Slot, text: Text, kind: Kind, is_on_chart: Bool }

pub fn plan_for(line_id: u32, line: Line, holidays: Holidays) -> Plan? {
  // A flagged line has no plan, and any other has the whole of its rule.
  claim match line.reading(holidays) {
    :flagged(_) => result is none
    :understood(reminder) => result is some(plan) and plan.schedule.rule == reminder.rule
  }

  // Its days go by her holidays, moves and skips, under the name and the times that were read.
  claim if result is some(plan) and line.reading(holidays) is :understood(reminder) {
    plan.line_id == line_id
      and plan.name == reminder.name
      and plan.slots == reminder.slots
      and identical(plan.skips, line.skips)
      and identical(plan.schedule, skips.applied(line.skips, reminder.slots, Schedule {
        rule: reminder.rule,
        holidays,
        changes: line.changes,
      }))
  }

  // A time is due on its date's day unless she has skipped that very time of that very date.
  claim if result is some(plan) and line.reading(holidays) is :understood(reminder) {
    every usual: CalendarDay, slot: Slot, day: Day {
      plan.is_due(usual, slot, day)
        == (line.schedule(reminder.rule, holidays).day_for(usual) == day
          and reminder.slots.has(slot)
          and not skips.has(line.skips, usual, slot))
    }
  }

  // Left to itself, a line is on the chart just if it's daily, and isn't a visit.
  claim if result is some(plan)
      and line.reading(holidays) is :understood(reminder)
      and line.chose_chart is none {
    plan.is_on_chart == (reminder.is_daily and plan.kind != :visit)
  }

  // Her tick boxes overrule the guesses.
  claim if result is some(plan) and line.chose_chart is some(chosen) { plan.is_on_chart == chosen }
  claim if result is some(plan) and line.kind is some(chosen) { plan.kind == chosen }

  :understood(reminder) = line.reading(holidays) else return none
  Plan {
    line_id,
    name: reminder.name,
    slots: reminder.slots,
    kind: line.kind_for(reminder),
    is_on_chart: line.is_on_chart(reminder),
    schedule: line.schedule_left(reminder, holidays),
    skips: line.skips,
  }
}

// Whether one time of one date happens on a day.
pub spec fn Plan.is_due(self, usual: Day, slot: Slot, day: Day) -> Bool {
  @schedule.day_for(usual) == day and @slots.has(slot) and not skips.has(@skips, usual, slot)
}

// Skipping one time, or putting it back, changes no other time or date.
pub proof fn a_skip_changes_nothing_else(
  id: u32,
  line: Line,
  changed: Line,
  skip: Skip,
  holidays: Holidays,
) {
  require changed.differs_only_by(line, skip)
  claim if plan_for(id, line, holidays) is some(before) {
    if plan_for(id, changed, holidays) returns made {
      made is some(after) and every usual: CalendarDay, slot: Slot, day: Day {
        Skip { usual, slot } == skip
          or after.is_due(usual, slot, day) == before.is_due(usual, slot, day)
      }
    }
  }
}

// Until she moves or skips one, the calendar has every session that she booked, and no more.
pub proof fn a_course_is_whole(id: u32, line: Line, holidays: Holidays) {
  require line.changes.is_empty() and line.skips.is_empty()
  claim if plan_for(id, line, holidays) is some(plan)
      and line.reading(holidays) is :understood(reminder)
      and reminder.booking is some(booking) {
    reminder.course is some(dates)
      and dates.size == booking.count
      and dates.all_distinct(date => date.usual)
      and plan.slots.size == 1
      and every usual: CalendarDay, day: Day {
        plan.is_due(usual, plan.slots[0], day) == dates.has(Occurrence { usual, day })
      }
  }
}

pub spec fn is_one_each(plans: [Plan]) -> Bool {
  every later in 0..plans.size {
    every earlier in 0..later { plans[earlier].line_id != plans[later].line_id }
  }
}

pub fn plans_in(notebook: Notebook) -> List<Plan> {
  claim every id, line in notebook.lines {
    if plan_for(id, line, notebook.holidays) is some(plan) {
      any kept in result { identical(kept, plan) }
    }
  }

  claim every plan in result {
    any id, line in notebook.lines {
      plan_for(id, line, notebook.holidays) is some(made) and identical(made, plan)
    }
  }

  // No line is there twice.
  claim is_one_each(result)

  var plans = List<Plan>()
  for id, line in notebook.lines {
    invariant is_one_each(plans) and every plan in plans { not _rest.has(plan.line_id) }

    if plan_for(id, line, notebook.holidays) is some(plan) { plans.push(plan) }
  }

  plans
}

// This is quicker than making the day's entries, and `entries_on` claims that they agree.
pub fn has_visit(plans: [Plan], day: Day) -> Bool {
  claim result == any plan in plans { plan.is_visit_on(day) }

  plans.any(plan => plan.is_visit_on(day))
}

fn Plan.is_visit_on(self, day: Day) -> Bool {
  @kind == :visit and not @schedule.arriving_on(day).is_empty()
}

// Those with no time come first, and the rest follow through the day.
pub fn entries_on(plans: [Plan], day: Day) -> List<Entry> {
  // Everything that's due is there, and nothing else is.
  claim every plan in plans {
    every usual: CalendarDay {
      every slot in plan.slots {
        if plan.is_due(usual, slot, day) { result.has(plan.entry(usual, slot, day)) }
      }
    }
  }

  claim every entry in result {
    any plan in plans {
      plan.is_due(entry.usual, entry.slot, day)
        and entry == plan.entry(entry.usual, entry.slot, day)
    }
  }

  // No occurrence is there twice.
  claim if is_one_each(plans) {
    result.all_distinct(entry => (entry.line_id, entry.usual, entry.slot))
  }

  claim every at in 1..result.size { result[at - 1].slot.minutes() <= result[at].slot.minutes() }

  // A visit is drawn just on the days that count as having company.
  claim result.any(entry => entry.kind == :visit) == any plan in plans { plan.is_visit_on(day) }

  var due = List<Entry>()
  for at, plan in plans {
    invariant every done in plans[..at] {
      every usual: CalendarDay {
        every slot in done.slots {
          if done.is_due(usual, slot, day) { due.has(done.entry(usual, slot, day)) }
        }
      }
    }

    invariant every entry in due {
      any done in plans[..at] {
        done.is_due(entry.usual, entry.slot, day)
          and entry == done.entry(entry.usual, entry.slot, day)
      }
    }

    invariant every entry in due {
      any done in plans[..at] { entry.line_id == done.line_id }
    }

    invariant if is_one_each(plans) {
      due.all_distinct(entry => (entry.line_id, entry.usual, entry.slot))
    }

    due += plan.entries_on(day)
  }

  due.sorted_by(entry => entry.slot.minutes())
}

fn Plan.entries_on(self, day: Day) -> List<Entry> {
  claim every usual: CalendarDay, slot: Slot {
    if @is_due(usual, slot, day) { result.has(@entry(usual, slot, day)) }
  }

  claim every entry in result {
    @is_due(entry.usual, entry.slot, day) and entry == @entry(entry.usual, entry.slot, day)
  }

  claim result.all_distinct(entry => (entry.usual, entry.slot))
  claim every entry in result { entry.line_id == @line_id and entry.kind == @kind }
  claim result.any(entry => entry.kind == :visit) == @is_visit_on(day)

  dates = @schedule.arriving_on(day)
  var due = List<Entry>()
  for at, usual in dates {
    invariant every done in dates[..at] {
      every slot: Slot {
        if @is_due(done, slot, day) { due.has(@entry(done, slot, day)) }
      }
    }

    invariant every entry in due {
      dates[..at].has(entry.usual)
        and @is_due(entry.usual, entry.slot, day)
        and entry == @entry(entry.usual, entry.slot, day)
    }

    invariant due.all_distinct(entry => (entry.usual, entry.slot))
    invariant due.is_empty() == (at == 0)

    due += @slots_left(usual).map(slot => @entry(usual, slot, day))
  }

  due
}

fn Plan.slots_left(self, usual: Day) -> List<Slot> {
  claim every slot: Slot {
    result.has(slot) == (@slots.has(slot) and not skips.has(@skips, usual, slot))
  }

  claim result.all_distinct(slot => slot)
  claim result.is_empty() == skips.has_all(@skips, usual, @slots)

  @slots.filter(slot => not skips.has(@skips, usual, slot))
}

fn Plan.entry(self, usual: Day, slot: Slot, day: Day) -> Entry {
  // Touching it finds its own line, its own date and its own time.
  claim result.line_id == @line_id and result.usual == usual and result.kind == @kind
  claim result.slot == slot and result.is_on_chart == @is_on_chart

  // It has the whole name, the time only if there is one, and "(moved)" only if it was.
  claim match (slot, usual == day) {
    (:untimed, true) => result.text == @name
    (:untimed, false) => result.text == "{@name} (moved)"
    (:timed(time), true) => result.text == "{@name}, {time.on_calendar()}"
    (:timed(time), false) => result.text == "{@name}, {time.on_calendar()} (moved)"
    (:numbered(number, count), true) => result.text == "{@name}, {number} of {count}"
    (:numbered(number, count), false) => result.text == "{@name}, {number} of {count} (moved)"
  }

  moved = if usual == day { "" } else { " (moved)" }
  Entry {
    line_id: @line_id,
    usual,
    slot,
    text: "{@name_for(slot)}{moved}",
    kind: @kind,
    is_on_chart: @is_on_chart,
  }
}

pub fn Plan.name_for(self, slot: Slot) -> Text {
  if slot.label() is some(label) { "{@name}, {label}" } else { @name }
}
