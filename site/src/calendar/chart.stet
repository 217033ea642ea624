// Lays out the tick chart: a row for each time of each line that's on it, and a square for each
// entry. Like the month, it's never fitted by smaller letters, but by fewer days side by side.
import ../reading/slots { Slot }
import ../rules/days { CalendarDay, Day, Span }
import ../rules/schedule { Occurrence }
import ./entries { Plan }
import ./skips

pub data Row { line_id: u32, slot: Slot, name: Text, squares: List<Occurrence> }

// It has the line's name, and squares only for what's due at its time, once each.
spec fn Row.is_of(self, plan: Plan, span: Span) -> Bool {
  @line_id == plan.line_id
    and @name == plan.name_for(@slot)
    and not @squares.is_empty()
    and @squares.all_distinct(square => square.usual)
    and (every square in @squares {
      span.has(square.day) and plan.is_due(square.usual, @slot, square.day)
    })
}

spec fn has_all_of(rows: [Row], plan: Plan, span: Span) -> Bool {
  every usual: CalendarDay, slot: Slot, day: Day {
    if span.has(day) and plan.is_due(usual, slot, day) {
      any row in rows {
        row.line_id == plan.line_id
          and row.slot == slot
          and row.squares.has(Occurrence { usual, day })
      }
    }
  }
}

pub fn rows_in(plans: [Plan], span: Span) -> List<Row> {
  // Everything that's due for a line on the chart has a square, and nothing else has.
  claim every plan in plans {
    if plan.is_on_chart { has_all_of(result, plan, span) }
  }

  claim every row in result {
    any plan in plans { plan.is_on_chart and row.is_of(plan, span) }
  }

  // No row is there twice, and they're in the order of a day's entries.
  claim if entries.is_one_each(plans) { result.all_distinct(row => (row.line_id, row.slot)) }
  claim every at in 1..result.size { result[at - 1].slot.minutes() <= result[at].slot.minutes() }

  var rows = List<Row>()
  for at, plan in plans {
    invariant every done in plans[..at] {
      if done.is_on_chart { has_all_of(rows, done, span) }
    }

    invariant every row in rows {
      any done in plans[..at] { done.is_on_chart and row.is_of(done, span) }
    }

    if plan.is_on_chart { rows += rows_of(plan, span) }
  }

  rows.sorted_by(row => row.slot.minutes())
}

fn rows_of(plan: Plan, span: Span) -> List<Row> {
  claim has_all_of(result, plan, span) and result.all_distinct(row => row.slot)
  claim every row in result { row.is_of(plan, span) }

  dates = plan.schedule.during(span)
  var rows = List<Row>()
  for slot in plan.slots {
    squares = dates.filter(date => not skips.has(plan.skips, date.usual, slot))
    if squares.is_empty() { continue }
    rows.push(Row { line_id: plan.line_id, slot, name: plan.name_for(slot), squares })
  }

  rows
}

pub fn has_moves(rows: [Row]) -> Bool {
  rows.any(row => row.squares.any(square => square.day != square.usual))
}

// Splits a month into as few runs as will do, of about the same length.
pub fn parts(month: Span, most_days: Int) -> List<Span> {
  require month.first <= month.last and most_days >= 1

  // Each day of the month is in just one part, and no part has more days than there's room for.
  claim every day: Day {
    result.count(part => part.has(day)) == if month.has(day) { 1 } else { 0 }
  }

  claim every part in result { 1 <= part.last + 1 - part.first <= most_days }

  length = month.last + 1 - month.first
  step = length.ceil_div(length.ceil_div(most_days))
  var runs = List<Span>(), first: Day = month.first
  while first <= month.last {
    invariant every day: Day {
      runs.count(part => part.has(day)) == if month.has(day) and day < first { 1 } else { 0 }
    }

    runs.push(Span { first, last: min(first + step - 1, month.last) })
    first += step
  }

  runs
}
