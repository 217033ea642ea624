// Lays out the tick chart: a row for each time of each line that's on it, and a square for each
// entry. Like the month, it's never fitted by smaller letters, but by fewer days side by side.
import ../reading/slots { Slot }
import ../rules/days { Day, Span }
import ../rules/schedule { Occurrence }
import ./entries { Plan }
import ./skips

pub data Row { line_id: u32, slot: Slot, name: Text, squares: List<Occurrence> }

// The rows are in the order of a day's entries.
pub fn rows_in(plans: [Plan], span: Span) -> List<Row> {
  var rows = List<Row>()
  for plan in plans {
    if plan.is_on_chart { rows += rows_of(plan, span) }
  }

  rows.sorted_by(row => row.slot.minutes())
}

fn rows_of(plan: Plan, span: Span) -> List<Row> {
  dates = plan.schedule.during(span)
  var rows = List<Row>()
  for slot in plan.slots {
    squares = dates.filter(date => not skips.has(plan.skips, date.usual, slot))
    if squares.is_empty() { continue }
    rows.push(Row { line_id: plan.line_id, slot, name: plan.name_for(slot), squares })
  }

  rows
}

pub fn has_moves(rows: [Row]) -> Bool {
  rows.any(row => row.squares.any(square => square.day != square.usual))
}

// Splits a month into as few runs as will do, of about the same length.
pub fn parts(month: Span, most_days: Int) -> List<Span> {
  require month.first <= month.last and most_days >= 1

  length = month.last + 1 - month.first
  step = length.ceil_div(length.ceil_div(most_days))
  var runs = List<Span>(), first: Day = month.first
  while first <= month.last {
    runs.push(Span { first, last: min(first + step - 1, month.last) })
    first += step
  }

  runs
}
