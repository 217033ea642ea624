// Where she is: the month that's showing, and the entry that she last touched.
import time { YearMonth }
import ../reading/slots { Slot }
import ../rules/days { Day, Year }
import ./clock

pub data Touched { line_id: u32, usual: Day, slot: Slot, is_square: Bool }

pub var touched: Touched? = none

// While this is none, the calendar follows today.
var turned_to: YearMonth? = none

live this_month = days.date_of(clock.today).year_month()
pub live month = @turned_to else @this_month
pub live is_this_month = @month == @this_month

pub fn turn_by(months: Int) {
  next = @month.plus_months(months) else return
  if Year.of(next.year) is not none { turn_to(next) }
}

fn turn_to(wanted: YearMonth) {
  @turned_to = if wanted == @this_month { none } else { wanted }
}

pub fn turn_to_today() { @turned_to = none }

pub fn touch(line_id: u32, usual: Day, slot: Slot, is_square: Bool = false) {
  @touched = Touched { line_id, usual, slot, is_square }
  go_to_line(line_id)
}

pub fn go_to_line(line_id: u32) {
  Window.focus("line-{line_id}")
  Window.scroll_to("line-{line_id}")
}

pub fn go_to_day(day: Day) {
  was_square = @touched?.is_square else false
  @touched = none
  turn_to(days.date_of(day).year_month())
  Window.scroll_to("month")
  Window.focus("day-{day}")

  // If that was the chart's last square, these find nothing, and she stays at the day's box.
  if was_square {
    Window.scroll_to("chart-day-{day}")
    Window.focus("chart-day-{day}")
  }
}

pub fn go_to_chart() {
  Window.focus("chart")
  Window.scroll_to("chart")
}
