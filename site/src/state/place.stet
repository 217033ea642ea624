// Where she is: the month that's showing.
import time { YearMonth }
import ../rules/days { Day, Year }
import ./clock

// While this is none, the calendar follows today.
var turned_to: YearMonth? = none

live this_month = days.date_of(clock.today).year_month()
pub live month = @turned_to else @this_month
pub live is_this_month = @month == @this_month

pub fn turn_by(months: Int) {
  next = @month.plus_months(months) else return
  if Year.of(next.year) is not none { @turned_to = next }
}

pub fn turn_to_today() { @turned_to = none }
