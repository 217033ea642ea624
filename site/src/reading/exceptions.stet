// Reads "except …", and what's to be done about holidays.
import ../rules/rule { Exception, HolidayShift, ShiftDays, Trigger }
import ./date_lists
import ./lists
import ./reader { Reader }
import ./vocabulary

const except_words =
  "except for|except|apart from|other than|with the exception of|excluding|not|never|skipping|skip"

pub fn read_exceptions(edit reader: Reader) -> List<Exception>? {
  if reader.accept("unless its|unless it is|unless it falls on") {
    return if accept_holiday(edit reader) { [:holidays] } else { none }
  }

  if not reader.accept(except_words) { return none }
  reader.list((edit it) => [try read_exception(edit it)], joiners: "and|or|nor")
}

fn read_exception(edit reader: Reader) -> Exception? {
  // After a comma, these words may be about the whole line, and not about what's left out.
  if reader.follows_comma() and reader.peek() is "in" | "during" | "from" { return none }

  // With no end, "except from March 3" could mean from then on.
  needs_run = reader.peek() == "from"
  reader.accept("in|during|from|on")
  exception = try read_left_out(edit reader)
  if needs_run and not is_run(exception) { none } else { exception }
}

fn is_run(exception: Exception) -> Bool {
  match exception {
    :dates(spans) => spans[0].first < spans[0].last
    :months(months) => months.size > 1
    :weekdays(weekdays) => weekdays.size > 1
    :picks(_) | :holidays => false
  }
}

fn read_left_out(edit reader: Reader) -> Exception? {
  if accept_holiday(edit reader) { return :holidays }
  if reader.attempt((edit it) => date_lists.read_spans(edit it, it.pass.exceptions_from, :left_out))
      is some(spans) {
    return :dates(spans)
  }

  if lists.read_months(edit reader, :left_out) is some(months) { return :months(months) }
  if lists.read_weekdays(edit reader, "on", :left_out) is some(weekdays) {
    return :weekdays(weekdays)
  }

  start = reader.at
  picks = try lists.read_picks(edit reader)
  is_monthly = reader.accept("of the month|of each month|of every month")
  if not is_monthly and picks.any(pick => pick is :numbered(_) | :last_day) {
    fail reader.problem(start, "Of which month? Name it, or add “of every month”.")
  }

  :picks(picks)
}

// The two halves can come either way round: "a day later after a holiday", or "if it's a holiday,
// the next day".
pub fn read_shift(edit reader: Reader) -> HolidayShift? {
  reader.accept("or")
  leading = reader.attempt(read_trigger)
  days = try read_distance(edit reader)
  HolidayShift { days, trigger: try (leading else read_trigger(edit reader)) }
}

fn read_distance(edit reader: Reader) -> ShiftDays? {
  reader.accept("moved to|move to|moved|move|then")
  if reader.accept("the next day|next day|the day after|the following day") { return 1 }
  if reader.accept("the day before|the previous day") { return -1 }

  var count = if reader.peek() == "a" { 1 } else { try vocabulary.count(reader.peek()) }
  reader.at += 1
  if reader.accept("week") { count *= 7 } else if not reader.accept("day|days") { return none }
  if reader.accept("earlier|early|sooner") {
    count = -count
  } else if not reader.accept("later|late") {
    return none
  }

  if count == 0 { none } else { ShiftDays.of(count) }
}

fn read_trigger(edit reader: Reader) -> Trigger? {
  var trigger = Trigger.that_day
  if reader.accept("after|following") {
    trigger = :that_week
  } else if reader.accept("if|when") {
    if reader.accept("the day before is|the day before was") {
      trigger = :day_before
    } else if not reader.accept("its|it is|thats|that is|it falls on") {
      return none
    }
  } else if not reader.accept("on|in|during") {
    return none
  }

  if not accept_holiday(edit reader) { return none }
  if trigger == :that_day and reader.accept("week|weeks") { :that_week } else { trigger }
}

fn accept_holiday(edit reader: Reader) -> Bool {
  start = reader.at
  reader.accept("a|any")
  reader.accept("bank|public|federal")
  if reader.accept("holiday|holidays") { return true }
  reader.at = start
  false
}
