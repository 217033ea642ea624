// Says a reminder back in plain sentences. They're made from the rule and not from what was typed,
// so they say what the calendar will really do.
import ../rules/days { Day, Month, Span, Weekday }
import ../rules/pattern { MonthDay, Pattern }
import ../rules/rule { Exception, HolidayShift, Rule }
import ../rules/schedule { Schedule }
import ./sentence { Reminder }
import ./slots { Slot }

pub fn restate(reminder: Reminder) -> List<Text> {
  // A course's end is said as its last date, which a holiday may have shifted.
  last = if reminder.course is none { reminder.rule.last } else { none }
  rule = Rule { ..reminder.rule, last }.in_short()
  var sentences: List<Text> = ["{how_often(rule.pattern)}{times_of_day(reminder.slots)}."]
  if has_late_date(rule.pattern) {
    sentences.push("If the month is too short, on its last day.")
  }

  if rule.only_in is some(months) { sentences.push("Only in {month_list(months, "and")}.") }
  if rule.first is some(day) { sentences.push("Not before {days.with_year(day)}.") }
  if rule.last is some(day) { sentences.push("Not after {days.with_year(day)}.") }
  for exception in rule.exceptions { sentences.push("Not {left_out(exception)}.") }
  if rule.shift is some(shift) { sentences.push(holiday_shift(shift)) }
  if reminder.course is some(course) {
    sentences.push("It has {in_all(course.map(it => it.day))}.")
  }

  sentences
}

// What her moves and skips have made of a course, if they alter its number or its last date.
pub fn course_as_changed(reminder: Reminder, schedule: Schedule) -> Text? {
  planned = try reminder.course

  // An entry that she moved can outlast the day that it came from.
  usual_days = Set.of(planned.map(it => it.usual) + schedule.changes.keys().map(it => Int(it)))
  now = in_all(usual_days.keys().filter_map(usual => schedule.day_for(usual)))
  if now == in_all(planned.map(it => it.day)) { none } else { "With your changes, it has {now}." }
}

fn in_all(course: [Day]) -> Text {
  last = course.max() else return "no dates"
  "{course.size.with_noun("date", "dates")} in all, ending on {days.in_full(last)}"
}

// Why an occurrence isn't on its usual day, if it isn't.
pub fn reason(schedule: Schedule, usual: Day) -> Text? {
  day = try schedule.day_for(usual)
  home = schedule.rule.home_day(schedule.holidays, usual)
  if day != home { return "moved from {days.short(home)}" }
  holiday = try schedule.rule.holiday_behind(schedule.holidays, usual)
  "{distance(day - usual)} for {joined(schedule.holidays.names_on(holiday), "and")}"
}

fn times_of_day(slots: [Slot]) -> Text {
  if slots is [:numbered(_, count), ..] {
    return if count == 2 { ", twice a day" } else { ", {count} times a day" }
  }

  // One "at" serves a run of times by the clock.
  var phrases = List<Text>()
  for at, slot in slots {
    :timed(time) = slot else continue
    shares_at = time is :at(_) and slots.get(at - 1) is some(:timed(:at(_)))
    phrases.push(if shares_at { time.on_calendar() } else { time.in_words() })
  }

  if phrases.is_empty() { "" } else { ", {joined(phrases, "and")}" }
}

fn how_often(pattern: Pattern) -> Text {
  match pattern {
    :dates([span]) if span.first == span.last => "Just once, on {days.in_full(span.first)}"
    :dates([span]) => "Every day {dates(span)}"
    :dates(spans) => "Only {joined(spans.map(dates), "and")}"
    :daily(1, _) => "Every day"
    :daily(count, from) => "{interval(count, "day")}, counting from {days.in_full(from)}"
    :weekly(weekdays, 1, _) => "Every {weekday_list(weekdays, "and")}"
    :weekly(weekdays, count, from) => "{interval(count, "week")} on {weekday_list(weekdays, "and")}, counting from {days.with_year(from)}"
    :monthly(picks, 1, _) => "On {pick_list(picks, "and")} of every month"
    :monthly(picks, count, from) => "{interval(count, "month")} on {pick_list(picks, "and")}, counting from {days.with_year(from)}"
    :yearly(month, :numbered(number)) => "Every year on {month.label} {number}"
    :yearly(month, pick) => "Every year on {month_day(pick)} of {month.label}"
  }
}

fn interval(count: Int, unit: Str) -> Text {
  if count == 2 { "Every other {unit}" } else { "Every {count} {unit}s" }
}

fn has_late_date(pattern: Pattern) -> Bool {
  match pattern {
    :monthly(picks, _, _) => picks.any(pick => pick is :numbered(29..=31))
    :yearly(month, :numbered(number)) => days.of(common_year, month, number) is none
    else => false
  }
}

const common_year = 2027

fn left_out(exception: Exception) -> Text {
  match exception {
    :months(months) => "in {month_list(months, "or")}"
    :dates(spans) => joined(spans.map(dates), "or")
    :weekdays(weekdays) => "on a {weekday_list(weekdays, "or")}"
    :picks(picks) => "on {pick_list(picks, "or")} of a month"
    :holidays => "on a holiday"
  }
}

fn holiday_shift(shift: HolidayShift) -> Text {
  condition = match shift.trigger {
    :that_day => "that day is a holiday"
    :day_before => "the day before is a holiday"
    :that_week => "there’s a holiday on that day or earlier in its week, from Monday on"
  }

  "It comes {distance(shift.days)} if {condition}."
}

fn distance(count: Int) -> Text {
  length = if count.abs() == 1 { "a day" } else { "{count.abs()} days" }
  if count > 0 { "{length} later" } else { "{length} earlier" }
}

fn dates(span: Span) -> Text {
  if span.first == span.last { return "on {days.with_year(span.first)}" }
  "from {days.with_year(span.first)} to {days.with_year(span.last)}"
}

fn month_day(pick: MonthDay) -> Text {
  match pick {
    :numbered(number) => "the {days.ordinal(number)}"
    :last_day => "the last day"
    :nth(n, weekday) =>
      "the {["first", "second", "third", "fourth", "fifth"][n - 1]} {weekday.label}"
    :last(weekday) => "the last {weekday.label}"
  }
}

fn pick_list(picks: [MonthDay], joiner: Str) -> Text { joined(picks.map(month_day), joiner) }

fn month_list(months: [Month], joiner: Str) -> Text {
  joined(months.map(it => "{it.label}"), joiner)
}

fn weekday_list(weekdays: [Weekday], joiner: Str) -> Text {
  joined(weekdays.map(it => "{it.label}"), joiner)
}

pub fn joined(items: [Text], joiner: Str) -> Text {
  if items.size < 2 { return items.join("") }
  "{items[..items.size - 1].join(", ")} {joiner} {items[items.size - 1]}"
}
