// Reads how often something comes and on which days, and puts the two together as a pattern.
import ../rules/days { Day, Month, Span, Weekday }
import ../rules/pattern { Interval, MonthDay, Pattern }
import ./date_lists
import ./dates
import ./lists
import ./reader { Place, Problem, Reader }
import ./vocabulary

pub type Unit = day | week | month | year
pub data Length { count: Interval, unit: Unit }

pub data HowOften { gap: Length, says_once: Bool, place: Place }
pub data WhichDays { named: Named, lead: Lead, place: Place }

pub type Named = dates(List<Span>, has_year: Bool) | weekdays(List<Weekday>) | picks(List<MonthDay>)

// A plural such as "Tuesdays" counts as having "every" before it.
pub type Lead = bare | on | every

table adverb(word: Str) -> Length? {
  "daily" or "nightly" or "everyday" => Length { count: 1, unit: :day }
  "weekly"                           => Length { count: 1, unit: :week }
  "fortnightly"                      => Length { count: 2, unit: :week }
  "monthly"                          => Length { count: 1, unit: :month }
  "quarterly"                        => Length { count: 3, unit: :month }
  "yearly" or "annually"             => Length { count: 1, unit: :year }
  else                               => none
}

pub fn read_how_often(edit reader: Reader) -> HowOften? {
  start = reader.at
  gap = try read_gap(edit reader)
  HowOften { gap, says_once: reader.words[start].text == "once", place: reader.place(start) }
}

fn read_gap(edit reader: Reader) -> Length? {
  if adverb(reader.peek()) is some(gap) {
    reader.at += 1
    return gap
  }

  if reader.accept("of the month|in the month") { return Length { count: 1, unit: :month } }
  if reader.accept("of every other|every other|on alternate|alternate") {
    if reader.attempt((edit it) => read_unit(edit it, 2)) is some(gap) { return gap }
    return if is_weekday_next(reader) { Length { count: 2, unit: :week } } else { none }
  }

  if not reader.accept("of every|of each|every|each|once every|once a") { return none }
  read_length(edit reader)
}

fn is_weekday_next(take ahead: Reader) -> Bool {
  lists.read_weekdays(edit ahead, "", :named) is not none
}

// "week", "3 weeks" or "third week"
pub fn read_length(edit reader: Reader) -> Length? {
  count = vocabulary.count(reader.peek()) else vocabulary.ordinal(reader.peek())
  if count is not none { reader.at += 1 }
  read_unit(edit reader, try Interval.of(count else 1))
}

fn read_unit(edit reader: Reader, count: Interval) -> Length? {
  word = reader.peek()

  // The part of the day is left to be read as a time.
  if word is "morning" | "afternoon" | "evening" | "night" { return Length { count, unit: :day } }
  reader.at += 1
  singular = word.strip_suffix("s") else word
  if singular == "fortnight" { return Length { count: count * 2, unit: :week } }
  Length { count, unit: try Unit.from_name(singular) }
}

pub fn read_which_days(edit reader: Reader) -> WhichDays? {
  start = reader.at
  var lead = Lead.bare
  if reader.accept("every|each") { lead = :every } else if reader.accept("on") { lead = :on }
  weekday = vocabulary.weekday(reader.peek())
  named = try read_named(edit reader, lead)
  if (lead, weekday, named) is (:every, some(said), :dates([span], _)) and span.first == span.last {
    fail reader.problem(
      start,
      "If this is the first of them, put “starting” before the date.",
      fixes: ["every {said.label} starting {days.with_year(span.first)}"],
    )
  }

  if named is not :dates(_, _) and ends_in_plural(reader) { lead = :every }
  WhichDays { named, lead, place: reader.place(start) }
}

fn ends_in_plural(reader: Reader) -> Bool {
  last = reader.peek(ahead: -1)
  vocabulary.plural_weekday(last) is not none
    or last is "weekdays" | "weekends"
    or reader.peek() is "mornings" | "afternoons" | "evenings" | "nights"
}

fn read_named(edit reader: Reader, lead: Lead) -> Named? {
  if not are_picks_with_end(copy reader, lead)
      and reader.attempt((edit it) => date_lists.read_spans(edit it, it.context.today, :named))
        is some(spans) {
    return :dates(spans, dates.ends_with_year(reader))
  }

  repeated = if lead == :bare { "" } else { lead.name }
  if lists.read_weekdays(edit reader, repeated, :named) is some(weekdays) {
    return :weekdays(weekdays)
  }

  // By itself, a number is more likely to be part of a name, as in "the first aid kit".
  picks = try lists.read_picks(edit reader)
  if lead == :bare and picks is [:numbered(_) | :last_day] and reader.peek() != "of" { return none }
  :picks(picks)
}

// "On the 1st and 15th until 20 June" aren't days of June, but "away the 14th until 21 June" is a
// run.
fn are_picks_with_end(take ahead: Reader, lead: Lead) -> Bool {
  picks = lists.read_picks(edit ahead) else return false
  (lead != :bare or picks.size > 1) and ahead.peek() is "until" | "till"
}

// `from` is the day from which "every other" is counted.
pub fn combine(reader: Reader, which: WhichDays, how_often: HowOften?, from: Day) -> Pattern {
  often = how_often else return by_itself(reader, which, from)
  count = often.gap.count
  match (which.named, often.gap.unit) {
    (:weekdays(weekdays), :week) => weekly(weekdays, count, from)
    (:weekdays(weekdays), :day) if count == 1 and weekdays.size > 1 => weekly(weekdays, 1, from)
    (:picks(picks), :month) => monthly(picks, count, from)
    (:dates(spans, _), :day) if count == 1 and spans.all(it => it.first < it.last) => :dates(spans)
    (:dates([span], false), :year) if count == 1 and span.first == span.last => yearly(span.first)
    else => fail often.place.problem("This doesn’t go with the days that you’ve named.")
  }
}

// "Every 6 weeks from March 4" names no days, and takes them from its start.
pub fn from_start(often: HowOften, start: Day?) -> Pattern {
  count = often.gap.count
  first = start else fail often.place.problem(
    "On which day? Name it, or add a first date, such as “starting June 4”."
  )

  match often.gap.unit {
    :day => :daily(count, first)
    :week => :weekly([days.weekday_of(first)], count, first)
    :month => :monthly([:numbered(days.date_of(first).day)], count, first)
    :year if count == 1 => yearly(first)
    :year => :monthly([:numbered(days.date_of(first).day)], 12 * count, first)
  }
}

fn by_itself(reader: Reader, which: WhichDays, from: Day) -> Pattern {
  match (which.named, which.lead) {
    (:dates([span], false), :every) if span.first == span.last => yearly(span.first)
    (:dates(_, _), :every) =>
      fail which.place.problem("A yearly reminder takes one date, with no year.")
    (:dates(spans, _), _) => :dates(spans)
    (:weekdays(weekdays), lead) => {
      // A bare list, such as "Mon, Wed and Fri", is how a timetable is written.
      is_timetable = lead == :bare and weekdays.size > 1 and weekdays != days.weekend
      if lead == :every or is_timetable { return weekly(weekdays, 1, from) }
      labels = weekdays.map(weekday => "{weekday.label}")
      fail either(which, "every {labels.join(" and ")}", "this {labels.join(" and this ")}")
    }
    (:picks([:numbered(n)]), :bare | :on) => {
      next = first_match(:monthly([:numbered(n)], 1, from), reader.context.today)
      fail either(which, "on the {days.ordinal(n)} of every month", "on {days.short(next)}")
    }
    (:picks([:nth(n, weekday)]), :every) if n > 1 => {
      in_month = "on the {days.ordinal(n)} {weekday.label} of the month"
      fail either(which, in_month, "every {n} weeks on {weekday.label}")
    }
    (:picks(picks), _) => monthly(picks, 1, from)
  }
}

fn either(which: WhichDays, one: Str, other: Str) -> Problem {
  which.place.problem("This could mean two things. Which is it?", fixes: [one, other])
}

// A week is counted from the weekday that's named first, so that Saturday and Sunday stay a pair.
fn weekly(weekdays: [Weekday], interval: Interval, from: Day) -> Pattern {
  first = first_match(:weekly(weekdays, 1, from), from)
  :weekly(weekdays, interval, days.on_or_after(first - 6, weekdays[0]))
}

fn monthly(picks: [MonthDay], interval: Interval, from: Day) -> Pattern {
  :monthly(picks, interval, first_match(:monthly(picks, 1, from), from))
}

// Every so many months is counted from its first day in a month that she names, or it could miss
// them all.
pub fn counted_in(pattern: Pattern, only_in: List<Month>?) -> Pattern {
  (:monthly(picks, interval, from), some(months)) = (pattern, only_in) else return pattern
  if interval == 1 { return pattern }
  each_month = Pattern.monthly(picks, 1, from)
  var first = from
  while not months.has(days.month_of(first)) { first = first_match(each_month, first + 1) }
  :monthly(picks, interval, first)
}

pub fn yearly(day: Day) -> Pattern {
  :yearly(days.month_of(day), :numbered(days.date_of(day).day))
}

fn first_match(pattern: Pattern, from: Day) -> Day {
  var day = from
  while not pattern.falls_on(day) { day += 1 }
  day
}
