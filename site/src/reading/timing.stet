// Gathers the clauses that say when, in any order, and makes one rule of them. A clause is never
// dropped: one that's repeated, or doesn't go with the rest, is a problem.
import ../rules/days { CalendarDay, Day, Month }
import ../rules/pattern { Pattern }
import ../rules/rule { Exception, HolidayShift, Rule }
import ./beats { Beat }
import ./bookings { TypedBooking }
import ./counts
import ./exceptions
import ./limits { End, Limit }
import ./reader { Problem, Reader }
import ./repeats { HowOften, WhichDays }
import ./slots { Counted, Slot }
import ./time_lists { Listed }
import ./times { Time }

pub type Clause =
  | shift(HolidayShift)
  | except(List<Exception>)
  | limit(Limit)
  | time(Time)
  | listed(Listed)
  | counted(Counted)
  | how_often(HowOften)
  | which_days(WhichDays)

pub data Timing {
  how_often: HowOften? = none,
  which_days: WhichDays? = none,
  time: Time? = none,
  listed: Listed? = none,
  counted: Counted? = none,
  only_in: List<Month>? = none,
  first: Day? = none,
  end: End? = none,
  booking: TypedBooking? = none,
  exceptions: List<Exception> = [],
  shift: HolidayShift? = none,
}

pub fn read_clause(edit reader: Reader) -> Clause? {
  claim if succeeds and result is some(:time(_)) {
    any word in reader.words { times.is_mark(word) }
  }

  if reader.attempt(counts.read_count) is some(counted) { return :counted(counted) }
  if reader.attempt(exceptions.read_shift) is some(shift) { return :shift(shift) }
  if reader.attempt(exceptions.read_exceptions) is some(found) {
    refuse_narrowed_exception(reader)
    return :except(found)
  }

  if reader.attempt(limits.read_limit) is some(limit) { return :limit(limit) }
  if reader.attempt(times.read_time) is some(time) { return :time(time) }
  if reader.attempt(repeats.read_how_often) is some(how_often) { return :how_often(how_often) }
  :which_days(try reader.attempt(repeats.read_which_days))
}

// "Except Sundays in August" mustn't be read as "except Sundays" and then "only in August".
fn refuse_narrowed_exception(take ahead: Reader) {
  start = ahead.at
  if ahead.follows_comma() and ahead.peek() is not "in" | "during" { return }
  if limits.read_limit(edit ahead) is none and times.read_part(edit ahead) is none { return }
  fail ahead.problem(
    start,
    "I can’t limit an exception. If this is about the whole line, put it before the exception.",
  )
}

// Returns false if the line has already said that kind of thing.
pub fn Timing.add(edit self, clause: Clause) -> Bool {
  spec before = old self

  // A clause is taken whole, and never in place of an earlier one.
  claim match clause {
    :shift(shift) => result == (before.shift is none)
      and if result { self == Timing { ..before, shift } }
    :except(found) => result
      and @exceptions == before.exceptions + found
      and self == Timing { ..before, exceptions: @exceptions }
    :limit(:start(first)) => result == (before.first is none)
      and if result { self == Timing { ..before, first } }
    :limit(:end(end)) => result == (before.end is none)
      and if result { self == Timing { ..before, end } }
    :limit(:between(span)) => result == (before.first is none and before.end is none)
      and if result {
        self == Timing { ..before, first: span.first, end: End.on(:exact(span.last)) }
      }
    :limit(:only_in(only_in)) => result == (before.only_in is none)
      and if result { self == Timing { ..before, only_in } }
    :limit(:course(booking)) => result
        == (before.booking is none and (before.which_days is none or booking.which_days is none))
      and if result {
        self == Timing { ..before, booking, which_days: booking.which_days else before.which_days }
      }
    :how_often(how_often) => result == (before.how_often is none)
      and if result { self == Timing { ..before, how_often } }
    :which_days(which_days) => result == (before.which_days is none)
      and if result { self == Timing { ..before, which_days } }
    :listed(listed) => result == (before.listed is none)
      and if result { self == Timing { ..before, listed } }
    :counted(counted) => result == (before.counted is none)
      and if result { self == Timing { ..before, counted } }
    :time(added) => {
      time = if before.time is some(earlier) { earlier.narrowed_to(added) } else { some(added) }
      result == (time is not none) and if result { self == Timing { ..before, time } }
    }
  }

  match clause {
    :shift(shift) => fill(edit @shift, shift)
    :except(found) => {
      @exceptions += found
      true
    }
    :limit(:start(day)) => fill(edit @first, day)
    :limit(:end(end)) => fill(edit @end, end)
    :limit(:between(span)) =>
      fill(edit @first, span.first) and fill(edit @end, :on(:exact(span.last)))
    :limit(:only_in(months)) => fill(edit @only_in, months)
    :limit(:course(booking)) => fill(edit @booking, booking)
      and (booking.which_days is not some(which_days) or fill(edit @which_days, which_days))
    :time(time) => {
      @time = if @time is some(part) { part.narrowed_to(time) else return false } else { time }
      true
    }
    :listed(listed) => fill(edit @listed, listed)
    :counted(counted) => fill(edit @counted, counted)
    :how_often(how_often) => fill(edit @how_often, how_often)
    :which_days(which_days) => fill(edit @which_days, which_days)
  }
}

fn fill<T: Owned>(edit slot: T?, take value: T) -> Bool { replace(edit slot, some(value)) is none }

// Whether anything has been said besides times of day.
pub fn Timing.has_dates(self) -> Bool { self != Timing { time: @time, listed: @listed } }

// A bare "from June 3 to June 7" comes on each of those days, but it's a stay and not a routine.
pub fn Timing.has_repeat(self) -> Bool {
  @how_often is not none or @which_days is not none or @counted is not none
}

pub spec fn Timing.has_clock_time(self) -> Bool {
  times.is_by_the_clock(@time) or (@listed is some(listed) and listed.has_clock_time())
}

// Whether these have every time of its list, and are as many as its count.
pub spec fn Timing.is_met_by(self, found: [Slot]) -> Bool {
  (if @listed is some(listed) {
    every time in listed.times { found.has(:timed(time)) }
  }) and if @counted is some(counted) { found.size == counted.count }
}

pub fn Timing.slots(self) -> List<Slot> {
  claim if succeeds { slots.are_sound(result) }
  claim if succeeds and slots.has_clock_time(result) { @has_clock_time() }
  claim if succeeds { @is_met_by(result) }

  found = slots.of(@time, @listed, @counted)

  // "Once a day" is a count too.
  if found.size > 1 and @how_often is some(often) and often.says_once and often.gap.unit == :day {
    fail slots.miscounted(often.place, found.size)
  }

  found
}

// Whether a rule's limits take in just as many days as any length that she gave.
pub spec fn Timing.is_kept_to_length(self, rule: Rule) -> Bool {
  if @end is some(:after(length)) {
    (rule.first, rule.last) is (some(first), some(last)) and limits.lasts(first, last, length)
  }
}

// A course has no end yet, since that depends on her holidays.
pub fn Timing.rule(self, edit reader: Reader) -> Rule {
  claim if succeeds { result.exceptions == @exceptions and result.shift == @shift }

  // A limit stays a limit, since a moved entry outlasts one but not a change of the repeat.
  claim if succeeds {
    result.only_in == @only_in
      and (result.last is none) == (@end is none)
      and if @first is not none or (@end is not some(:after(_)) and @booking is none) {
        result.first == @first
      }
  }

  // A length or a course with no start begins on the day that's saved for it.
  claim if succeeds and @first is none and (@end is some(:after(_)) or @booking is not none) {
    reader.to_remember.first_day is some(day) and result.first == Int(day)
  }

  claim if succeeds { @is_kept_to_length(result) }

  var first = @first, last: Day? = none
  if @has_length_or_course() { first = limits.first_day(edit reader, @first) }

  if @end is some(end) { last = end.last_day(edit reader, first) }
  if (first, last) is (some(a), some(b)) and a > b {
    fail reader.problem(0, "This ends before it begins.")
  }

  beat = reader.beat(@first)
  fresh = repeats.counted_in(@pattern(reader, last, beat), @only_in)
  Rule {
    pattern: if beat is some(earlier) { earlier.applied(fresh, @first, @only_in) } else { fresh },
    only_in: @only_in,
    first,
    last,
    exceptions: @exceptions,
    shift: @shift,
  }
}

fn Timing.has_length_or_course(self) -> Bool { @end is some(:after(_)) or @booking is not none }

pub fn Timing.beat(self, pattern: Pattern) -> Beat? {
  if pattern is :dates(_) { return none }
  start = @first.map(day => CalendarDay(day))
  Beat {
    pattern,
    start,
    names_days: @which_days is not none,
    has_length_or_course: @has_length_or_course(),
  }
}

// An end can only take days away, so "on June 3 for 2 weeks" would have one day at most.
pub fn Timing.refuse_end_after_dates(self) {
  (some(WhichDays { named: :dates(spans, _), place, .. }), some(_)) =
    (@which_days, @end) else return
  var fixes = List<Text>()
  if spans is [span] and span.first == span.last { fixes.push("from {days.with_year(span.first)}") }
  fail place.problem(
    "If it goes on for some days, put “from” before the first, and name no others.",
    fixes: fixes,
  )
}

fn Timing.pattern(self, reader: Reader, last: Day?, beat: Beat?) -> Pattern {
  from: Day = @first else reader.context.beat_from
  match (@which_days, @how_often) {
    // "The second Sunday of May" needs no more words to repeat.
    (some(WhichDays { named: :picks(picks), .. }), _)
      if @only_in is not none and @could_be_yearly() => :monthly(picks, 1, from)
    (some(which), _) => repeats.combine(reader, which, @how_often, from)
    (none, some(often)) if often.gap.unit == :day => :daily(often.gap.count, from)
    (none, some(often)) => {
      // "Every 6 weeks" keeps the day that it took from a start that has gone by.
      if @first is none
          and beat is some(earlier)
          and not earlier.names_days
          and earlier.has_gap_of(repeats.from_start(often, from)) {
        return earlier.pattern
      }

      repeats.from_start(often, @first)
    }
    (none, none) if @counted is not none => :daily(1, from)
    (none, none) if @first is not none and last is not none => :daily(1, from)
    (none, none) => fail Problem {
      from: reader.line.size,
      to: reader.line.size,
      message: "When is it? Add something like “every Tuesday” or “on June 4”.",
    }
  }
}

fn Timing.could_be_yearly(self) -> Bool {
  often = @how_often else return true
  often.gap.unit == :year and often.gap.count == 1
}
