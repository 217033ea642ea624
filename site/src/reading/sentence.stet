// Reads a whole line. It's either understood to the last word or flagged, and a flagged reading has
// no rule in it, so there's nothing that could be applied in part. passes.stet says how often the
// words are gone through, and why.
import ../rules/course
import ../rules/holidays { Holidays }
import ../rules/rule { Rule }
import ../rules/schedule { Occurrence }
import ./bookings { CheckedBooking }
import ./clauses { Gathered }
import ./edges
import ./kept { Memory }
import ./passes
import ./printed_name
import ./reader { Context, Problem, Reader }
import ./repeats
import ./slots { Slot }
import ./times
import ./timing { Timing }
import ./words

pub const most_letters = 400

pub type Reminder {
  pub readonly name: Text,
  pub readonly slots: List<Slot>,
  pub readonly rule: Rule,
  pub readonly is_daily: Bool,
  // A length gives the rule a first day too, but only a start that she names sets the beat.
  pub readonly names_start: Bool,
  pub readonly memory: Memory,
  // A course is first read as a number, and is then given its dates and its end.
  pub readonly booking: CheckedBooking?,
  pub readonly course: List<Occurrence>? = none,
}
  claim slots.are_sound(@slots)
  // A course has a first day, one time a day, and no end but its own.
  claim if @booking is not none {
    @rule.first is not none and @slots.size == 1 and (@rule.last is none) == (@course is none)
  }

pub type Reading = understood(Reminder) | flagged(Problem)

pub fn read(line: Str, context: Context, holidays: Holidays) -> Reading {
  // However many figures a line has, it gets no time of day unless something marks one.
  claim if result is :understood(reminder) and slots.has_clock_time(reminder.slots) {
    any word in words.split(line) { times.is_mark(word) }
  }

  // A course is only accepted with just as many dates as she asked for.
  claim if result is :understood(reminder) and reminder.booking is some(booking) {
    reminder.course is some(dates)
      and dates.size == booking.count
      and course.are_all_of(dates, reminder.rule, holidays)
  }

  // It gains those dates and an end, and loses nothing that was read.
  claim if result is :understood(reminder) {
    passes.read_with_missed_sessions(line, context, holidays) is :understood(as_read)
      and reminder.rule == Rule { ..as_read.rule, last: reminder.rule.last }
      and (reminder.name, reminder.slots, reminder.booking)
        == (as_read.name, as_read.slots, as_read.booking)
  }

  // Her holidays make no difference to how any other line is read.
  claim if not is_course(passes.read_with_all_times(line, context, :no_course))
      and not is_course(passes.read_with_all_times(line, context, :sought)) {
    result == passes.read_with_all_times(line, context, :no_course)
  }

  reading = passes.read_with_missed_sessions(line, context, holidays)
  :understood(reminder) = reading else return reading
  booking = reminder.booking else return reading
  found =
    course.of(reminder.rule, holidays, booking.count) else return :flagged(booking.cannot_end())
  :understood(Reminder { ..reminder, rule: found.rule, course: found.dates })
}

spec fn is_course(reading: Reading) -> Bool {
  reading is :understood(Reminder { booking: some(_), .. })
}

// The context to save with a line, if its words are understood. Any older dates that it used are in
// its memory now, so they go.
pub fn context_to_save(line: Str, context: Context, holidays: Holidays) -> Context? {
  :understood(reminder) = passes.read_with_missed_sessions(line, context, holidays) else return none
  Context { today: context.today, beat_from: context.beat_from, memory: reminder.memory }
}

// Fails if the clauses don't go together. The reader has passed the whole line.
pub fn reminder_from(gathered: Gathered, edit reader: Reader) -> Reminder {
  claim if succeeds { result.course is none }
  claim if succeeds and slots.has_clock_time(result.slots) { gathered.when.has_clock_time() }

  Gathered { when, in_name, .. } = gathered
  name = printed_name.of(reader, in_name)
  var rule = when.rule(edit reader)
  if birthday(name, when, rule) is some(yearly) { rule = yearly }
  if rule.pattern is :dates(_) { when.refuse_end_after_dates() }

  // With a start of her own, every day for a length is a run of dates, which may be just one.
  edges.refuse_single_turn(copy reader, in_name, Rule { ..rule, first: when.first }.in_short())
  if name == "" {
    fail reader.problem(0, "What’s it for? Begin with a name, such as “Bins”.")
  }

  // Every exception and shift that was taken is in the rule. This step and the next three are rules
  // in README.md, and aren't here to help a claim, so don't delete one that fails.
  prove rule.exceptions == when.exceptions and rule.shift == when.shift

  // So is any length, at both of its ends.
  prove when.is_kept_to_length(rule)
  day_slots = when.slots()

  // So is any list of times, and any count.
  prove when.is_met_by(day_slots)

  var booking: CheckedBooking? = none
  if when.booking is some(typed) { booking = typed.checked(when, rule, day_slots, in_name) }

  // And so is the number of any course.
  prove if when.booking is some(typed) { booking is some(checked) and typed.count == checked.count }

  Reminder {
    name,
    slots: day_slots,
    rule,
    is_daily: when.has_repeat() and rule.pattern.is_every_day(),
    names_start: when.first is not none,
    memory: Memory { ..reader.to_remember, beat: when.beat(rule.pattern) },
    booking,
  }
}

// "Joan's birthday on May 4" comes every year without being told to.
fn birthday(name: Str, when: Timing, rule: Rule) -> Rule? {
  claim if result is some(yearly) { yearly == Rule { ..rule, pattern: yearly.pattern } }

  if words.split(name).last()?.text is not some("birthday" | "anniversary") { return none }
  :dates([span], false) = (try when.which_days).named else return none
  if span.first == span.last { Rule { ..rule, pattern: repeats.yearly(span.first) } } else { none }
}
