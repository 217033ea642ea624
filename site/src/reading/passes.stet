// A line is read from left to right, but what some words mean depends on the rest of it. So it may
// take several passes, each of which starts afresh with what an earlier one has shown.
//
// Each function here answers one question, and gets its readings from the next:
// - read_with_missed_sessions asks for up to three, if the line may be a course with new dates.
// - read_with_all_times asks for up to three, if the line may have several times a day.
// - read_with_exception_years asks for two, if the line begins after today.
// - read_once makes one pass.
//
// So no line takes more than 18 passes, and most that are understood take one.
import ../rules/course
import ../rules/days { Day, Span }
import ../rules/holidays { Holidays }
import ./bookings
import ./clauses
import ./missed { CourseDays }
import ./reader { Context, Problem, Reader }
import ./sentence { Reading, most_letters }
import ./slots
import ./times
import ./words

// What one pass takes as known.
pub data Pass {
  course_days: CourseDays = :no_course,
  // Whether the line may have several times a day.
  allows_several: Bool = false,
  // Where some parts of the day begin that are a list of times, and not the end of the name.
  parts_at: Int? = none,
  // An exception with no year is the next such date from this day on.
  exceptions_from: Day,
}

// If the name that was read ends with parts of the day, `parts_at` is where they begin.
data Draft { reading: Reading, parts_at: Int? = none }

// Whether an exception is a session that she has missed depends on when its course ends. So the
// course's days are sought first, and then the line is read with them.
pub fn read_with_missed_sessions(line: Str, context: Context, holidays: Holidays) -> Reading {
  plain = read_with_all_times(line, context, :no_course)
  may_have_missed = match plain {
    :understood(reminder) =>
      reminder.booking is not none and reminder.memory.dates != context.memory.dates
    // "Except Monday January 25" may only be flagged because it was put in next year.
    :flagged(_) => bookings.could_be_in(line)
  }

  if not may_have_missed { return plain }
  :understood(trial) = read_with_all_times(line, context, :sought) else return plain
  booking = trial.booking else return plain
  found = course.of(trial.rule, holidays, booking.count) else return plain
  (some(first), some(last)) = (found.rule.begins(), found.dates.map(it => it.day).max())
    else panic("a course has a first day and a last")
  read_with_all_times(line, context, :found(Span { first, last }))
}

// One time is tried first, so "pills morning and evening with food daily" keeps its whole name.
pub fn read_with_all_times(line: Str, context: Context, course_days: CourseDays) -> Reading {
  claim if result is :understood(reminder) { reminder.course is none }
  claim if result is :understood(reminder) and slots.has_clock_time(reminder.slots) {
    any word in words.split(line) { times.is_mark(word) }
  }

  // A line that can be read with one time, or none, is only read with more if its name would end
  // with parts of the day.
  claim if line.char_count() <= most_letters
      and read_with_exception_years(for_one_time(line, context, course_days))
        is Draft { reading: :understood(simple), parts_at: none } {
    result is :understood(reminder) and reminder == simple
  }

  if line.char_count() > most_letters {
    return :flagged(Problem { from: 0, to: 0, message: "That’s too long for one line." })
  }

  var reader = for_one_time(line, context, course_days), draft = read_with_exception_years(reader)
  if draft.reading is :flagged(_) {
    reader.pass.allows_several = true
    draft = read_with_exception_years(reader)
  }

  // Only a whole reading shows where the name ends and the dates begin.
  if draft.parts_at is not none {
    reader.pass.parts_at = draft.parts_at
    draft = read_with_exception_years(reader)
  }

  draft.reading
}

fn for_one_time(line: Str, context: Context, course_days: CourseDays) -> Reader {
  Reader { ..Reader(line, context), pass: Pass { course_days, exceptions_from: context.today } }
}

// An exception's year goes by the day that its line begins, and the start may come after it.
fn read_with_exception_years(fresh: Reader) -> Draft {
  proved require fresh.at == 0
  claim if result.reading is :understood(reminder) { reminder.course is none }
  claim if result.reading is :understood(reminder) and slots.has_clock_time(reminder.slots) {
    any word in fresh.words { times.is_mark(word) }
  }

  draft = read_once(copy fresh)
  :understood(reminder) = draft.reading else return draft
  begins = reminder.rule.begins() else fresh.context.today
  if begins <= fresh.context.today { return draft }
  read_once(Reader { ..fresh, pass: Pass { ..fresh.pass, exceptions_from: begins } })
}

fn read_once(take reader: Reader) -> Draft {
  proved require reader.at == 0
  claim if result.reading is :understood(reminder) { reminder.course is none }
  claim if result.reading is :understood(reminder) and slots.has_clock_time(reminder.slots) {
    any word in old reader.words { times.is_mark(word) }
  }

  gathered = clauses.gather(edit reader) catch problem { return flagged(problem) }
  reminder = sentence.reminder_from(gathered, edit reader) catch problem { return flagged(problem) }
  Draft { reading: :understood(reminder), parts_at: gathered.parts_ending_name(reader) }
}

fn flagged(take problem: Problem) -> Draft { Draft { reading: :flagged(problem) } }
