// What can be made of the dates in a line that's flagged, so that they don't drift before it's
// mended.
import ./dates
import ./kept { Kept }
import ./reader { Context, Reader }
import ./timing { Timing }
import ./vocabulary

// Whether `mended` has only the dates that `flagged` has, and puts none of them to a new use.
pub fn adds_no_date(flagged: Str, mended: Str, context: Context) -> Bool {
  known = loose_parts(flagged, context)
  if not loose_parts(mended, context).all(part => known.has(part)) { return false }
  earlier = dates_in(flagged, context)
  dates_in(mended, context).all(date => {
    uses = earlier.filter(it => it.words == date.words)

    // The date in "exept tomorrow" seems to stand alone, so only these three roles are sure.
    uses.is_empty()
      or uses.any(
        it => it.role is not :start | :end | :exception or kept.carries_over(it.role, date.role)
      )
  })
}

// Whatever in a line, understood or not, may mean one day or another by when it's typed.
fn loose_parts(line: Str, context: Context) -> List<Text> {
  var reader = Reader(line, context), parts = List<Text>()
  for at in 0..reader.words.size {
    reader.at = at
    word = reader.peek()
    if word is "today" | "tomorrow" | "this" | "for" { parts.push(word) }
    if (vocabulary.weekday(word) else vocabulary.plural_weekday(word)) is some(weekday) {
      parts.push(weekday.name)
    }

    date = dates.read_date(edit reader) catch _ { continue }
    if date is some(found) and found is :loose(_) { parts.push(found.words()) }
  }

  parts
}

// The dates of those clauses that can be read. As in any line, it takes a second pass to give the
// exceptions their years.
pub fn dates_in(line: Str, context: Context) -> List<Kept> {
  var trial = Reader(line, context)
  begins = read_clauses(edit trial).first else context.today
  var reader = Reader(line, context)
  reader.pass.exceptions_from = max(begins, context.today)
  when = read_clauses(edit reader)
  if when.end is some(end) {
    _ = end.last_day(edit reader, when.first) catch _ {}
  }

  // The year of a course's exception depends on its last date, which a flagged line hasn't got.
  reader.to_remember.dates.filter(
    date => when.booking is none or date.role != :exception or not names_month(date)
  )
}

fn names_month(date: Kept) -> Bool { vocabulary.month(date.words.cut(' ').0) is not none }

// Passes over whatever isn't understood.
fn read_clauses(edit reader: Reader) -> Timing {
  var when = Timing {}
  while not reader.is_done() {
    start = reader.at
    clause = timing.read_clause(edit reader) catch _ { none }
    if clause is some(found) { _ = when.add(found) } else { reader.at = start + 1 }
  }

  when
}
