// Reads how many dates a course is to have, as in "for 6 sessions" or "for 6 Mondays".
import ../rules/course { Sessions }
import ../rules/rule { Rule }
import ./lists
import ./reader { Place, Problem, Reader }
import ./repeats { Named, WhichDays }
import ./slots { Slot }
import ./timing { Timing }
import ./vocabulary

// Its words begin at `start`, and `count` is none if her number is out of range. `quoted` is what
// to write in their place if they're really part of the name.
pub data TypedBooking {
  count: Sessions?,
  which_days: WhichDays?,
  start: Int,
  place: Place,
  quoted: Text,
}

// One that goes with the rest of its line. `fixes` are offered if it turns out to have too few
// dates.
pub data CheckedBooking { count: Sessions, place: Place, fixes: List<Text> }

// Every course begins with "for". This is a quick way to spare other lines a search for one.
pub fn could_be_in(line: Str) -> Bool { line.lower_ascii().contains("for") }

pub fn read_booking(edit reader: Reader) -> TypedBooking? {
  start = reader.at
  if not reader.accept("for") or reader.follows_comma() { return none }
  if not vocabulary.is_count(reader.peek()) { return none }
  number = read_number(edit reader)
  if reader.follows_comma() { return none }

  // "For 1 session" is read too, so that she can be told what the number may be.
  word = reader.peek()
  plural = if number == 1 and not word.ends_with("s") { "{word}s" } else { word }
  (count, up_to_number) = (Sessions.of(number else 0), reader.typed(start))
  if plural is "sessions" | "visits" {
    reader.at += 1
    quoted = "“{reader.typed(start)}”"
    return TypedBooking { count, which_days: none, start, place: reader.place(start), quoted }
  }

  if vocabulary.plural_weekday(plural) is none { return none }
  named = Named.weekdays([try lists.read_weekday(edit reader)])

  // The day stays outside the quotation marks, or the line would lose it.
  quoted = "“{up_to_number}” {reader.typed(reader.at - 1)}"
  place = reader.place(start)
  TypedBooking { count, which_days: WhichDays { named, lead: :every, place }, start, place, quoted }
}

// Moves past a count, and gives none for one such as "twenty-one" or "6-8" that can't be read.
fn read_number(edit reader: Reader) -> Int? {
  var number = vocabulary.count(reader.peek())
  loop {
    reader.at += 1
    dashes = if reader.peek() == "-" { 1 } else { 0 }
    if reader.follows_comma() or not vocabulary.is_count(reader.peek(ahead: dashes)) {
      return number
    }

    reader.at += dashes
    number = none
  }
}

// `in_name` has the places of the name's words.
pub fn TypedBooking.checked(
  self,
  when: Timing,
  rule: Rule,
  day_slots: [Slot],
  in_name: [Int],
) -> CheckedBooking {
  claim succeeds
    == (@count is not none
      and when.end is none
      and rule.pattern is not :dates(_)
      and day_slots.size <= 1)

  claim if succeeds { @count == result.count }

  // Anywhere but beside the name, quotation marks would only earn another flag.
  fixes: List<Text> = if in_name.has(@start - 1) { [@quoted] } else { [] }
  count = @count else fail advised(
    @place,
    fixes,
    "A course can have from 2 to 99 dates. Give one number, in figures if it’s over twelve.",
  )

  if when.end is not none {
    fail advised(
      @place,
      fixes,
      "A course ends by itself. Leave out either this, or the end or the length.",
    )
  }

  if rule.pattern is :dates(_) {
    fail advised(
      @place,
      fixes,
      "A course needs a repeat, and not named dates. Write it like “on Mondays for 6 sessions starting June 7”.",
    )
  }

  if day_slots.size > 1 {
    fail advised(
      @place,
      fixes,
      "A course has just one time a day. Give each time its own line, or write a length, like “for 6 weeks”.",
    )
  }

  CheckedBooking { count, place: @place, fixes }
}

pub fn CheckedBooking.cannot_end(self) -> Problem {
  advised(
    @place,
    @fixes,
    "I can’t find {@count} dates for this before the calendar ends. Check what the line leaves out, or ask for fewer.",
  )
}

fn advised(place: Place, fixes: List<Text>, advice: Str) -> Problem {
  or_else = " If it’s just part of the name, put it in quotation marks."
  place.problem(if fixes.is_empty() { advice } else { advice + or_else }, fixes: fixes)
}
