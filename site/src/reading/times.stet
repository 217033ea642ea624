// Reads a time of day, such as "at 10:30 am", "from 2 to 4 pm" or "in the evening".
import ./reader { Reader }
import ./vocabulary

// `minutes` counts from midnight, and only serves to put a day's entries in order.
pub data Time { on_calendar: Text, in_words: Text, minutes: Int }

type Half = am | pm
data ClockTime { hour: Int, minute: Int, half: Half? }

table Part  | label: Str  | in_words: Str      | hour: Int {
  morning   | "Morning"   | "in the morning"   | 8
  afternoon | "Afternoon" | "in the afternoon" | 14
  evening   | "Evening"   | "in the evening"   | 18
  night     | "Night"     | "at night"         | 21
}

pub fn read_time(edit reader: Reader) -> Time? {
  is_announced = reader.accept("at|from")
  var first = try read_clock(edit reader)
  last =
    reader.attempt((edit it) => if it.accept_range_word() { read_clock(edit it) } else { none })

  // A number alone could be anything, and "from 3 to 7 June" is a run of dates.
  if (last else first).half is none {
    if not is_announced or vocabulary.month(reader.peek()) is not none { return none }
  }

  if first.half is none and last is none and reader.attempt(read_part) is some(part) {
    is_early = part == :morning or (part == :night and first.hour % 12 < 5)
    first.half = if is_early { :am } else { :pm }
  }

  minutes = first.minutes()
  end = last
    else return Time { on_calendar: first.label(), in_words: "at {first.label()}", minutes }
  span = "{first.label()} to {end.label()}"
  Time { on_calendar: span, in_words: "from {span}", minutes: first.minutes_before(end) }
}

pub fn read_part_of_day(edit reader: Reader) -> Time? {
  part = try read_part(edit reader)
  Time { on_calendar: part.label, in_words: part.in_words, minutes: part.hour * 60 }
}

fn read_part(edit reader: Reader) -> Part? {
  reader.accept("in the|at")
  word = reader.peek()
  reader.at += 1
  Part.from_name(word.strip_suffix("s") else word)
}

fn read_clock(edit reader: Reader) -> ClockTime? {
  if reader.accept("12 noon|noon|midday") { return ClockTime { hour: 12, minute: 0, half: :pm } }
  is_half_past = reader.accept("half past")
  word = reader.peek().replace(".", ":")
  (hour_text, minute_text) = word.cut(':')
  hour = try vocabulary.count(hour_text)
  var minute = if is_half_past { 30 } else { 0 }
  if minute_text is some(figures) {
    if is_half_past or figures.size != 2 { return none }
    minute = try figures.parse_digits(10)
  }

  if hour > 23 or minute > 59 { return none }
  reader.at += 1
  reader.accept("oclock")
  if hour == 0 { return ClockTime { hour: 12, minute, half: :am } }
  if hour > 12 { return ClockTime { hour: hour - 12, minute, half: :pm } }
  half = Half.from_name(reader.peek())
  if half is not none { reader.at += 1 }
  ClockTime { hour, minute, half }
}

// If she didn't say am or pm, neither does the calendar.
fn ClockTime.label(self) -> Text {
  figures = "{@hour}:{@minute.zero_pad(2)}"
  half = @half else return figures
  if @minute == 0 { "{@hour} {half.name}" } else { "{figures} {half.name}" }
}

fn ClockTime.minutes(self) -> Int {
  likely: Half = if 7 <= @hour <= 11 { :am } else { :pm }
  (@hour % 12 + if (@half else likely) == :pm { 12 } else { 0 }) * 60 + @minute
}

// In "7 to 9 pm", the 7 is in the evening too.
fn ClockTime.minutes_before(self, end: ClockTime) -> Int {
  if @half is not none { return @minutes() }
  end.minutes() - (end.minutes() - @minutes()).floor_mod(12 * 60)
}
