// Reads a time of day, such as "at 10:30 am", "from 2 to 4 pm" or "in the evening".
import ./reader { Problem, Reader }
import ./vocabulary
import ./words { Word }

pub type Time = during(Part) | at(ClockTime) | between(ClockTime, ClockTime)
pub type Half = am | pm
pub type Hour = Int where 1 <= it <= 12
pub type Minute = Int where 0 <= it <= 59
pub data ClockTime { hour: Hour, minute: Minute, half: Half? }

pub table Part | in_words: Str      | hour: Int {
  morning      | "in the morning"   | 8
  afternoon    | "in the afternoon" | 14
  evening      | "in the evening"   | 18
  night        | "at night"         | 21
}

pub fn Time.on_calendar(self) -> Text {
  match self {
    :during(part) => part.name
    :at(clock) => clock.label()
    :between(start, end) => "{start.label()} to {end.label()}"
  }
}

pub fn Time.in_words(self) -> Text {
  match self {
    :during(part) => part.in_words
    :at(_) => "at {@on_calendar()}"
    :between(_, _) => "from {@on_calendar()}"
  }
}

// Minutes from midnight, which are a guess if need be. They only put a day's entries in order.
pub fn Time.minutes(self) -> Int {
  claim 0 <= result < 24 * 60

  // Where she said am or pm, it's no guess.
  claim match self {
    :at(clock) | :between(clock, _) if clock.half is some(half) => result / 60 % 12
        == clock.hour % 12
      and result % 60 == clock.minute
      and (result < 12 * 60) == (half == :am)
    else => true
  }

  match self {
    :during(part) => part.hour * 60
    :at(clock) => clock.minutes()
    :between(start, end) => start.minutes_before(end)
  }
}

// Joins "in the evening" and "at 7". Returns none for two times that don't agree.
pub fn Time.narrowed_to(self, other: Time) -> Time? {
  // The hour and the minute are the ones that she gave, and so is any am or pm.
  claim if result is some(joined) {
    joined is :at(clock)
      and (self, other) is (:at(given), :during(_)) | (:during(_), :at(given))
      and clock == ClockTime { ..given, half: given.half else clock.half }
  }

  match (self, other) {
    (:during(part), :at(clock)) | (:at(clock), :during(part)) => {
      half = part.half_at(clock.hour)
      if (clock.half else half) == half { :at(ClockTime { ..clock, half }) } else { none }
    }
    else => none
  }
}

fn Part.half_at(self, hour: Hour) -> Half {
  is_early = match self {
    :morning => true
    :afternoon => false
    :evening => hour == 12
    :night => hour % 12 < 5
  }

  if is_early { :am } else { :pm }
}

// Whether someone might give that time for this part of the day. Noon is in none of them.
pub fn Part.holds(self, clock: ClockTime) -> Bool {
  minutes = clock.minutes()
  match self {
    :morning => minutes < 12 * 60
    :afternoon => 12 * 60 < minutes < 18 * 60
    :evening => minutes >= 16 * 60
    :night => not (5 * 60 <= minutes < 17 * 60)
  }
}

pub spec fn is_by_the_clock(time: Time?) -> Bool { time is some(:at(_) | :between(_, _)) }

// Whether a word can make the figures beside it a time of day.
pub spec fn is_mark(word: Word) -> Bool {
  word.text.has(':') or word.text is "at" | "from" | "am" | "pm" | "noon" | "midday" | "oclock"
}

// Figures with no mark could be anything: a dose, a room or a day of the month.
pub fn read_time(edit reader: Reader) -> Time? {
  // The mark is one of the time's own words, or the "pm" that's left over in "14 pm".
  claim if succeeds and result is not none {
    any at in old reader.at..=reader.at {
      reader.words.get(at) is some(word)
        and is_mark(word)
        and (word.text is not "at" | "from" or at == old reader.at)
        and (word.text != "from" or result is some(:between(_, _)))
        and (at < reader.at or word.text is "am" | "pm" | "at" | "from")
    }
  }

  (start, lead) = (reader.at, reader.peek())
  reader.accept("at|from")
  first = try read_clock(edit reader)
  middle = reader.at
  last = reader.attempt(read_end)

  is_announced = lead == "at" or (lead == "from" and last is not none)
  says_oclock = reader.words[start..reader.at].any(word => word.text == "oclock")
  is_24_hour = says_oclock and (last else first).half is not none
  if not (is_announced or has_mark(reader, start) or is_24_hour) { return none }
  end = last else return :at(first.by_its_zero(reader, start, middle))
  if lead != "from" { refuse_minutes_to(reader, start) }

  // The "pm" of "02:00 to 4 pm" serves both ends. That of "09:00 to 5 pm" can't.
  says_pm = reader.words[start..reader.at].any(word => word.text is "pm" | "noon" | "midday")
  if says_pm and (first.hour % 12, first.minute) < (end.hour % 12, end.minute) {
    return :between(first, end)
  }

  :between(first.by_its_zero(reader, start, middle), end.by_its_zero(reader, middle, reader.at))
}

// "06:30" is in the morning, but not if the line speaks of the evening, even in its name. Its words
// are `from..to`.
pub fn ClockTime.by_its_zero(self, reader: Reader, from: Int, to: Int) -> ClockTime {
  // It's the same hour and minute, and her own am or pm stands.
  claim result == self or (@half is none and result == ClockTime { ..self, half: :am })

  has_zero = @hour <= 9 and reader.words[from..to].any(word => word.text.starts_with("0"))
  if @half is not none or not has_zero { return self }
  parts = reader.words.filter_map(word => part_named(word.text.strip_suffix("ly") else word.text))
  if parts.any(part => part.half_at(@hour) == :pm) { self } else { ClockTime { ..self, half: :am } }
}

// "At ten to three" may be 2:50.
fn refuse_minutes_to(reader: Reader, start: Int) {
  at = if reader.words[start].text == "at" { start + 1 } else { start }
  (minutes, joiner, hour) =
    (reader.words[at].text, reader.words[at + 1].text, reader.words[at + 2].text)

  // "20 to 22" is on the 24-hour clock.
  is_plain_hour = vocabulary.count(hour) is some(1..=12) or hour is "noon" | "midday"
  is_minutes = minutes is "five" | "ten" or (minutes == "20" and is_plain_hour)
  if not is_minutes or joiner != "to" { return }
  message = "If this is just before the hour, write it in figures, like “at 2:50”. If it’s a start and an end, put “from” before it."
  fail reader.problem(start, message, fixes: ["from {reader.typed(at)}"])
}

// Says how to mark the figures that come next, if they could be a time.
pub fn advice_to_mark(take ahead: Reader) -> Problem? {
  ahead.accept("-")
  start = ahead.at
  ahead.accept("from")
  figures_start = ahead.at
  _ = try read_clock(edit ahead)
  mark = if ahead.attempt(read_end) is none { "at" } else { "from" }
  figures = ahead.typed(figures_start)
  message = "If “{figures}” is a time of day, put “{mark}” before it."
  ahead.problem(start, message, fixes: ["{mark} {figures}"])
}

// This looks at the words from `start` up to here, and at the "pm" that's left over in "14 pm".
fn has_mark(reader: Reader, start: Int) -> Bool {
  reader.peek() is "am" | "pm"
    or reader.words[start..reader.at].any(
      word => word.text.has(':') or word.text is "am" | "pm" | "noon" | "midday"
    )
}

// There's no such end in "from 3 to 7 June", though there is in "3 to 7 pm June 4".
fn read_end(edit reader: Reader) -> ClockTime? {
  claim reader.at >= old reader.at

  if not reader.accept_range_word() { return none }
  end = try read_clock(edit reader)
  is_month_next = not reader.follows_comma() and vocabulary.month(reader.peek()) is not none
  if is_month_next and vocabulary.is_count(reader.peek(ahead: -1)) { none } else { end }
}

// After a date, the 2 of "March 3, 2-4pm" isn't another day. The 15 of "March 1, 8, 15 - 4pm" may
// be.
pub fn is_range_set_off(take ahead: Reader, could_be_day: Bool = true) -> Bool {
  start = ahead.at
  is_set_off = ahead.follows_comma() or ahead.is_loose_dash(start - 1)
  if not is_set_off or not vocabulary.is_count(ahead.peek()) { return false }
  if read_time(edit ahead) is not some(:between(_, _)) { return false }
  if could_be_day and ahead.is_loose_dash(start + 1) { fail range_in_doubt(ahead, start) }
  true
}

// The reader has just passed a number, a spaced dash and a time.
fn range_in_doubt(reader: Reader, start: Int) -> Problem {
  number = reader.line[reader.words[start].from..reader.words[start].to]
  message =
    "If “{number}” is when it starts, put “from” before it. If not, put “at” in place of the dash."
  fixes: List<Text> = ["from {reader.typed(start)}", "{number} at {reader.typed(start + 2)}"]
  reader.problem(start, message, fixes: fixes)
}

// After a name, "club 2 - 4pm" is a range, and "suite 20 - 10:30" is a room and a time. Two signs
// tell them apart, and if they disagree, she's asked.
pub fn is_number_before_time(take ahead: Reader) -> Bool {
  (start, dash) = (ahead.at, ahead.at + 1)
  first = read_clock(edit ahead) else return false
  if has_mark(ahead, start) or ahead.at != dash or not ahead.is_loose_dash(dash) { return false }
  last = read_end(edit ahead) else return false
  if not has_mark(ahead, dash) { return false }

  could_be_start = first.half is none or first.minutes() < last.minutes()
  end_says_which_half = last.half is not none
  if could_be_start != end_says_which_half { fail range_in_doubt(ahead, start) }
  not could_be_start
}

pub fn read_part(edit reader: Reader) -> Part? {
  reader.accept("in the|at")
  word = reader.peek()
  reader.at += 1
  part_named(word)
}

pub fn part_named(word: Str) -> Part? { Part.from_name(word.strip_suffix("s") else word) }

pub fn read_clock(edit reader: Reader) -> ClockTime? {
  claim reader.at >= old reader.at

  if reader.accept("12 noon|noon|midday") { return ClockTime { hour: 12, minute: 0, half: :pm } }
  is_half_past = reader.accept("half past")
  word = reader.peek().replace(".", ":")
  (hour_text, minute_text) = word.cut(':')
  hour = try vocabulary.count(hour_text)
  var minute = if is_half_past { 30 } else { 0 }
  if minute_text is some(figures) {
    if is_half_past or figures.size != 2 { return none }
    minute = try figures.parse_digits(10)
  }

  if hour > 23 or minute > 59 or reader.peek(ahead: 1) == "times" { return none }
  reader.at += 1
  reader.accept("oclock")
  if hour == 0 { return ClockTime { hour: 12, minute, half: :am } }
  if hour > 12 { return ClockTime { hour: hour - 12, minute, half: :pm } }
  half = Half.from_name(reader.peek())
  if half is not none { reader.at += 1 }
  ClockTime { hour, minute, half }
}

// If she didn't say am or pm, neither does the calendar.
fn ClockTime.label(self) -> Text {
  figures = "{@hour}:{@minute.zero_pad(2)}"
  half = @half else return figures
  if @minute == 0 { "{@hour} {half.name}" } else { "{figures} {half.name}" }
}

fn ClockTime.minutes(self) -> Int {
  likely: Half = if 7 <= @hour <= 11 { :am } else { :pm }
  (@hour % 12 + if (@half else likely) == :pm { 12 } else { 0 }) * 60 + @minute
}

// In "7 to 9 pm", the 7 is in the evening too. In "10 to 1 am", the 10 is before midnight.
fn ClockTime.minutes_before(self, end: ClockTime) -> Int {
  if @half is not none { return @minutes() }
  length = (end.minutes() - @minutes()).floor_mod(12 * 60)
  (end.minutes() - length).floor_mod(24 * 60)
}
