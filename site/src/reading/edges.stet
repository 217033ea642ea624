// Where a name meets a clause, a word may belong to either. The page asks, and doesn't guess.
import ../rules/days { Day }
import ../rules/pattern { Pattern }
import ../rules/rule { Rule }
import ./counts
import ./limits
import ./reader { Reader }
import ./times
import ./timing
import ./vocabulary

const write_in_figures = "Write this time in figures, like “8:15”. If some of it is part of the name, set that off with a comma."

// The reader has just taken a clause, and has no name yet.
pub fn check_before_name(reader: Reader) {
  if not could_name_go_on(copy reader) { return }
  refuse_last_number(copy reader)
  refuse_minutes_after_hour(copy reader)
}

// The reader has just taken a name.
pub fn check_after_name(reader: Reader) {
  if reader.is_done() or reader.follows_comma() { return }
  refuse_split_word(copy reader)
  refuse_minutes_before_hour(copy reader)
  refuse_loose_count(copy reader)
}

// In "at 9pm - 20 mg statin" and "tomorrow, 2 pills", the clause's last word may be the name's
// first.
fn refuse_last_number(take ahead: Reader) {
  at = ahead.at - 1
  if not is_number_set_off(ahead, at) { return }
  number = ahead.typed(at)
  ahead.at += if ahead.peek() == "-" { 2 } else { 1 }
  rest = ahead.typed(at)[number.size..]
  message = "If “{number}” is part of the name, put it in quotation marks. If it’s a day or a time, put a comma after it."
  fail ahead.problem(at, message, fixes: ["“{number}”{rest}", "{number},{rest}"])
}

// A year isn't in doubt, and nor is a number that "and" or "to" joins on.
fn is_number_set_off(reader: Reader, at: Int) -> Bool {
  word = reader.words[at].text
  is_figures = word.bytes.all(byte => byte.is_digit() or byte == '.')
  is_number = is_figures or (vocabulary.count(word) else vocabulary.ordinal(word)) is not none
  first = if reader.words.get(at - 1)?.text == "the" { at - 1 } else { at }
  is_number
    and (word.parse_digits(10) else 0) < 1000
    and (reader.words[first].follows_comma or reader.is_loose_dash(first - 1))
}

// A name may go on with a word for how often, as "2 daily pills" does.
fn could_name_go_on(take ahead: Reader) -> Bool {
  if ahead.follows_comma() or ahead.is_loose_dash(ahead.at) { return false }
  ahead.accept("-")
  if ahead.is_done() or ahead.peek() is "and" | "but" { return false }
  timing.read_clause(edit ahead) is none | some(:how_often(_))
}

// "Twenty-first" isn't the first, nor "3-monthly" monthly.
fn refuse_split_word(take ahead: Reader) {
  (start, last) = (ahead.at - 1, ahead.peek(ahead: -1))
  has_hyphen =
    ahead.accept("-") and ahead.typed(start + 1) == "-" and not ahead.is_loose_dash(start + 1)
  is_day_in_words = last is "twenty" | "thirty" and vocabulary.ordinal(ahead.peek()) is not none
  ahead.at += 1
  if is_day_in_words {
    fail ahead.problem(start, "Write this day in figures, like “21st”.")
  }

  if not has_hyphen { return }
  message = "I can’t read “{ahead.typed(start)}”. Say how often, like “every 3 months”, or put a comma between the name and its dates."
  fail ahead.problem(start, message)
}

// "At eight thirty" isn't 8:00, and "at ten past 8" isn't 10:00.
fn refuse_minutes_after_hour(take ahead: Reader) {
  if ahead.peek(ahead: -2) != "at" or not vocabulary.is_count(ahead.peek(ahead: -1)) { return }
  next = ahead.peek()
  is_minutes = match next.parse_digits(10) {
    some(number) => next.size == 2 and number < 60
    none => vocabulary.is_count(next) and (vocabulary.count(next) else 10) >= 10
  }

  ahead.at += 1
  if is_minutes or next is "past" | "minutes" | "oh" {
    fail ahead.problem(ahead.at - 3, write_in_figures)
  }
}

// "Quarter past 8pm" isn't 8 pm. "Take half at 8pm" is.
fn refuse_minutes_before_hour(take ahead: Reader) {
  start = ahead.at - 1
  if ahead.peek(ahead: -1) is not "past" | "half" or ahead.peek() is "at" | "from" { return }
  if times.read_time(edit ahead) is not none { fail ahead.problem(start, write_in_figures) }
}

// Neither "no more than 3 times a day" nor "2 - 3 times a day" is three doses.
fn refuse_loose_count(take ahead: Reader) {
  (start, last) = (ahead.at - 1, ahead.peek(ahead: -1))
  is_range = ahead.accept("-") and vocabulary.is_count(last)
  if not is_range and last is not "least" | "than" | "max" | "maximum" | "twenty" { return }
  if counts.read_count(edit ahead) is none { return }
  fail ahead.problem(start, "Say just how many times a day, or put a comma before the count.")
}

// "Fill the pill box for a week every Sunday" says what it's for, and doesn't end after one Sunday.
pub fn refuse_single_turn(take ahead: Reader, in_name: [Int], rule: Rule) {
  last_day = rule.last else return
  for last_word in in_name {
    start = last_word + 1
    ahead.at = start
    if in_name.has(start) or ahead.follows_comma() { continue }
    if limits.read_limit(edit ahead) is not some(:end(:after(_))) { continue }
    if comes_twice(rule.pattern, limits.first_day(edit ahead, rule.first), last_day) { return }
    quoted = "“{ahead.typed(start)}”"
    message = "With {quoted}, this would come once at most. If that’s part of the name, put it in quotation marks."
    fail ahead.problem(start, message, fixes: [quoted])
  }
}

fn comes_twice(pattern: Pattern, first: Day, last: Day) -> Bool {
  var turns = 0
  for day in first..=last {
    if pattern.falls_on(day) { turns += 1 }
    if turns == 2 { return true }
  }

  false
}
