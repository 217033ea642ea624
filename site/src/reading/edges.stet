// Where a name meets a clause, a word may belong to either. The page asks, and doesn't guess.
import ./reader { Reader }
import ./timing
import ./vocabulary

// The reader has just taken a clause, and has no name yet. In "at 9pm - 20 mg statin" and
// "tomorrow, 2 pills", the clause's last word may be the name's first.
pub fn refuse_number_before_name(take ahead: Reader) {
  at = ahead.at - 1
  if not is_number_set_off(ahead, at) or not could_name_go_on(copy ahead) { return }
  number = ahead.typed(at)
  ahead.at += if ahead.peek() == "-" { 2 } else { 1 }
  rest = ahead.typed(at)[number.size..]
  message = "If “{number}” is part of the name, put it in quotation marks. If it’s a day or a time, put a comma after it."
  fail ahead.problem(at, message, fixes: ["“{number}”{rest}", "{number},{rest}"])
}

// A year isn't in doubt, and nor is a number that "and" or "to" joins on.
fn is_number_set_off(reader: Reader, at: Int) -> Bool {
  word = reader.words[at].text
  is_figures = word.bytes.all(byte => byte.is_digit() or byte == '.')
  is_number = is_figures or (vocabulary.count(word) else vocabulary.ordinal(word)) is not none
  first = if reader.words.get(at - 1)?.text == "the" { at - 1 } else { at }
  is_number
    and (word.parse_digits(10) else 0) < 1000
    and (reader.words[first].follows_comma or reader.is_loose_dash(first - 1))
}

// A name may go on with a word for how often, as "2 daily pills" does.
fn could_name_go_on(take ahead: Reader) -> Bool {
  if ahead.follows_comma() or ahead.is_loose_dash(ahead.at) { return false }
  ahead.accept("-")
  if ahead.is_done() or ahead.peek() is "and" | "but" { return false }
  timing.read_clause(edit ahead) is none | some(:how_often(_))
}

// The reader is at the end of a name. "Twenty-first" isn't the first, nor "3-monthly" monthly.
pub fn refuse_split_word(take ahead: Reader) {
  if ahead.is_done() or ahead.follows_comma() { return }
  (start, last) = (ahead.at - 1, ahead.peek(ahead: -1))
  has_hyphen =
    ahead.accept("-") and ahead.typed(start + 1) == "-" and not ahead.is_loose_dash(start + 1)
  is_day_in_words = last is "twenty" | "thirty" and vocabulary.ordinal(ahead.peek()) is not none
  ahead.at += 1
  if is_day_in_words {
    fail ahead.problem(start, "Write this day in figures, like “21st”.")
  }

  if not has_hyphen { return }
  message = "I can’t read “{ahead.typed(start)}”. Say how often, like “every 3 months”, or put a comma between the name and its dates."
  fail ahead.problem(start, message)
}
