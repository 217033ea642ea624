// Where a name meets a clause, a word may belong to either. The page asks, and doesn't guess.
import ./reader { Reader }
import ./timing
import ./vocabulary

// The reader has just taken a clause, and has no name yet. In "at 9pm - 20 mg statin" and
// "tomorrow, 2 pills", the clause's last word may be the name's first.
pub fn refuse_number_before_name(take ahead: Reader) {
  at = ahead.at - 1
  if not is_number_set_off(ahead, at) or not could_name_go_on(copy ahead) { return }
  number = ahead.typed(at)
  ahead.at += if ahead.peek() == "-" { 2 } else { 1 }
  rest = ahead.typed(at)[number.size..]
  message = "If “{number}” is part of the name, put it in quotation marks. If it’s a day or a time, put a comma after it."
  fail ahead.problem(at, message, fixes: ["“{number}”{rest}", "{number},{rest}"])
}

// A year isn't in doubt, and nor is a number that "and" or "to" joins on.
fn is_number_set_off(reader: Reader, at: Int) -> Bool {
  word = reader.words[at].text
  is_figures = word.bytes.all(byte => byte.is_digit() or byte == '.')
  is_number = is_figures or (vocabulary.count(word) else vocabulary.ordinal(word)) is not none
  first = if reader.words.get(at - 1)?.text == "the" { at - 1 } else { at }
  is_number
    and (word.parse_digits(10) else 0) < 1000
    and (reader.words[first].follows_comma or reader.is_loose_dash(first - 1))
}

// A name may go on with a word for how often, as "2 daily pills" does.
fn could_name_go_on(take ahead: Reader) -> Bool {
  if ahead.follows_comma() or ahead.is_loose_dash(ahead.at) { return false }
  ahead.accept("-")
  if ahead.is_done() or ahead.peek() is "and" | "but" { return false }
  timing.read_clause(edit ahead) is none | some(:how_often(_))
}
