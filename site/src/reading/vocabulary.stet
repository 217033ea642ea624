// What single words mean.
import ../rules/days { Month, Weekday }

const counts: List<Text> = [
  "one", "two", "three", "four", "five", "six", "seven", "eight", "nine", "ten", "eleven", "twelve",
]

const other_counts: List<Text> = """
  zero thirteen fourteen fifteen sixteen seventeen eighteen nineteen twenty thirty forty fifty sixty
  seventy eighty ninety dozen hundred thousand
  """.words()
  .list()
  .map(word => "{word}")

const ordinals: List<Text> = ["first", "second", "third", "fourth", "fifth"]

// The word before says whether these are about the dates: "in spring", but not "spring cleaning".
pub const seasons: List<Text> = [
  "spring", "summer", "autumn", "fall", "winter", "christmas", "easter", "term",
]

// A slip in one of these would change what a line means, so it's worth querying.
const often_misspelled: List<Text> = [
  "Monday", "Tuesday", "Wednesday", "Thursday", "Friday", "Saturday", "Sunday",
  "Mondays", "Tuesdays", "Wednesdays", "Thursdays", "Fridays", "Saturdays", "Sundays",
  "January", "February", "August", "September", "October", "November", "December",
  "except", "alternate", "weekly", "fortnightly", "monthly", "tomorrow",
]

pub fn weekday(word: Str) -> Weekday? {
  if word == "weds" { return :wednesday }
  Weekday.all.first_where(it => is_short_for(word, it.name))
}

pub fn plural_weekday(word: Str) -> Weekday? { Weekday.from_name(try word.strip_suffix("s")) }

pub fn month(word: Str) -> Month? { Month.all.first_where(it => is_short_for(word, it.name)) }

fn is_short_for(word: Str, name: Str) -> Bool {
  name.starts_with(word)
    and (word == name or word.size == 3 or word is "tues" | "thur" | "thurs" | "sept")
}

// "3" or "three"
pub fn count(word: Str) -> Int? {
  if counts.find(word) is some(index) { return index + 1 }
  if word.size > 4 { return none }
  word.parse_digits(10)
}

// This knows a count when it sees one, even one that `count` can't read.
pub fn is_count(word: Str) -> Bool {
  is_figures = word != "" and word.bytes.all(byte => byte.is_digit())
  is_figures or counts.has(word) or other_counts.has(word)
}

// "3rd" or "third"
pub fn ordinal(word: Str) -> Int? {
  if ordinals.find(word) is some(index) { return index + 1 }
  for ending in ["st", "nd", "rd", "th"] {
    if word.strip_suffix(ending) is some(number) { return count(number) }
  }

  none
}

pub fn correct_spelling(word: Str) -> Text? {
  if often_misspelled.any(known => known.equals_no_case_ascii(word)) { return none }
  often_misspelled.first_where(known => is_one_slip_from(word, known.lower_ascii()))
}

// A slip is a letter that's wrong, missing or extra, or two that have changed places.
fn is_one_slip_from(typed: [u8], meant: [u8]) -> Bool {
  var same = 0
  while same < min(typed.size, meant.size) and typed[same] == meant[same] { same += 1 }
  (a, b) = (typed[same..], meant[same..])
  if a.is_empty() or b.is_empty() { return a.size + b.size == 1 }
  is_swap = a.size > 1 and b.size > 1 and a[0] == b[1] and a[1] == b[0] and a[2..] == b[2..]
  is_swap or a[1..] == b[1..] or a[1..] == b or a == b[1..]
}
