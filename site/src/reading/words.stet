// Splits a line into words, each of which remembers where it was typed.

// `text` is in lower case, without dots or apostrophes. It's empty for words in quotation marks,
// which therefore never match anything. `from` and `to` count bytes of the line.
pub data Word { text: Text, from: Int, to: Int, follows_comma: Bool }

pub fn split(line: Str) -> List<Word> {
  var words = List<Word>(), at = 0, follows_comma = false
  while at < line.size {
    rest = line[at..]
    if size_of_any(rest, spaces) is some(size) {
      at += size
    } else if size_of_any(rest, pauses) is some(size) {
      at += size
      follows_comma = true
    } else {
      (text, size) = first_word(rest)
      words.push(Word { text, from: at, to: at + size, follows_comma })
      at += size
      follows_comma = false
    }
  }

  words
}

pub fn unquoted(take text: Text) -> Text {
  for mark in quotation_marks { text = text.replace(mark, "") }
  text
}

// A dot is only a space, since "Mar. 3" has no pause in it.
const spaces: List<Text> = [" ", ".", "\t", "\n", "\u{a0}", "\u{202f}"]
const pauses: List<Text> = [",", ";", ":", "!", "(", ")"]
const dashes: List<Text> = ["-", "–", "—"]
const ands: List<Text> = ["&", "/"]
const quotation_marks: List<Text> = ["\"", "“", "”"]
const word_ends: List<Text> = spaces + pauses + dashes + ands + quotation_marks
const digits = ascii_set("0123456789")

fn size_of_any(text: [u8], marks: [Text]) -> Int? {
  marks.first_where(mark => text.starts_with(mark))?.size
}

fn distance_to_any(text: [u8], marks: [Text]) -> Int? {
  for at in 0..text.size {
    if size_of_any(text[at..], marks) is not none { return at }
  }

  none
}

fn first_word(text: Str) -> (Text, Int) {
  if size_of_any(text, dashes) is some(size) { return ("-", size) }
  if size_of_any(text, ands) is some(size) { return ("and", size) }
  if size_of_any(text, quotation_marks) is some(opening) {
    inside = distance_to_any(text[opening..], quotation_marks) else return ("\"", opening)
    closing = size_of_any(text[opening + inside..], quotation_marks) else panic("it was just found")
    return ("", opening + inside + closing)
  }

  if text.first_bytes(3).lower_ascii() is "a.m" | "p.m" { return ("{text[..1].lower_ascii()}m", 3) }

  number = number_size(text)
  rest = text[number..]
  letters = rest[..distance_to_any(rest, word_ends) else rest.size].lower_ascii()
  if number > 0 and letters is "am" | "pm" | "a" | "p" { return (text[..number], number) }
  (text[..number] + letters.replace("'", "").replace("’", ""), number + letters.size)
}

// 10:30, 10.30, 3/4 and 2027-03-04 are each one number, but 3-7 is two.
fn number_size(text: [u8]) -> Int {
  var size = text.skip(0, digits)
  joiners = if size == 4 { "-/" } else { ":./" }
  while 0 < size < text.size - 1 and joiners.has(text[size]) and text[size + 1].is_digit() {
    size = text.skip(size + 1, digits)
  }

  size
}
