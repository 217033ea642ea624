// A few simple signs that a name holds a condition, which would be printed and never applied. They
// look only at words that no clause has taken: those from `start` up to the reader's place.
import unicode
import ./reader { Reader }
import ./times
import ./vocabulary
import ./words

pub const limiting_words: List<Text> = [
  "skip", "skipping", "through", "thru", "during", "since", "beginning", "ending",
]

const how_to_limit = "give the dates, as in “except November 25” or “until June 4”"

const how_to_count =
  "write it like “on Mondays for 6 weeks”, “for 6 sessions” or “the first and third Monday”"

pub fn refuse_in_name(take reader: Reader, start: Int) {
  claim if succeeds {
    every at in start..old reader.at { not limiting_words.has(plain_word(old reader, at)) }
  }

  for at in start..reader.at {
    reader.at = at + 1
    if limiting_words.has(plain_word(reader, at)) { refuse_words(reader, at, how_to_limit) }
    refuse_season(reader, at)
    refuse_count_after_for(reader, at)
    if is_count_of_days(reader, at) { refuse_count_of_days(copy reader, at) }
  }
}

fn refuse_season(reader: Reader, at: Int) {
  lead = if plain_word(reader, at - 1) == "the" { at - 2 } else { at - 1 }
  is_season = vocabulary.seasons.has(plain_word(reader, at))
  if is_season and plain_word(reader, lead) is "this" | "next" | "all" {
    refuse_words(reader, lead, how_to_limit)
  }
}

fn refuse_count_after_for(reader: Reader, at: Int) {
  word = plain_word(reader, at)
  begins_with_a = word is "dozen" | "hundred" | "thousand" and plain_word(reader, at - 1) == "a"
  lead = if begins_with_a { at - 2 } else { at - 1 }
  if vocabulary.is_count(word) and plain_word(reader, lead) == "for" {
    refuse_words(reader, lead, how_to_count)
  }
}

// "6 Mondays", or "1/3 Mondays", whose two counts are one word. "Room 6, Mondays" isn't one.
fn is_count_of_days(reader: Reader, at: Int) -> Bool {
  not reader.follows_comma()
    and is_weekday(plain_word(reader, at + 1))
    and plain_word(reader, at).split_text("/").all(part => vocabulary.is_count(part))
}

fn refuse_count_of_days(take reader: Reader, at: Int) {
  // Only the count goes in quotation marks, or the line would lose its day.
  count = reader.typed(at)
  reader.at += 1
  fixes: List<Text> = ["“{count}” {reader.typed(at + 1)}"]
  fail reader.problem(at, advice("“{reader.typed(at)}”", how_to_count), fixes: fixes)
}

fn is_weekday(word: Str) -> Bool {
  (vocabulary.weekday(word) else vocabulary.plural_weekday(word)) is not none
    or word is "weekday" | "weekdays" | "weekend" | "weekends"
}

// In "on Thursdays at the hall, no meeting on Thanksgiving", the comma is the only sign.
pub fn refuse_comma(reader: Reader, start: Int) {
  for at in start + 1..reader.at {
    if not reader.has_real_comma_before(at) { continue }

    // The "with" or "at" stays outside the quotation marks, since it's what joins the rest on.
    first = reader.words[start]
    rest = words.unquoted(reader.line[first.to..reader.words[reader.at - 1].to])
    var message = advice("what follows the comma", how_to_limit)
    if times.advice_to_mark(Reader { ..reader, at }) is some(hint) {
      message.add(" {hint.message}")
    }

    fail reader.problem(start, message, fixes: [
      "{reader.line[first.from..first.to]} “{rest.trim()}”",
    ])
  }
}

fn refuse_words(reader: Reader, start: Int, remedy: Str) {
  quoted = "“{reader.typed(start)}”"
  fail reader.problem(start, advice(quoted, remedy), fixes: [quoted])
}

fn advice(fault: Str, remedy: Str) -> Text {
  "I can’t apply {fault}. If it’s about when, {remedy}. If it’s just part of the name, put it in quotation marks."
}

// A mark at either end of a word mustn't hide it. But "£6" isn't a count, so figures keep most
// marks.
pub fn plain_word(reader: Reader, at: Int) -> Text {
  var word: Text = reader.words.get(at)?.text else ""
  for mark in ["[", "]", "?", "‘", "…"] { word = word.replace(mark, "") }
  letters = word.chars.list()
  if not letters.any(unicode.is_letter) { return word }
  first = letters.find_where(is_letter_or_digit) else panic("it has a letter")
  last = letters.find_last_where(is_letter_or_digit) else panic("it has a letter")
  letters[first..=last].map(letter => "{letter}").join("")
}

fn is_letter_or_digit(letter: Char) -> Bool { unicode.is_letter(letter) or letter.is_digit() }
