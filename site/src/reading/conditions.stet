// A few simple signs that a name holds a condition, which would be printed and never applied. They
// look only at words that no clause has taken: those from `start` up to the reader's place.
import ./reader { Reader }
import ./vocabulary
import ./words

const limiting_words: List<Text> = [
  "skip", "skipping", "through", "thru", "during", "since", "beginning", "ending",
]

const how_to_limit = "give the dates, as in “except November 25” or “until June 4”"

pub fn refuse_in_name(take reader: Reader, start: Int) {
  for at in start..reader.at {
    reader.at = at + 1
    word = plain_word(reader, at)
    if limiting_words.has(word) { refuse_words(reader, at, how_to_limit) }

    lead = if plain_word(reader, at - 1) == "the" { at - 2 } else { at - 1 }
    if vocabulary.seasons.has(word) and plain_word(reader, lead) is "this" | "next" | "all" {
      refuse_words(reader, lead, how_to_limit)
    }
  }
}

// In "on Thursdays at the hall, no meeting on Thanksgiving", the comma is the only sign.
pub fn refuse_comma(reader: Reader, start: Int) {
  for at in start + 1..reader.at {
    if not reader.line[reader.words[at - 1].to..reader.words[at].from].has(',') { continue }

    // The "with" or "at" stays outside the quotation marks, since it's what joins the rest on.
    first = reader.words[start]
    rest = words.unquoted(reader.line[first.to..reader.words[reader.at - 1].to])
    fail reader.problem(start, advice("what follows the comma", how_to_limit), fixes: [
      "{reader.line[first.from..first.to]} “{rest.trim()}”",
    ])
  }
}

fn refuse_words(reader: Reader, start: Int, remedy: Str) {
  quoted = "“{reader.typed(start)}”"
  fail reader.problem(start, advice(quoted, remedy), fixes: [quoted])
}

fn advice(fault: Str, remedy: Str) -> Text {
  "I can’t apply {fault}. If it’s about when, {remedy}. If it’s just part of the name, put it in quotation marks."
}

// These marks don't end a word, and mustn't hide one.
fn plain_word(reader: Reader, at: Int) -> Text {
  var word: Text = reader.words.get(at)?.text else ""
  for mark in ["[", "]", "?", "‘", "…"] { word = word.replace(mark, "") }
  word
}
