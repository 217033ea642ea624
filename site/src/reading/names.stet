// Reads what a reminder is for. A name can be any words at all, so it's the one place where
// something about the dates could be swallowed. Whatever looks as if it might be is queried, and
// quotation marks say that it really is part of the name.
import ./conditions
import ./edges
import ./limits
import ./reader { Problem, Reader }
import ./time_lists
import ./times
import ./timing
import ./vocabulary

const timing_words: List<Text> = """
  every each other alternate alternating except excluding apart unless until till starting
  if when whenever not never only or maybe sometimes usually once twice times later earlier
  days week weeks month months year years fortnight biweekly bimonthly holiday holidays
  tonight yesterday january february march july august september october november december
  monday tuesday wednesday thursday friday saturday sunday am pm oclock
  besides barring permitting depending
  """.words()
  .list()
  .map(word => "{word}")

const prepositions: List<Text> = [
  "in", "during", "from", "to", "after", "before", "over", "at", "but",
]

// A name that ends with one of these runs on into the dates, as in "the day before | Friday".
const unfinished: List<Text> = """
  and but at the of after before from to by for most some odd even few next last this about around
  bi semi
  """.words()
  .list()
  .map(word => "{word}")

// Words that say when something doesn't happen, or only may. This list is kept apart from those
// that the code looks in, so that taking a word out of one of them is noticed.
const never_in_a_name: List<Text> = [
  "except", "excluding", "unless", "if", "when", "not", "never", "only", "or", "maybe", "sometimes",
  "usually", "every", "other", "until", "starting", "holiday", "holidays", "skip", "skipping",
  "through", "thru", "during", "since", "beginning", "ending",
]

proof fn each_is_looked_for(word: Text) {
  claim if never_in_a_name.has(word) {
    timing_words.has(word) or conditions.limiting_words.has(word)
  }
}

// Reads words up to the next clause, and gives their places in the line.
pub fn read_name(edit reader: Reader) -> List<Int> {
  // Every word that it passes is in the name, and none is a condition.
  claim if succeeds {
    every at: Int { result.has(at) == (old reader.at <= at < reader.at) }
  }

  claim if succeeds {
    every at in result { not never_in_a_name.has(conditions.plain_word(reader, at)) }
  }

  start = reader.at
  loop {
    invariant every at in start..reader.at {
      not timing_words.has(conditions.plain_word(reader, at))
    }

    check_word(edit reader)
    if reader.is_done() or is_clause_next(copy reader) { break }
  }

  last = reader.peek(ahead: -1)
  is_counting = vocabulary.ordinal(last) is not none and reader.peek() is not "on" | "every" | ""
  if unfinished.has(last) or is_counting { fail query(reader, reader.at - 1) }
  edges.check_after_name(reader)
  refuse_limit_on_name(copy reader, start > 0)
  conditions.refuse_in_name(copy reader, start)
  prove every at in start..reader.at {
    not conditions.limiting_words.has(conditions.plain_word(reader, at))
  }

  prove every at in start..reader.at {
    not never_in_a_name.has(conditions.plain_word(reader, at))
  } by {
    each_is_looked_for(conditions.plain_word(reader, at))
  }

  places = List.filled_by(reader.at - start, step => start + step)
  prove every at in start..reader.at { places[at - start] == at and places.has(at) }
  places
}

// "With a break in August" mustn't be read as a name and then "only in August".
fn refuse_limit_on_name(take ahead: Reader, follows_dates: Bool) {
  start = ahead.at
  if ahead.follows_comma() or ahead.peek() == "only" { return }
  limit = limits.read_limit(edit ahead) else return
  if not follows_dates and limit is not :only_in(_) { return }
  fail ahead.problem(
    start,
    "If this is when it happens, put a comma before it. If it’s when it doesn’t, write “except”.",
  )
}

fn is_clause_next(take ahead: Reader) -> Bool {
  if not ahead.follows_comma() and times.is_number_before_time(copy ahead) { return false }
  ahead.accept("-")
  ahead.attempt((edit it) => time_lists.read_list(edit it, true)) is not none
    or timing.read_clause(edit ahead) is not none
}

fn check_word(edit reader: Reader) {
  claim if succeeds {
    reader.at == old reader.at + 1
      and not timing_words.has(conditions.plain_word(reader, old reader.at))
  }

  word = reader.peek()
  before = if reader.peek(ahead: -1) == "the" { 2 } else { 1 }
  follows_preposition = prepositions.has(reader.peek(ahead: -before))
  start = reader.at
  reader.at += 1

  if word == "\"" {
    fail reader.problem(start, "This quotation mark needs another to close it.")
  }

  if follows_preposition and (vocabulary.seasons.has(word) or vocabulary.month(word) is not none) {
    fail query(reader, start - before)
  }

  if word.has('/') and (reader.is_done() or reader.peek(ahead: -2) == "on") {
    fail reader.problem(
      start,
      "Write the month as a word, as in “June 4”, so that there’s no mix-up.",
    )
  }

  if timing_words.has(conditions.plain_word(reader, start))
      or vocabulary.correct_spelling(word) is not none {
    fail query(reader, start)
  }
}

fn query(reader: Reader, start: Int) -> Problem {
  typed = reader.typed(start)
  var fixes: List<Text> = ["“{typed}”"]
  if vocabulary.correct_spelling(reader.peek(ahead: -1)) is some(meant) { fixes.insert(0, meant) }
  message = "I can’t tell what “{typed}” means for the dates. If it’s just part of the name, put it in quotation marks."
  reader.problem(start, message, fixes: fixes)
}
