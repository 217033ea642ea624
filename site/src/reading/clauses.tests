// Puts clauses together whether or not they belong together. The page may flag any such line, but
// one that it accepts has to honor every word. These lines are typed on Friday, January 8, 2027.
import ../rules/days
import ../rules/helpers { day }
import ../rules/holidays { Holidays }
import ../rules/schedule { Schedule }
import ./reader { Context }
import ./restating
import ./sentence { Reading }

const today = day("2027-01-08")

fn reading(line: Str) -> Reading { sentence.read(line, Context { today, counted_from: today }) }

// The name and all that's said back, or else the words that were flagged.
fn said(line: Str) -> Text {
  match reading(line) {
    :understood(reminder) => "{reminder.name}: {restating.restate(reminder).join(" ")}"
    :flagged(problem) => "?{line[problem.from..problem.to]}"
  }
}

// In each, [this|that] is one word, and another that would mean something else in its place.
const clauses: List<Text> = """
  daily
  every [2|3] days
  every [other|third] week
  every [2|5] [weeks|months]
  every year
  [monthly|quarterly]
  every [Tuesday|Friday]
  on [Tuesdays|Fridays]
  [Mon|Sun] to [Wed|Thu]
  [weekdays|weekends]
  on the [2nd|3rd]
  the [first|last] [Tuesday|Friday]
  on the [last|9th] day of the month
  [March|May] [2|4]
  on [2|4] [March|May] [2027|2028]
  [March|April] [1|2] to [9|10]
  [today|tomorrow]
  this [Tuesday|Friday]
  starting [January|February] [4|5]
  from [January|February] [4|5] to [June|July] [9|10]
  until [June|July] [9|10]
  for [3|4] [weeks|months]
  in [March|April]
  from [January|February] to [May|June]
  except in [August|October]
  not [March|April] [23|24]
  except [Saturdays|Thursdays]
  skip the [third|fourth] [Tuesday|Friday]
  but not on holidays
  [a|two] day [later|earlier] [after|on] a holiday
  at [3|4]
  [10:30|10:45] [am|pm]
  from [2|3] to [4|5] [pm|am]
  in the [morning|evening]
  with [Ann|Tom]
  at the [hall|pool]
  [15|20]
  """.lines()
  .map(line => "{line}")

// The line with its first choices, except at `changed`, which counts the choices from 0.
fn worded(form: Str, changed: Int? = none) -> Text {
  var words = List<Text>(), choices = 0
  for word in form.words() {
    (first, some(second)) = word.replace("[", "").replace("]", "").cut('|') else {
      words.push(word)
      continue
    }

    words.push(if changed == choices { second } else { first })
    choices += 1
  }

  words.join(" ").replace(" ,", ",")
}

fn expect_every_word_to_count(form: Str) {
  line = worded(form)
  :understood(reminder) = reading(line) else return
  as_typed = said(line)
  for changed in 0..form.bytes.count(byte => byte == '|') {
    other = worded(form, changed: changed)
    expect (line, said(other)) != (line, as_typed)
  }

  // Once it's saved, it's read with its dates as they were settled, and has to mean the same.
  saved = Context { today, counted_from: today, settled: reminder.settled }
  expect sentence.read(line, saved) == reading(line)
}

test "if two clauses are accepted together, changing any word of them changes what's said back" {
  set_time_limit(120s)
  for first in clauses {
    for second in clauses {
      for form in ["club # @", "club # , @", "club # and @", "# club @", "# @ , club"] {
        expect_every_word_to_count(form.replace("#", first).replace("@", second))
      }
    }
  }
}

test "so it does in any longer line that's accepted" (picks: List<(u8, Bool)>) {
  set_time_limit(120s)
  rest = picks.first_items(4)
    .map(((pick, has_comma)) => "{if has_comma { ", " } else { "" }}{clauses[pick % clauses.size]}")
  for clause in clauses { expect_every_word_to_count("club {clause} {rest.join(" ")}") }
}
