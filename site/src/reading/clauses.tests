// Puts clauses together whether or not they belong together. The page may flag any such line, but
// one that it accepts has to honor every word. These lines are typed on Friday, January 8, 2027.
import ../rules/days
import ../rules/helpers { january_8 }
import ../rules/holidays { Holidays }
import ../rules/schedule { Schedule }
import ./reader { Context }
import ./samples { mended, reading, said }
import ./sentence

// In each, [this|that] is one word, and another that would mean something else in its place.
const clauses: List<Text> = """
  daily
  every [2|3] days
  every [other|third] week
  every [2|5] [weeks|months]
  every year
  [monthly|quarterly]
  every [Tuesday|Friday]
  on [Tuesdays|Fridays]
  [Mon|Sun] to [Wed|Thu]
  [weekdays|weekends]
  on the [2nd|3rd]
  the [first|last] [Tuesday|Friday]
  on the [last|9th] day of the month
  [March|May] [2|4]
  on [2|4] [March|May] [2027|2028]
  [March|April] [1|2] to [9|10]
  [today|tomorrow]
  this [Tuesday|Friday]
  starting [January|February] [4|5]
  from [January|February] [4|5] to [June|July] [9|10]
  until [June|July] [9|10]
  for [3|4] [weeks|months]
  for [3|4] sessions
  for [3|4] [Tuesdays|Fridays]
  in [March|April]
  from [January|February] to [May|June]
  except in [August|October]
  not [March|April] [23|24]
  except [Saturdays|Thursdays]
  skip the [third|fourth] [Tuesday|Friday]
  but not on holidays
  [a|two] day [later|earlier] [after|on] a holiday
  at [3|4]
  [10:30|10:45] [am|pm]
  from [2|3] to [4|5] [pm|am]
  in the [morning|evening]
  at [8am|9am] and [7pm|8pm]
  [morning|afternoon] and [evening|night]
  [2|3] times a day
  with [Ann|Tom]
  at the [hall|pool]
  [15|20]
  """.lines()
  .map(line => "{line}")

// The line with its first choices, except at `changed`, which counts the choices from 0.
fn worded(form: Str, changed: Int? = none) -> Text {
  var words = List<Text>(), choices = 0
  for word in form.words() {
    (first, some(second)) = word.replace("[", "").replace("]", "").cut('|') else {
      words.push(word)
      continue
    }

    words.push(if changed == choices { second } else { first })
    choices += 1
  }

  words.join(" ").replace(" ,", ",")
}

fn expect_every_word_to_count(form: Str) {
  line = worded(form)
  :understood(reminder) = reading(line) else return
  as_typed = said(line)
  for changed in 0..form.bytes.count(byte => byte == '|') {
    other = worded(form, changed: changed)
    expect (line, said(other)) != (line, as_typed)
  }

  // Once it's saved, it's read with what it remembers, and has to mean the same.
  saved = Context { ..Context(january_8), memory: reminder.memory }
  expect sentence.read(line, saved, Holidays {}) == reading(line)
}

test "if two clauses are accepted together, changing any word of them changes what's said back" {
  set_time_limit(120s)
  for first in clauses {
    for second in clauses {
      for form in ["club # @", "club # , @", "club # and @", "# club @", "# @ , club"] {
        expect_every_word_to_count(form.replace("#", first).replace("@", second))
      }
    }
  }
}

test "so it does in any longer line that's accepted" (picks: List<(u8, Bool)>) {
  set_time_limit(120s)
  rest = picks.first_items(4)
    .map(((pick, has_comma)) => "{if has_comma { ", " } else { "" }}{clauses[pick % clauses.size]}")
  for clause in clauses { expect_every_word_to_count("club {clause} {rest.join(" ")}") }
}

test "a stay isn't cut down to its first day, or to nothing" {
  for date in ["on June 3", "tomorrow", "3 June 2028", "this Monday", "June 3 and 10", "June 3-5"] {
    for end in ["for 3 days", "for a week", "for the next 2 years", "ending July 9, 2028"] {
      for form in ["trip # @", "trip @, #", "# trip with Ann, @"] {
        line = form.replace("#", date).replace("@", end)
        expect (line, said(line)[..1]) == (line, "?")
      }
    }
  }

  expect said("trip on June 3 with Ann until June 9").starts_with("?")
  expect said(mended("trip on June 3 for 2 weeks"))
    == "Trip: Every day from June 3, 2027 to June 16, 2027."
  expect said("our anniversary is June 12, for 2 years")
    == "Our anniversary: Every year on June 12. Not before January 8, 2027. Not after January 7, 2029."
}

test "“for” only ends a line if it says for how long" {
  for part in ["morning", "afternoon", "evening", "night"] {
    expect said("set alarm for {part} every day") == "Set alarm for {part}: Every day."
  }

  expect said("lay out clothes for the next day every evening")
    == "Lay out clothes for the next day: Every day, in the evening."
  expect said("meal plan for week on Sundays") == "?week"
  expect said("pills daily for a week")
    == "Pills: Every day from January 8, 2027 to January 14, 2027."
  expect said("pills daily for the next week") == said("pills daily for one week")
}

test "“every Tuesday” never puts anything on another day of the week" {
  for ahead in 1..=14 {
    (weekday, date) = (days.weekday_of(january_8 + ahead).label, days.short(january_8 + ahead))
    for line in ["club every {weekday}, {date}", "club each {weekday} {date}"] {
      expect said(line).starts_with("?")
      expect said(mended(line)).starts_with("Club: Every {weekday}. Not before {date}, 2027.")
    }
  }
}

test "a run of days that ends with bare figures never goes round the year" {
  expect said("Ann visiting tomorrow until 5") == "?tomorrow until 5"
  for start in ["tomorrow", "January 9", "January 9, 2027", "2027-01-09", "from tomorrow"] {
    for number in 1..=31 {
      line = "Ann {start} until {number}"
      if number < 9 {
        expect said(line).starts_with("?")
      } else {
        expect said(line) == said("Ann January 9 to January {number}")
      }
    }
  }
}

test "“except from” isn't applied to one day or month alone" {
  for start in ["March 3", "tomorrow", "May", "Monday", "March 3 and 10"] {
    expect said("pills daily {each("except", "but not")} from {start}").starts_with("?")
  }

  expect said("pills daily except from May to June") == "Pills: Every day. Not in May or June."
  expect said("pills daily apart from May") == "Pills: Every day. Not in May."
}

test "“ten to three” isn't taken for five hours" {
  for typed in ["at ten to three", "at five to 3", "ten to 3pm", "at Ten to noon"] {
    line = "dentist tomorrow {typed}"
    expect said(line) == "?{typed}" and said(mended(line)).contains(", from ")
  }

  expect said("club daily from ten to three") == "Club: Every day, from 10:00 to 3:00."
  expect said("club daily at 10 to 3") == "Club: Every day, from 10:00 to 3:00."
}

test "a room or an hour beside a date isn't taken for a day that's out of order" {
  (line, flagged) = each(
    ("doctor in suite 20, 3 March", "20, 3 March"),
    ("dentist tomorrow, 3", "tomorrow, 3"),
    ("dentist tomorrow and the 3rd", "tomorrow and the 3rd"),
    ("Tom staying March 3, 2 nights", "March 3, 2"),
  )
  expect said(line) == "?{flagged}"
}

test "a day only borrows its month from a neighbor that it's in order with" {
  set_time_limit(120s)
  joiner = each(", ", " and ")
  for first in 9..=31 {
    for second in 1..=31 {
      in_full = said("club January {first} and January {second}")
      expect not in_full.starts_with("?")
      for form in ["January #&@", "#&@ January", "2027-01-#&@"] {
        line = form.replace("#", first.zero_pad(2)).replace("&", joiner).replace("@", "{second}")
        if first < second {
          expect (line, said("club {line}")) == (line, in_full)
        } else {
          expect (line, said("club {line}")[..1]) == (line, "?")
        }
      }
    }
  }
}

test "what a chore is for doesn't end it after one turn" {
  expect said("plan meals for the next week on Sundays") == "?for the next week"
  expect said("fill the pill box for a week every Sunday") == "?for a week"
}

// The number of days in which each is sure to have had a second turn.
const rhythms: List<(Text, Int)> = [
  ("daily", 2), ("every 3 days", 6), ("on Mondays", 14), ("every other Friday", 28),
  ("on Mondays and Fridays", 7), ("monthly on the 9th", 62), ("quarterly on the 9th", 184),
  ("every March 3", 732),
]

test "a length straight after a name only ends a line that has time to repeat" {
  set_time_limit(120s)
  (rhythm, two_turns) = each(rhythms)
  for (unit, unit_days) in [("days", 1), ("weeks", 7), ("months", 28), ("years", 365)] {
    for count in 1..=4 {
      line = "shop for {count} {unit} {rhythm}"
      if reading(line) is :understood(reminder) {
        turns = Schedule { rule: reminder.rule, holidays: Holidays {} }.upcoming(january_8, 2)
        expect (line, turns.size) == (line, 2)
      } else {
        expect (line, count * unit_days < two_turns) == (line, true)
        expect said(mended(line)) == said("“shop for {count} {unit}” {rhythm}")
      }
    }
  }
}

test "an end with its day first doesn't turn days of the month into a run" {
  expect said("pay the cleaner on the 1st and 15th until 20 June")
    == "Pay the cleaner: On the 1st and the 15th of every month. Not after June 20, 2027."
  expect said("rent monthly on the 1st, until 10 June")
    == "Rent: On the 1st of every month. Not after June 10, 2027."
}

test "after days of the month, an end reads the same with its day first as with its month first" {
  set_time_limit(120s)
  for clause in [
    "on the 2nd",
    "on the 1st and 15th",
    "the 1st & 15th",
    "every 5th",
    "on the first",
  ] {
    for form in [
      "club # until @",
      "club #, till @",
      "club monthly # until @",
      "club daily except #, until @",
    ] {
      line = form.replace("#", clause)
      wanted = said(line.replace("@", "June 20"))
      for end in ["20 June", "the 20th of June"] {
        found = said(line.replace("@", end))
        if wanted.starts_with("?") {
          expect (line, found[..1]) == (line, "?")
        } else {
          expect (line, found) == (line, wanted)
        }
      }
    }
  }
}

expect said("away the 14th until 21 June") == said("away June 14 to 21")

test "a day between “June 3” and “12 July” isn't given to either" {
  expect said("away June 3-7 and 12 July") == "?7"
  expect said("away June 3, 5 and 12 July") == "?5"
  expect said("walk every day except June 3-7 and 12 July") == "?7"
  expect said("away June 3-7 and July 12")
    == "Away: Only from June 3, 2027 to June 7, 2027 and on July 12, 2027."
  expect said("away June 3 and 12 July") == "Away: Only on June 3, 2027 and on July 12, 2027."
}

fn is_asked_for_month(line: Str) -> Bool {
  reading(line) is :flagged(problem) and problem.message.contains("Give each day its month.")
}

test "a day with a month on each side of it is flagged, and one touch gives it either" {
  set_time_limit(120s)
  form = each("away #", "# away", "walk daily except #", "walk daily, but not on #, at 9am")
  for first in ["June 3", "Thursday, Jun the 3rd", "2027-06-03", "1 May and June 3"] {
    for (before, after) in [
      ("–", " and "),
      (", ", " & "),
      (" to ", ", "),
      (" and ", " - "),
      (", ", " and on "),
    ] {
      for day in ["7", "the 7th"] {
        for last in ["12 July", "the 12th of July", "Monday 12 July"] {
          list = form.replace("#", "{first}{before}@{after}{last}")
          line = list.replace("@", day)
          expect (line, is_asked_for_month(line)) == (line, true)
          for button, month in ["June", "July"] {
            wanted = said(list.replace("@", "{month} 7"))
            expect not wanted.starts_with("?")
            expect (line, said(mended(line, button: button))) == (line, wanted)
          }
        }
      }
    }
  }
}

test "so is one among several, after a year, or in a limit" {
  expect is_asked_for_month(
    each(
      "away June 3, 5, 7-9 and 12 July",
      "away May 30 to June 3, 5 and 12 July",
      "away June 3 2027, 5 and 12 July 2027",
      "away June 3, 5 and 12 June",
      "away from June 3 to 7 and 12 July",
      "walk daily except June 3-7 or 12 July",
      "walk daily except June 3 or 5 and 12 July",
      "walk daily except from June 3 to 7 and from 12 to 14 July",
    )
  )
}

test "a day that has only one month to take still takes it" {
  (line, meant) = each(
    ("away 3 June, 5 and 12 July", "away June 3, July 5 and July 12"),
    ("away 3-7 June and 12 July", "away June 3 to June 7 and July 12"),
    ("away June 3, 5 and July 12", "away June 3, June 5 and July 12"),
    ("away June 3 and 5 July and 12 July", "away June 3, July 5 and July 12"),
    ("walk daily except June 3-7, until 12 July", "walk daily until July 12 except June 3-7"),
    ("walk daily except June 3-7, from 12 May", "walk daily from May 12 except June 3-7"),
    (
      "rent from March 1, on the 1st and 15th until 20 June",
      "rent on the 1st and 15th from March 1 to June 20",
    ),
  )
  expect not said(meant).starts_with("?") and said(line) == said(meant)
}
