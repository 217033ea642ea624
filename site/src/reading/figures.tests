// Which figures are a time of day. These lines are typed on Friday, January 8, 2027.
import ./samples { mended, reading, said }
import ./sentence { Reminder }

const on_march_3 = "Just once, on Wednesday, March 3, 2027"

test "a dose, a room, a price or an age stays in the name" {
  (line, expected) = each(
    ("20 mg statin every day", "20 mg statin: Every day."),
    ("0.25 mg digoxin every day", "0.25 mg digoxin: Every day."),
    ("15 minute walk every day", "15 minute walk: Every day."),
    ("doctor in suite 20 on March 3", "Doctor in suite 20: {on_march_3}."),
    ("pay milkman 15.50 on Fridays", "Pay milkman 15.50: Every Friday."),
    ("Emma is 18 on March 3", "Emma is 18: {on_march_3}."),
    ("visit Joan in ward 15 on Sundays", "Visit Joan in ward 15: Every Sunday."),
    ("kids club ages 5-15 on Fridays", "Kids club ages 5-15: Every Friday."),
    ("take 20 mg every day", "Take 20 mg: Every day."),
    ("15 mg statin every day at 9pm", "15 mg statin: Every day, at 9 pm."),
    ("doctor in suite 20 on March 3 at 10am", "Doctor in suite 20: {on_march_3}, at 10 am."),
  )
  expect said(line) == expected
}

test "unmarked figures that can't be part of the name are flagged" {
  (line, flagged) = each(
    ("physio 15 Mondays", "15 Mondays"),
    ("club on Mondays 14.30", "14.30"),
    ("club on Mondays 10", "10"),
  )
  expect said(line) == "?{flagged}"
}

test "marked figures are a time" {
  (line, expected) = each(
    ("club on Mondays at 14", "Club: Every Monday, at 2 pm."),
    ("club 14:30 on Mondays", "Club: Every Monday, at 2:30 pm."),
    ("club on Mondays at 14.30", "Club: Every Monday, at 2:30 pm."),
    ("club on Mondays from 14 to 16", "Club: Every Monday, from 2 pm to 4 pm."),
    ("club on Mondays 14:00-16:00", "Club: Every Monday, from 2 pm to 4 pm."),
    ("bridge Tuesdays 2 to 4pm", "Bridge: Every Tuesday, from 2:00 to 4 pm."),
    ("club on Mondays at 0", "Club: Every Monday, at 12 am."),
    ("club on Mondays 14 o'clock", "Club: Every Monday, at 2 pm."),
    ("club on Mondays at 3 o'clock", "Club: Every Monday, at 3:00."),
    ("club on Mondays 10 to noon", "Club: Every Monday, from 10:00 to 12 pm."),
  )
  expect said(line) == expected
}

test "a date may have its day first" {
  on_march_19 = "Just once, on Friday, March 19, 2027"
  away = "Away: Every day from June 14, 2027 to June 21, 2027."
  (line, expected) = each(
    ("dentist 19 March", "Dentist: {on_march_19}."),
    ("19 March dentist", "Dentist: {on_march_19}."),
    ("dentist 19 March at 14:30", "Dentist: {on_march_19}, at 2:30 pm."),
    ("Tom's birthday is 15 June", "Tom's birthday: Every year on June 15."),
    ("away 14 to 21 June", away),
    ("away 14-21 June", away),
    ("club 14 and 21 June", "Club: Only on June 14, 2027 and on June 21, 2027."),
  )
  expect said(line) == expected
}

// Every hour, and a little beyond, in each way that figures are written without a mark.
fn unmarked_figures() -> List<Text> {
  List
    .filled_by(26, hour => hour)
    .flat_map(hour => ["{hour}", "{hour.zero_pad(2)}.05", "{hour}.50"])
}

// Nothing in these marks a time, though "from" does begin a date.
const unmarked_lines: List<Text> = [
  "book club on Thursdays",
  "every other Tuesday , green bins",
  "lunch on the last Friday with Ann except on holidays",
  "eye drops daily from tomorrow",
]

test "wherever unmarked figures are put, they're read just as 10 is" {
  set_time_limit(120s)
  parts = each(unmarked_lines).words().list()
  for at in 0..=parts.size {
    for form in ["#", ", # ,", "- #", "5-#", "# to 24", "half past #"] {
      line = "{parts[..at].join(" ")} {form} {parts[at..].join(" ")}"
      for figures in unmarked_figures() {
        // Here they're a day of this month, and tomorrow is the 9th.
        if line.contains("tomorrow - #") and figures.to_int() is some(0..=8) {
          expect said(line.replace("#", figures)) == "?from tomorrow - {figures}"
          continue
        }

        if line.contains("tomorrow - #") and not figures.has('.') {
          as_day = said(line.replace("#", "January {figures}"))
          expect said(line.replace("#", figures)) == as_day.replace("?January ", "?")
          continue
        }

        usual = if figures.has('.') { "10.50" } else { "10" }
        match (reading(line.replace("#", figures)), reading(line.replace("#", usual))) {
          (:understood(found), :understood(wanted)) => {
            expect found.slots == [:untimed] and found.name.contains(figures)
            expect found.name == wanted.name.replace(usual, figures) and found.rule == wanted.rule
          }
          (found, wanted) => expect found is :flagged(_) and wanted is :flagged(_)
        }
      }
    }
  }
}

const unmarked_pieces: List<Text> = """
  club room mg 0 7 13 14 20 23 0.25 9.30 15.50 June March Mondays daily on in for and to until - ,
  except with
  """.words()
  .list()
  .map(word => "{word}")

test "no line without a mark is given a time" (picks: List<u8>) {
  set_time_limit(120s)
  parts = picks.first_items(8).map(pick => unmarked_pieces[pick % unmarked_pieces.size])
  for at in 0..=parts.size {
    line = "{parts[..at].join(" ")} club daily {parts[at..].join(" ")}"
    expect reading(line) is :flagged(_) | :understood(Reminder { slots: [:untimed], .. })
  }
}

test "any date reads the same with its day first as with its month first" {
  set_time_limit(120s)
  month = each("January", "Mar", "May", "December")
  for number in 1..=31 {
    for form in [
      "dentist #",
      "# dentist",
      "Tom's birthday is #",
      "dentist at 14 # 2028",
      "tea # 3pm",
    ] {
      wanted = said(form.replace("#", "{month} {number}"))
      expect not wanted.starts_with("?") and said(form.replace("#", "{number} {month}")) == wanted
    }

    for later in number + 1..=31 {
      for joiner in [" to ", "-", " and ", ", "] {
        wanted = said("away {month} {number}{joiner}{later}")
        expect not wanted.starts_with("?")
          and said("away {number}{joiner}{later} {month}") == wanted
      }
    }
  }
}

test "one mark serves both ends of a range" {
  (line, expected) = each(
    ("club 10-11:30 on Mondays", "Club: Every Monday, from 10:00 to 11:30."),
    ("club on Mondays 10 - 11:30", "Club: Every Monday, from 10:00 to 11:30."),
    ("club, 10 - 11:30 on Mondays", "Club: Every Monday, from 10:00 to 11:30."),
    ("club 2pm - 4 on Mondays", "Club: Every Monday, from 2 pm to 4:00."),
    ("club 2 - 4pm on Mondays", "Club: Every Monday, from 2:00 to 4 pm."),
    ("club 14 - 16:00 on Mondays", "Club: Every Monday, from 2 pm to 4 pm."),
    ("club 2-4pm March 3", "Club: {on_march_3}, from 2:00 to 4 pm."),
    ("club 14-16:00 March 3", "Club: {on_march_3}, from 2 pm to 4 pm."),
  )
  expect said(line) == expected
}

test "a dash that only sets a time off from a name or a date makes no range" {
  (line, expected) = each(
    ("doctor in suite 20 - 10:30 on March 3", "Doctor in suite 20: {on_march_3}, at 10:30."),
    ("8am - 2 pills every day", "?2 pills"),
    ("9pm - 20 mg statin every day", "?20 mg"),
    ("9am - 3 March dentist", "Dentist: {on_march_3}, at 9 am."),
    ("dentist March 3 - 4:30", "Dentist: {on_march_3}, at 4:30."),
  )
  expect said(line) == expected
}

test "a range with a mark at either end reads as it does after “from”" {
  set_time_limit(120s)
  form = each("club # on Mondays", "club on Mondays #", "# club daily", "club # March 3, 2028")
  marked: List<Text> = ["9:30", "14:00", "0:15", "9am", "2.30 pm", "noon"]
  for mark in marked {
    for other in marked + ["0", "4", "10.30", "16", "23.45"] {
      for joiner in ["-", "–", " to ", " until "] {
        for range in ["{mark}{joiner}{other}", "{other}{joiner}{mark}"] {
          // Straight before a month, a whole number is its day.
          if form.contains("# March") and range.ends_with(other) and other.to_int() is not none {
            continue
          }

          wanted = said(form.replace("#", "from {range}"))
          expect wanted.starts_with("Club: ") and wanted.contains(", from ")
          expect said(form.replace("#", range)) == wanted
        }
      }
    }
  }
}

// What the flag says to put before the figures, if anything.
fn advised(line: Str) -> Text {
  :flagged(problem) = reading(line) else return "not flagged"
  words: List<Text> = ["at", "from"]
  words.filter(word => problem.message.contains("put “{word}” before")).join(" and ")
}

test "a flag on figures that could be a time says how to mark them" {
  (line, word) = each(
    ("club on Mondays 14.30", "at"),
    ("club on Mondays 10", "at"),
    ("club on Mondays 3 o'clock", "at"),
    ("club on Mondays from 14", "at"),
    ("club on Monday evenings 7", "at"),
    ("club on Mondays at the hall, 14.30", "at"),
    ("club on Mondays 14 to 16", "from"),
    ("club on Mondays with Ann, 2-4", "from"),
    ("club on Mondays 24", ""),
    ("club on Mondays 10.75", ""),
    ("club on Mondays at 2pm 15", ""),
    ("club on Mondays with Ann, room 6", ""),
  )
  expect advised(line) == word
}

test "the flag's button marks any hour or range that follows the dates" {
  set_time_limit(120s)
  form = each(
    "club on Mondays #",
    "club on Mondays - #",
    "club on 19 March # with Ann",
    "club every other week (#) on Fridays",
    "club daily, #, except in May",
  )
  for hour in 0..=23 {
    for (figures, word) in [
      ("{hour}", "at"),
      ("{hour}.30", "at"),
      ("{hour} to 23", "from"),
      ("0.15-{hour}", "from"),
    ] {
      (line, marked) = (form.replace("#", figures), form.replace("#", "{word} {figures}"))
      :flagged(problem) = reading(line) else panic("these figures have no mark")
      expect advised(line) == word and problem.mended(line, problem.fixes[0]) == marked
      expect reading(marked) is :understood(Reminder { slots: [:timed(_)], .. })
    }
  }
}

test "a dose that begins with its point keeps it" {
  expect said(".25 mg digoxin every day") == ".25 mg digoxin: Every day."
  expect said("every day.5 mg") == "5 mg: Every day."
  expect said("every day ...5 mg") == "5 mg: Every day."
}

test "any amount is printed just as it was typed, wherever it is in the name" (
  whole: u16?,
  fraction: u8?,
) {
  set_time_limit(120s)
  amount = "{whole.map(it => "{it}") else ""}{fraction.map(it => ".{it}") else ""}"
  if amount == "" { return }
  for name in ["{amount} mg", "({amount} mg) drops", "Take {amount} mg", "Dose {amount}"] {
    for form in ["# daily", "daily #", "daily, #", "daily - #", "at 9pm, # daily"] {
      expect said(form.replace("#", name)).starts_with("{name}: Every day")
    }
  }
}

test "the start of a range of times isn't taken for another day" {
  (line, times) = each(
    ("dentist March 3, 2-4pm", "2:00 to 4 pm"),
    ("dentist March 3, 2 - 4pm", "2:00 to 4 pm"),
    ("dentist March 3, 10-11:30", "10:00 to 11:30"),
    ("dentist March 3 - 10-11am", "10:00 to 11 am"),
  )
  expect said(line) == "Dentist: {on_march_3}, from {times}."
}

test "a range after any date reads as it does after “from”, unless it could mean two things" {
  set_time_limit(120s)
  when = each(
    "March 3",
    "3 March",
    "tomorrow",
    "March 3 and 5",
    "June 3-7",
    "daily except March 3",
    "daily from March 3",
  )
  for mark in [" ", ", ", "; ", " - "] {
    for joiner in ["-", " to ", " - "] {
      for hour in 0..=23 {
        for end in ["4pm", "11:30", "noon"] {
          range = "{hour}{joiner}{end}"
          (line, marked) = ("club {when}{mark}{range}", "club from {range}, {when}")
          if reading(line) is :flagged(problem) {
            is_in_doubt = joiner == " - " or range is "20 to 4pm" | "20 to noon"
            expect (line, is_in_doubt, problem.fixes.first()) == (line, true, some("from {range}"))
          } else {
            expect (line, said(line)) == (line, said(marked))
          }
        }
      }
    }
  }
}

test "a list of days with a dash before its time is queried, and one touch settles it" {
  line = "club March 1, 8, 15 - 4pm"
  expect said(line) == "?15 - 4pm"
  expect said(mended(line, button: 1)) == said("club at 4pm on March 1, 8 and 15")
}

// In each, # is the hour with its zero. It has to read as the hour without it, and then the words.
const zeros: List<(Text, Text)> = [
  ("club daily at #", "club daily at # am"),
  ("club daily #:30", "club daily #:30 am"),
  ("at #.15, club daily", "at #.15 am, club daily"),
  ("club daily at # o'clock", "club daily at # am"),
  ("club every morning at #:30", "club daily #:30 am"),
  ("club daily from #:00 to 17:00", "club daily from # am to 5 pm"),
  ("club daily from #:00 to noon", "club daily from # am to noon"),
  ("club daily from #:30 to 1pm", "club daily from #:30 am to 1pm"),
  ("club daily #:00-#:45", "club daily from # am to #:45 am"),
  ("club daily from 10pm to #:00", "club daily from 10pm to # am"),
  ("club daily 23:00-#:00", "club daily from 11pm to # am"),
  // Her words say otherwise.
  ("club daily at #:30 pm", "club daily at #:30 pm"),
  ("club daily at #:30 in the evening", "club daily at #:30 pm"),
  ("club every afternoon at #:30", "club daily at #:30 pm"),
  ("club daily at #:30 at night", "club daily at #:30 at night"),
  ("club daily from #:00 to 10pm", "club daily from #:00 to 10pm"),
  ("club daily from noon to #:00", "club daily from noon to #:00"),
  ("evening pills daily at #:30", "evening pills daily at #:30"),
  // This zero isn't the hour's.
  ("club 03 March at @:30", "club 3 March at #:30"),
]

test "an hour with its zero is in the morning, unless her words say otherwise" {
  for (form, meant) in zeros {
    for hour in 1..=9 {
      (line, wanted) =
        (form.replace("#", "0{hour}").replace("@", "{hour}"), said(meant.replace("#", "{hour}")))
      expect not wanted.starts_with("?") and (line, said(line)) == (line, wanted)
    }
  }
}

test "a nightly dose is only put in the morning in the small hours" {
  expect said("pills nightly at 09:00") == "Pills: Every day, at 9:00."
  expect said("pills nightly at 02:00") == "Pills: Every day, at 2 am."
}

expect said("doctor in suite 20 - 09:30 on March 3")
  == "Doctor in suite 20: {on_march_3}, at 9:30 am."
