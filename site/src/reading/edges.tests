// Where a name meets a date or a time. These lines are typed on Friday, January 8, 2027.
import ./samples { mended, reading, reminder_of, said, unread }

test "a dose after a time or a date isn't taken for more of it" {
  (line, flagged) = each(
    ("at 9pm - 20 mg statin every day", "20 mg"),
    ("every day at 8am - 2 pills", "2 pills"),
    ("8:30 - 2 pills every day", "2 pills"),
    ("tomorrow, 20 mg statin", "20 mg"),
    ("daily from tomorrow - 20 mg statin", "20 mg"),
    ("March 3, 20-minute walk", "20-minute"),
    ("March 3, 4th dose", "4th dose"),
  )
  expect said(line) == "?{flagged}"
}

// Each of these ends in a way that a number could carry on.
const whens: List<Text> = [
  "daily at 9", "daily at 9pm", "daily 8:30", "daily at noon", "daily from 9am", "tomorrow",
  "March 3", "3 March", "March 3 and 5", "the 3rd of March", "daily from March 3",
  "daily except March 3", "monthly on the 1st",
]

const ways_to_set_off: List<Text> = [", ", "; ", ": ", " - ", "- ", " -", " – ", "—"]

fn names_that_begin_with_a_number() -> List<Text> {
  List.filled_by(32, number => number).flat_map(n => ["{n} mg statin", "{n}-minute walk"])
    + ["2.50 for milk", "two pills", "4th dose", "first aid class", "the first aid class"]
}

// Quotation marks leave no doubt about where a name begins, so they give the right answer.
test "a name that follows its dates keeps its first number, or the line is flagged" {
  set_time_limit(120s)
  when = each(whens)
  for mark in ways_to_set_off {
    for name in names_that_begin_with_a_number() {
      line = "{when}{mark}{name}"
      if reading(line) is :understood(_) {
        expect (line, said(line)) == (line, said("{when}{mark}“{name}”"))
      }
    }
  }
}

test "one touch says whether the number is the name's" {
  statin = "at 9pm - 20 mg statin every day"
  expect said(mended(statin)) == "20 mg statin: Every day, at 9 pm."
  expect said(mended("at 2pm - 4 bridge on Mondays", button: 1))
    == "Bridge: Every Monday, from 2 pm to 4:00."
  expect said(mended("March 3, 10 dentist", button: 1)) == said("dentist March 3 and 10")
}

test "a number that can't be the name's isn't queried" {
  (line, same) = each(
    ("March 3 and 10 dentist", "dentist March 3 and 10"),
    ("March 3, 2028 dentist", "dentist March 3, 2028"),
    ("June 3-7 away", "away June 3-7"),
    ("June 3 - 7 - away", "away June 3-7"),
    ("at 2pm - 4 on Mondays, bridge", "bridge on Mondays from 2pm to 4"),
  )
  expect said(line) == said(same) and reading(line) is :understood(_)
}

test "a dash between a name's number and a time isn't read by guesswork" {
  (line, flagged) = each(
    ("doctor in suite 20 - 10am on March 3", "20 - 10am"),
    ("doctor in suite 20 - 14:30 on March 3", "20 - 14:30"),
    ("club 10 - 11:30 on Mondays", "10 - 11:30"),
  )
  expect said(line) == "?{flagged}"
}

test "a number and a dash after a name make a range just when it could be the start of one" {
  set_time_limit(120s)
  (end, minutes) = each(
    ("10am", 600),
    ("10:30", 630),
    ("noon", 720),
    ("14:30", 870),
    ("4pm", 960),
    ("23:15", 1395),
  )
  for number in 1..=23 {
    for dash in [" - ", "- ", " -", "—"] {
      line = "club {number}{dash}{end} daily"
      as_range = said("club from {number} to {end} daily")
      as_name = said("“club {number}” at {end} daily")
      if reading(line) is :flagged(_) {
        expect (said(mended(line)), said(mended(line, button: 1))) == (as_range, as_name)
      } else {
        could_start = number <= 12 or number * 60 < minutes
        expect (line, said(line)) == (line, if could_start { as_range } else { as_name })
      }
    }
  }
}

test "half of a date or of how often isn't applied while the rest is printed" {
  (line, flagged) = each(
    ("dentist on the twenty-first of March", "twenty-first"),
    ("dentist twenty second March", "twenty second"),
    ("rent twenty-fifth of every month", "twenty-fifth"),
    ("injection 3-monthly starting March 1", "3-monthly"),
    ("boiler half-yearly starting March 1", "half-yearly"),
    ("lie in non-weekdays", "non-weekdays"),
  )
  expect said(line) == "?{flagged}"
}

const sound_whens: List<Text> = [
  "weekly on Mondays", "monthly on the 9th", "yearly on May 9", "weekdays", "Mondays", "March 9",
  "tomorrow", "first of March", "third Monday", "last Friday",
]

test "a word with a hyphen is never split between the name and the dates" (letters: List<u8>) {
  set_time_limit(120s)
  drawn = letters.first_items(6).map(it => "{Char('a' + it % 26)}").join("")
  for when in sound_whens {
    for front in ["z{drawn}", "4", "four", "twenty", "half", "pre"] {
      expect said("club {front}-{when}").starts_with("?")
    }

    expect said("club z{drawn}z - {when}") == said("club z{drawn}z, {when}")
    expect said("check-up {when}").starts_with("Check-up: ")
  }
}

test "no day from the twenty-first on is put on another day" {
  units: List<Text> = ["first", "second", "third", "fourth", "fifth", "sixth", "ninth"]
  words = "{each("twenty", "Thirty")}{each("-", " ")}{each(units)}"
  for form in ["club # March", "club on the # of March", "club the # of each month", "# May club"] {
    expect said(form.replace("#", words)).starts_with("?")
  }

  expect said("Ann’s {words} on March 3") == said("“Ann’s {words}” on March 3")
}

test "an hour isn't shown without the minutes that she gave it" {
  (line, flagged) = each(
    ("pills quarter past 8pm daily", "past 8pm"),
    ("pills half-past 8pm daily", "past 8pm"),
    ("lunch half past noon daily", "past noon"),
    ("daily at ten past 8 pills", "at ten past"),
    ("at eight thirty take pills daily", "at eight thirty"),
    ("daily at 8 30 pills", "at 8 30"),
    ("pills at 20 to 8 daily", "at 20 to 8"),
  )
  expect said(line) == "?{flagged}"
}

test "at 12 in the evening, it isn't noon" {
  expect said("pills daily at 12 in the evening") == "Pills: Every day, at 12 am."
}

// Each is a way to say a time near 8 in the evening, and that time in figures.
const spoken_times: List<(Text, Text)> = [
  ("five past #", "8:05"), ("10 past #", "8:10"), ("quarter past #", "8:15"),
  ("a quarter past #", "8:15"), ("20 past #", "8:20"), ("twenty-five past #", "8:25"),
  ("ten minutes past #", "8:10"), ("half past #", "8:30"), ("half-past #", "8:30"),
  ("half #", "8:30"), ("ten to #", "7:50"), ("quarter to #", "7:45"), ("20 to #", "7:40"),
  ("twenty to #", "7:40"), ("eight oh five", "8:05"), ("eight ten", "8:10"),
  ("eight thirty", "8:30"), ("eight forty-five", "8:45"), ("8 05", "8:05"), ("8 45", "8:45"),
]

test "however she says the minutes, the time that's shown is hers, if there is one" {
  set_time_limit(120s)
  (spoken, figures) = each(spoken_times)
  for hour in ["8", "eight", "8pm", "8 o'clock"] {
    for form in ["pills # daily", "pills daily #", "# pills daily", "daily #, pills"] {
      for lead in ["", "at "] {
        line = form.replace("#", lead + spoken.replace("#", hour))
        :understood(reminder) = reading(line) else continue
        for label in reminder.slots.filter_map(slot => slot.label()) {
          expect (line, label.replace(" pm", "")) == (line, figures)
        }
      }
    }
  }
}

test "a time in the evening or at night is never from 5 am to 1 pm" {
  part = each("in the evening", "at night")
  for hour in 1..=12 {
    reminder = reminder_of(unread("pills daily at {hour}:30 {part}"))
    expect reminder.slots is [slot] and not (5 * 60 <= slot.minutes() < 13 * 60)
  }
}

expect said("club daily at 20 to 22") == "Club: Every day, from 8 pm to 10 pm."
expect said("take half at 8pm daily") == "Take half: Every day, at 8 pm."
expect said("daily at 8 2 pills") == "2 pills: Every day, at 8:00."
