import ../rules/helpers { march_1, without_years }
import ./samples { next_days, reading, reminder_of, unread }

// The name and the next dates, or else the words that were flagged.
fn outcome(line: Str, count: Size = 3) -> Text {
  match reading(line, on: march_1) {
    :flagged(problem) => "?{line[problem.from..problem.to]}"
    :understood(reminder) => {
      next = next_days(unread(line, on: march_1), count)
      "{reminder.name}: {without_years(next)}"
    }
  }
}

test "the two lines of the brief" {
  expect outcome("bins every other Tuesday, a day later after a holiday", count: 11)
    == "Bins: March 2, March 16, March 30, April 13, April 27, May 11, May 25, June 8, June 22, July 7, July 20"
  expect outcome("lunch with my niece on the last Friday except in August", count: 6)
    == "Lunch with my niece: March 26, April 30, May 28, June 25, July 30, September 24"
}

test "everyday phrases" {
  (line, expected) = each(
    ("Every Sunday evening, phone Tom", "Phone Tom: March 7, March 14, March 21"),
    ("swim Mon, Wed & Fri at 9", "Swim: March 1, March 3, March 5"),
    ("water the ferns every 3 days", "Water the ferns: March 1, March 4, March 7"),
    ("drops every other morning starting March 4", "Drops: March 4, March 6, March 8"),
    ("haircut every six weeks from March 4", "Haircut: March 4, April 15, May 27"),
    ("rent on the 1st of every month", "Rent: March 1, April 1, May 1"),
    ("meter - last day of the month", "Meter: March 31, April 30, May 31"),
    ("club on the first and third Monday", "Club: March 1, March 15, April 5"),
    ("water bill quarterly on the 15th", "Water bill: March 15, June 15, September 15"),
    ("mow on Saturdays from May to September", "Mow: May 1, May 8, May 15"),
    ("bins out on Monday nights", "Bins out: March 1, March 8, March 15"),
    ("walk on weekends, but only in June", "Walk: June 5, June 6, June 12"),
    ("dentist on March 9, 10:30", "Dentist: March 9"),
    ("pills every day for 2 days", "Pills: March 1, March 2"),
    ("away from March 6 to 8, but not Sunday", "Away: March 6, March 8"),
    ("check-up at 3, March 9", "Check-up: March 9"),
    ("Joan’s 80th birthday on May 4", "Joan’s 80th birthday: May 4, May 4, May 4"),
    ("birthday party on May 4", "Birthday party: May 4"),
    ("weekly shop on Thursdays with Ann", "Shop with Ann: March 4, March 11, March 18"),
    ("choir Fridays at the hall except March 12", "Choir at the hall: March 5, March 19, March 26"),
  )
  expect outcome(line) == expected
}

test "a name may have words that only look like dates" {
  name = each(
    "Lunch with June",
    "Coffee morning",
    "Check the first aid kit",
    "Day centre",
    "Spring cleaning",
    "Take 2 pills",
    "Éclairs",
    "Bring the bins in",
    "Feed next door’s cat",
  )
  expect outcome("{name} tomorrow") == "{name}: March 2"
}

expect outcome("{"bins ".repeat(100)}tomorrow") == "?"
expect outcome("“Sunday roast” every Sunday", count: 1) == "Sunday roast: March 7"

test "whatever isn't understood is pointed at" {
  (line, flagged) = each(
    ("bins every Tuesday unless it rains", "unless"),
    ("bins every Tuesday, a day later", "a"),
    ("bins every Tuesday except in Augst", "except"),
    ("bins evry other Tuesday", "other"),
    ("bins evry Tuesday", "Tuesday"),
    ("bins altrnate Tuesdays", "altrnate"),
    ("bins exept in August every Tuesday", "exept"),
    ("bins on Mondys and Thursdays", "Mondys"),
    ("bins most Tuesdays", "most"),
    ("bins bi-weekly on Tuesdays", "bi"),
    ("bins the day before the first Monday", "before"),
    ("bins on the sixth Monday", "sixth"),
    ("bins on the second to last Friday", "to"),
    ("bins every Tuesday or Wednesday", "or"),
    ("bins every Tuesday and on the last Friday", "and"),
    ("bins every Tuesday at 25:00", "at"),
    ("every Tuesday if it's dry, washing", "if"),
    ("mow in the summer every Saturday", "in the summer"),
    ("club on Mondays, and in August", "and"),
    ("club on Mondays, but at 3pm in August", "but"),
    ("club on Mondays with a break in August", "in August"),
    ("Mondays, club, closed from June 3 to 9", "from June 3 to 9"),
    ("every Tuesday, walk, weather permitting", "permitting"),
    ("pills daily except Sunday mornings", "mornings"),
    ("weekend away", "weekend"),
    ("Ann on Tuesday and Thursday", "on Tuesday and Thursday"),
    ("swim twice a week", "twice"),
    ("boiler every 2 years on May 4", "every 2 years"),
    ("away every May 4 to 9", "every May 4 to 9"),
    ("away May 4 2028 to May 3 2028", "May 4 2028 to May 3 2028"),
    ("sun cream every day", "every day"),
    ("dentist on 3/4", "3/4"),
    ("dentist", ""),
    ("every Tuesday", "every Tuesday"),
    ("", ""),
  )
  expect outcome(line) == "?{flagged}"
}

test "a strange word is never ignored, wherever it's put" {
  line = each(
    "bins every other Tuesday , a day later after a holiday",
    "on the last Friday of the month at 1 pm lunch except in July and August",
    "haircut every 6 weeks from March 4 until June 9 , 2028",
  )
    .words()
    .list()
  at = each(0..=line.size)
  if reading("{line[..at].join(" ")} zork {line[at..].join(" ")}", on: march_1)
      is :understood(reminder) {
    expect reminder.name.lower_ascii().contains("zork")
    original = reminder_of(unread(line.join(" "), on: march_1))
    expect reminder.rule == original.rule
  }
}

const pieces: List<Text> = """
  bins every other on the last first 31st 0 2 9999 Tuesday Sundays weekend May February 29 2199 day
  weeks year of month and , - from to until for except in a later after holiday at 3pm morning
  tomorrow next starting " with between
  """.words()
  .list()
  .map(word => "{word}")

test "any jumble of words is either flagged in a place that can be shown, or gives dates" (
  picks: List<u8>,
) {
  _ = outcome(picks.map(pick => pieces[pick % pieces.size]).join(" "), count: 1)
}

test "so is any text at all" (line: Text) { _ = outcome(line, count: 1) }
