// These lines are typed on Friday, January 8, 2027. January 18 and February 15 are holidays.
import ../rules/days
import ../rules/helpers { january_8, without_years }
import ./samples { mended, next_days, reading, said, unread }

// A course is listed from here, so that a date before its start would show.
const a_year_ago = january_8 - 365

fn advice(line: Str) -> Text {
  if reading(line) is :flagged(problem) { problem.message } else { "not flagged" }
}

test "a course has its dates, and says back how many and which is last" {
  line = each(
    "physio on Mondays for 6 sessions",
    "physio for six Mondays",
    "physio for 6 visits on Mondays",
  )
  expect without_years(next_days(unread(line), 200, from: a_year_ago))
    == "January 11, January 18, January 25, February 1, February 8, February 15"
  expect said(line)
    == "Physio: Every Monday. Not before January 8, 2027. It has 6 dates in all, ending on Monday, February 15, 2027."
}

test "the last date that's said back is the latest, wherever a holiday has put it" {
  expect said("physio on Mondays for 2 sessions, a day later if it's a holiday")
    == "Physio: Every Monday. Not before January 8, 2027. It comes a day later if that day is a holiday. It has 2 dates in all, ending on Tuesday, January 19, 2027."

  overtaken = "nurse daily from January 17 for 3 visits, 3 days later on holidays"
  expect without_years(next_days(unread(overtaken), 200, from: a_year_ago))
    == "January 17, January 19, January 21"
  expect said(overtaken).ends_with("3 dates in all, ending on Thursday, January 21, 2027.")
}

test "every number from 2 to 99 gives that many dates" {
  in_words = "two three four five six seven eight nine ten eleven twelve".words().list()
  for count in 2..=99 {
    line = "walk daily for {count} sessions"
    expect next_days(unread(line), 200, from: a_year_ago).size == count
    expect said(line)
      .ends_with("{count} dates in all, ending on {days.in_full(january_8 + count - 1)}.")
    if in_words.get(count - 2) is some(word) {
      expect said("walk daily for {word} visits") == said(line)
    }
  }
}

test "a course can be written just where a length can, and is never left in the name" {
  parts = each(
    "book club on Thursdays",
    "every other Tuesday , green bins",
    "lunch on the last Friday with Ann at the hall except in August",
    "eye drops at 9 am daily from March 4 at home",
  )
    .words()
    .list()
  for at in 0..=parts.size {
    for form in ["#", ", #,", "(#)", "- # -"] {
      line = "{parts[..at].join(" ")} {form} {parts[at..].join(" ")}"
      course = reading(line.replace("#", "for 6 sessions"))
      match reading(line.replace("#", "for 60 weeks")) {
        :flagged(_) => expect course is :flagged(_)
        :understood(length) => {
          expect course is :understood(found) and found.course?.size == 6
          expect course is :understood(found)
            and (found.name, found.slots) == (length.name, length.slots)
            and Rule { ..found.rule, last: length.rule.last } == length.rule
        }
      }
    }
  }
}

test "“for 6 Mondays” means “on Mondays for 6 sessions”, with any day of the week" {
  weekday = each(days.Weekday.all).label
  for form in [
    "physio #",
    "#, physio",
    "physio # at 10am with Ann, except on holidays",
    "physio every other week # starting March 1",
  ] {
    meant = said(form.replace("#", "on {weekday}s for 6 sessions"))
    expect meant.starts_with("Physio") and said(form.replace("#", "for 6 {weekday}s")) == meant
  }
}

test "it has to be the line's only days" {
  (line, flagged) = each(
    ("physio on Fridays for 6 Mondays", "for 6 Mondays"),
    ("physio for 6 Mondays on March 3", "on March 3"),
    ("physio for 6 Mondays and Thursdays", "and"),
    ("physio for 6 Mondays, Thursdays", "Thursdays"),
    ("physio for 6 Mondays monthly", "monthly"),
  )
  expect said(line) == "?{flagged}"
}

test "a number out of range is flagged" {
  typed = each(
    "for 0 sessions",
    "for 1 session",
    "for one visit",
    "for 1 sessions",
    "for 100 sessions",
    "for 99999999999999999999 visits",
    "for thirteen sessions",
    "for twenty-one sessions",
    "for two hundred visits",
    "for 6-8 sessions",
    "for 1 Monday",
    "for 100 Mondays",
  )
  repeat = if typed.contains("Monday") { "weekly" } else { "on Mondays" }
  line = each("physio {repeat} {typed}", "physio {typed} {repeat}")
  expect said(line) == "?{typed}" and advice(line).contains("from 2 to 99")
}

test "so is a course with whatever doesn't go with it" {
  (rest, hint) = each(
    ("on Mondays until March 1", "ends by itself"),
    ("on Mondays for 6 weeks", "ends by itself"),
    ("on Mondays from March 1 to May 3", "ends by itself"),
    ("on March 3", "needs a repeat"),
    ("tomorrow", "needs a repeat"),
    ("every day June 3-20", "needs a repeat"),
    ("on Mondays at 9am and 5pm", "one time a day"),
    ("twice a day", "one time a day"),
    ("on Mondays, except Mondays", "can’t find 6 dates"),
    ("every December 25, except on holidays", "can’t find 6 dates"),
    ("every 40 years from March 3", "can’t find 6 dates"),
  )
  line = each("nurse for 6 visits {rest}", "nurse {rest}, for 6 visits")
  expect said(line) == "?for 6 visits" and advice(line).contains(hint)
}

expect advice("nurse morning and evening daily for 6 visits").contains("one time a day")
expect said("physio on Mondays for 6 sessions for 8 sessions") == "?for 8 sessions"

test "a course doesn't say which days" {
  for rest in ["", "starting January 11", "at 10am", "except on holidays"] {
    expect advice("physio for 6 sessions {rest}").starts_with("When is it?")
  }

  expect advice("haircut every 6 weeks for 3 visits").starts_with("On which day?")
}

test "one touch keeps the words in the name, if that's where they are" {
  expect said(mended("pay for 6 sessions on March 3"))
    == "Pay for 6 sessions: Just once, on Wednesday, March 3, 2027."
  expect said(mended("pay for 1 visit on Mondays")) == "Pay for 1 visit: Every Monday."
  expect said(mended("table for 1 Fridays")) == "Table for 1: Every Friday."
  expect reading("physio on Mondays for 100 sessions") is :flagged(Problem { fixes: [], .. })
}

test "other wordings aren't courses" {
  (line, expected) = each(
    ("physio on Mondays 6 times", "?6"),
    ("pills for 20 doses daily", "?for 20"),
    ("physio for 6 session on Mondays", "?for 6"),
    ("physio for 6, sessions on Mondays", "?for 6"),
    ("physio for, 6 sessions on Mondays", "?for, 6"),
    ("physio for 6 Monday mornings", "?for 6"),
    ("table for 2, Fridays", "?for 2"),
    ("table for 2 - Fridays", "?for 2"),
    ("table for 1 Friday March 5", "?for 1"),
    ("physio, 6 sessions, on Mondays", "Physio, 6 sessions: Every Monday."),
    ("physio “for 6 sessions” on Mondays", "Physio for 6 sessions: Every Monday."),
    ("pay for the next 6 visits on Mondays", "Pay for the next 6 visits: Every Monday."),
  )
  expect said(line) == expected
}
