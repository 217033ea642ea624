// What a reworded line is counted from. These lines are added on Friday, January 8, 2027.
import sim
import ../reading/samples { reminder_of }
import ../rules/days { Day, Weekday }
import ../rules/helpers { day, january_8 }
import ./notebook { Line }
import ./wordings { added, changed, saved_earlier, shown }

test "the days that she keeps stay on their beat, and added days join them" {
  (before, on, after, meant) = each(
    ("every other Tuesday and Friday", "2027-01-20", "every other Tuesday", "02-02 02-16"),
    (
      "every other Tuesday",
      "2027-01-20",
      "every other Tuesday and Friday",
      "01-26 01-29 02-09 02-12",
    ),
    ("every other Tuesday", "2027-01-20", "every other Friday", "01-29 02-12"),
    ("every other Tuesday", "2027-01-20", "every other Tuesday starting February 2", "02-02 02-16"),
    ("every other Tuesday starting January 19", "2027-02-10", "every other Tuesday", "02-16"),
  )
  expect shown(changed(added("bins {before}"), day(on), "bins {after}"), from: on, to: "2027-02-21")
    == meant
}

test "so they do in months" {
  line = added("pay water every 3 months on the 5th")
  both = changed(line, day("2027-02-20"), "{line.text} and 20th")
  expect shown(both, from: "2027-02-20", to: "2027-08-19") == "02-20 05-05 05-20 08-05"
}

test "a length or a course goes on without a start that has gone by, and restarts without one to come" {
  (text, start, on, meant) = each(
    ("antibiotics twice a day # for 7 days", "tomorrow", "2027-01-13", "01-09..01-15"),
    (
      "physio on Mondays # for 6 sessions",
      "January 11",
      "2027-01-27",
      "01-11 01-18 01-25 02-01 02-08 02-15",
    ),
    (
      "physio on Mondays # for 6 sessions",
      "March 1",
      "2027-01-20",
      "01-25 02-01 02-08 02-15 02-22 03-01",
    ),
  )
  line = added(text.replace("#", "starting {start}"))
  expect shown(changed(line, day(on), text.replace("# ", ""))) == meant
}

test "a saved line keeps its beat too" {
  line = saved_earlier("bins every other Tuesday starting January 19", "2027-01-08", [
    ("from january 19", "2027-01-19"),
  ])
  bare = changed(line, day("2027-02-10"), "bins every other Tuesday")
  expect shown(bare, from: "2027-02-10", to: "2027-03-07") == "02-16 03-02"
}

type Gap = Int where 2 <= it <= 5
type Ahead = Int where 0 <= it <= 100
type DayOfMonth = Int where 1 <= it <= 28
type Weekdays = List<Weekday> where 1 <= it.size <= 4
type DaysOfMonth = List<DayOfMonth> where 1 <= it.size <= 3

fn start_words(begins: Ahead?) -> Text {
  if begins is some(ahead) { " starting {days.short(january_8 + ahead)}" } else { "" }
}

// Its days in the second year from now, by when any start has gone by.
fn later_days(line: Line) -> List<Day> {
  rule = reminder_of(line).rule
  List.filled_by(366, at => january_8 + 366 + at).filter(it => rule.pattern.falls_on(it))
}

fn weekly(gap: Gap, weekdays: [Weekday], begins: Ahead?) -> Text {
  "nurse every {gap} weeks on {weekdays.map(it => "{it.label}").join(" and ")}{start_words(begins)}"
}

test "however her weekdays change, those that she keeps have the same dates" (
  gap: Gap,
  begins: Ahead?,
  first: Weekdays,
  steps: List<(Weekdays, Ahead, Bool)>,
) {
  set_time_limit(120s)
  var line = added(weekly(gap, first, begins)), had = copy first, now = january_8
  for (weekdays, later, by_a_slip) in steps.first_items(4) {
    now += later
    before = later_days(line)
    if by_a_slip { line = changed(line, now, "{line.text} or so") }
    line = changed(line, now, weekly(gap, weekdays, begins))
    after = later_days(line)
    expect (line.text, after.filter(it => had.has(days.weekday_of(it))))
      == (line.text, before.filter(it => weekdays.has(days.weekday_of(it))))
    had = copy weekdays
  }
}

test "whichever days she gives a line that had one, they're in its weeks or months" (
  gap: Gap,
  first: (Weekday, DayOfMonth),
  weekdays: Weekdays,
  numbers: DaysOfMonth,
  later: Ahead,
) {
  set_time_limit(120s)

  // A Sunday may begin her week or end it, so it has its own test.
  if not (weekdays + [first.0]).has(:sunday) {
    line = added(weekly(gap, [first.0], none))
    monday = days.date_of(later_days(line)[0]).monday().day_number()
    for it in later_days(changed(line, january_8 + later, weekly(gap, weekdays, none))) {
      expect (days.date_of(it).monday().day_number() - monday) % (7 * gap) == 0
    }
  }

  line = added("water every {gap} months on the {days.ordinal(first.1)}")
  turn = days.date_of(later_days(line)[0]).year_month()
  text = "water every {gap} months on the {numbers.map(days.ordinal).join(" and ")}"
  for it in later_days(changed(line, january_8 + later, text)) {
    expect turn.months_until(days.date_of(it).year_month()) % gap == 0
  }
}

test "a Sunday stays with the days that she names beside it" {
  (before, after, meant) = each(
    ("Saturday", "weekend", "01-23..01-24"),
    ("Sunday", "weekend", "01-23..01-24"),
    ("Sunday", "Sunday and Monday", "01-24..01-25"),
    ("Monday", "Sunday and Monday", "01-24..01-25"),
    ("Tuesday", "weekend", "01-30..01-31"),
    ("Sunday and Tuesday", "Wednesday", "01-27"),
  )
  line = changed(added("Tom every other {before}"), january_8 + 12, "Tom every other {after}")
  expect shown(line, from: "2027-01-20", to: "2027-02-02") == meant
}

const repeats: List<Text> = [
  "daily",
  "every 3 days",
  "on Mondays",
  "every other Tuesday and Friday",
  "every 3 weeks",
  "monthly",
  "every 2 months on the 5th",
  "quarterly on the 1st in March to November",
  "yearly",
]

test "taking out a start that has gone by changes no coming date, then or afterwards" (
  begins: Ahead,
  later: Ahead,
  by_a_slip: Bool,
) {
  set_time_limit(120s)
  now = january_8 + begins + later
  limit = sim.one_of(["", ", for 9 sessions", ", for 20 weeks", ", until December 1"])
  for repeat in repeats {
    var line = added("pills {repeat}{start_words(begins)}{limit}")
    coming = shown(line, from: "{days.date_of(now)}")
    if by_a_slip { line = changed(line, now, "pills {repeat} or so") }
    for step, name in ["pills", "tablets"] {
      line = changed(line, now + 30 * step, "{name} {repeat}{limit}")
      expect (line.text, shown(line, from: "{days.date_of(now)}")) == (line.text, coming)
    }
  }
}

test "a new gap, a new start or a start that's still to come is counted afresh" {
  (before, after, meant) = each(
    ("every other Tuesday and Friday", "every 3 weeks on Tuesday", "02-02 02-23"),
    ("every other Tuesday starting February 2", "every other Tuesday", "01-26 02-09 02-23"),
    ("every other Tuesday", "every other Tuesday starting today", "01-26 02-09 02-23"),
    ("on Mondays starting January 11", "on Mondays for 2 sessions", "01-25 02-01"),
    ("every other Monday from February 2", "every other Tuesday from February 2", "02-02 02-16"),
    ("quarterly on the 1st in March and June", "quarterly on the 1st in February and May", "02-01"),
  )
  line = changed(added("bins {before}"), january_8 + 12, "bins {after}")
  expect shown(line, from: "2027-01-20", to: "2027-02-28") == meant
}

test "a line that loses its days is still asked for them" {
  before = each("every other Tuesday starting January 12", "every 2 weeks starting March 2")
  line = changed(added("bins {before}"), january_8 + 12, "bins every 2 weeks")
  expect shown(line).starts_with("On which day?")
}

test "she can still pick the other weeks, and her choice is kept" {
  var line = added("bins every other Tuesday and Friday starting January 12")
  line = changed(line, january_8 + 12, "bins every other Tuesday and Friday")
  line.count_from_a_week_later()
  line = changed(line, january_8 + 13, "bins every other Tuesday")
  expect shown(line, from: "2027-01-20", to: "2027-02-28") == "02-02 02-16"
}
