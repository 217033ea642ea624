// Compares the whole path, from a typed line to a day's entries, with counting through a diary by
// hand. The model shares none of the page's own sums.
import time
import ../rules/helpers { day, march_1 }
import ../rules/holidays { Holidays }
import ./entries
import ./notebook { Line, Notebook }

type Weekday = Int where 1 <= it <= 7
type Weeks = Int where 1 <= it <= 4
type Distance = Int where -40 <= it <= 40
type Rhythm = every_few_weeks(Weeks) | last_in_month
data Move { which: u8, by: Distance }

const weekday_names = ["Monday", "Tuesday", "Wednesday", "Thursday", "Friday", "Saturday", "Sunday"]

const holidays_2027: List<Text> = [
  "05-31", "06-18", "06-19", "07-04", "07-05", "09-06", "10-11", "11-11", "11-25",
]

fn date(number: Int) -> time.Date { time.Date.from_day_number(number) }

fn usual_days(weekday: Weekday, rhythm: Rhythm) -> List<Int> {
  var found = List<Int>(), seen = 0
  for number in march_1..=day("2027-12-15") {
    if date(number).weekday() != weekday { continue }
    is_due = match rhythm {
      :every_few_weeks(weeks) => seen % weeks == 0
      :last_in_month => date(number + 7).month != date(number).month
    }

    if is_due { found.push(number) }
    seen += 1
  }

  found
}

fn after_holidays(usual: Int) -> Int {
  week_so_far = date(usual).monday().through(date(usual))
  if week_so_far.any(it => holidays_2027.has("{it}"[5..])) { usual + 1 } else { usual }
}

test "a line with an exception, holidays and moves lands where a diary says" (
  weekday: Weekday,
  rhythm: Rhythm,
  away: time.Month,
  moves: List<Move>,
) {
  set_time_limit(120s)
  when = match rhythm {
    :every_few_weeks(weeks) => "every {weeks} weeks on {weekday_names[weekday - 1]}"
    :last_in_month => "on the last {weekday_names[weekday - 1]}"
  }

  exceptions = "except in {time.month_names[away - 1]}, a day later after a holiday"
  var line = Line("bins {when} from March 1 to December 15, {exceptions}", march_1, Holidays {})

  usual = usual_days(weekday, rhythm)
    .filter(it => date(it).month != away and date(after_holidays(it)).month != away)
  var expected = usual.map(after_holidays)
  for move in moves {
    at = move.which % usual.size
    expected[at] = usual[at] + move.by
    line.change_one(usual[at], :moved(expected[at]))
  }

  var book = Notebook { lines: Map(), holidays: Holidays {} }, found = List<Int>()
  _ = book.add(line)
  plans = entries.plans_in(book)
  for number in march_1 - 50..march_1 + 350 {
    for _ in entries.entries_on(plans, number) { found.push(number) }
  }

  expect found == expected.sorted()
}
