// Starts from what she means, puts that into words in one of many ways, and expects the calendar to
// show just that. So a line that's flagged fails here, and so does one that's accepted and misread.
// The diary is worked out from the meaning, and shares none of the page's own sums.
import sim
import time { Date }
import ../rules/helpers { day }
import ../rules/holidays { Holidays, OwnHoliday }
import ./entries
import ./notebook { Line }

// Each date is so many days after the line is typed.
type Ahead = Int where 1 <= it <= 150
type Few = Int where 1 <= it <= 4
type Sessions = Int where 2 <= it <= 99
type Weekday = Int where 1 <= it <= 7

type Rhythm =
  | days(gap: Few)
  | weeks(Weekday, gap: Few)
  | run_of_weekdays(Weekday, more: Few)
  | months(time.Day, gap: Few)
  | nth_weekday(Few, Weekday)
  | last_weekday(Weekday)
  | last_day
  | yearly(Ahead)
  | once(Ahead)
  | run_of_days(Ahead, more: Few)

type End = until(days: Ahead) | lasting(weeks: Few) | course(Sessions)

type LeftOut =
  | month(time.Month)
  | run_of_days(Ahead, more: Few)
  | weekday(Weekday)
  | nth_weekday(Few, Weekday)
  | holidays

type Cause = that_day | day_before | that_week
data Shift { days: Few, is_earlier: Bool, cause: Cause }
data Season { first: time.Month, more: Few }
data Clock { hour: time.Hour, minute: time.MinuteOrSecond }

data Meaning {
  rhythm: Rhythm,
  start: Ahead?,
  end: End?,
  season: Season?,
  left_out: List<LeftOut>,
  shift: Shift?,
  clock: Clock?,
}

fn date(number: Int) -> Date { Date.from_day_number(number) }

// How it's put into words.

const weekday_names = ["Monday", "Tuesday", "Wednesday", "Thursday", "Friday", "Saturday", "Sunday"]
const places = ["first", "second", "third", "fourth"]
const counts = ["one", "two", "three", "four"]

// Each is printed just as it's typed.
const names: List<Text> = [
  "Bins", "20 mg statin", "Visit Joan in ward 15", "Pay milkman 15.50", "Lunch with June",
  "Kids club ages 5-15", "Dentist (Dr Patel)", "Coffee morning", "Spring cleaning", "Éclairs",
]

fn any_of(wordings: List<Text>) -> Text { wordings[Sim.below(wordings.size)] }

fn weekday_in_full(weekday: Int) -> Text { weekday_names[(weekday - 1) % 7] }

fn weekday_words(weekday: Int) -> Text {
  any_of([weekday_in_full(weekday), weekday_in_full(weekday)[..3]])
}

fn month_words(month: Int) -> Text {
  name = time.month_names[(month - 1) % 12]
  any_of([name, name[..3], name.lower_ascii()])
}

fn count_words(count: Few) -> Text { any_of(["{count}", counts[count - 1]]) }

fn ordinal(number: Int) -> Text {
  match number {
    1 | 21 | 31 => "{number}st"
    2 | 22 => "{number}nd"
    3 | 23 => "{number}rd"
    else => "{number}th"
  }
}

fn nth_words(n: Few, weekday: Weekday) -> Text {
  "the {any_of([places[n - 1], ordinal(n)])} {weekday_words(weekday)}"
}

fn date_words(number: Int) -> Text {
  (month, day_of_month) = (month_words(date(number).month), date(number).day)
  any_of([
    "{month} {day_of_month}",
    "{day_of_month} {month}",
    "the {ordinal(day_of_month)} of {month}",
  ])
}

fn full_date_words(number: Int) -> Text {
  any_of([
    date_words(number),
    "{date_words(number)} {date(number).year}",
    "{weekday_words(date(number).weekday())} {date_words(number)}",
    "{date(number)}",
  ])
}

fn run_words(first: Int, last: Int, has_years: Bool = false) -> Text {
  ends = [first, last].map(it => date_words(it) + if has_years { " {date(it).year}" } else { "" })
  ends.join(any_of([" to ", " - ", " through ", " until "]))
}

fn Rhythm.words(self, typed: Int) -> Text {
  match self {
    :days(1) => any_of(["daily", "every day", "each day"])
    :days(2) => any_of(["every other day", "every 2 days", "every second day"])
    :days(gap) => "every {count_words(gap)} days"
    :weeks(weekday, 1) => any_of([
      "every {weekday_words(weekday)}",
      "on {weekday_in_full(weekday)}s",
      "weekly on {weekday_words(weekday)}",
    ])
    :weeks(weekday, 2) => any_of([
      "every other {weekday_words(weekday)}",
      "alternate {weekday_in_full(weekday)}s",
      "fortnightly on {weekday_words(weekday)}",
    ])
    :weeks(weekday, gap) => "every {count_words(gap)} weeks on {weekday_words(weekday)}"
    :run_of_weekdays(first, more) => any_of([
      "every {weekday_words(first)} to {weekday_words(first + more)}",
      "every {List.filled_by(more + 1, at => weekday_words(first + at)).join(any_of([", ", " and ", " & "]))}",
    ])
    :months(number, 1) =>
      any_of(["monthly on the {ordinal(number)}", "on the {ordinal(number)} of every month"])
    :months(number, gap) => "every {count_words(gap)} months on the {ordinal(number)}"
    :nth_weekday(n, weekday) => "on {nth_words(n, weekday)}{any_of(["", " of the month"])}"
    :last_weekday(weekday) => "{any_of(["on the", "every"])} last {weekday_words(weekday)}"
    :last_day => "on the last day of {any_of(["the", "each", "every"])} month"
    :yearly(ahead) =>
      "{any_of(["every", "every year on", "annually on"])} {date_words(typed + ahead)}"
    :once(ahead) => "on {full_date_words(typed + ahead)}"
    :run_of_days(ahead, more) => "on {run_words(typed + ahead, typed + ahead + more)}"
  }
}

fn LeftOut.words(self, typed: Int, has_years: Bool) -> Text {
  match self {
    :month(month) => "in {month_words(month)}"
    :run_of_days(ahead, more) => "{any_of(["", "from "])}{run_words(typed + ahead, typed + ahead + more, has_years: has_years)}"
    :weekday(weekday) => "on {weekday_in_full(weekday)}s"
    :nth_weekday(n, weekday) => "on {nth_words(n, weekday)}"
    :holidays => any_of(["holidays", "on a holiday", "on bank holidays"])
  }
}

fn Shift.words(self) -> Text {
  length = if @days == 1 { "a day" } else { "{count_words(@days)} days" }
  distance = "{length} {if @is_earlier { "earlier" } else { "later" }}"
  cause = match @cause {
    :that_day => any_of(["if it’s a holiday", "when it falls on a holiday"])
    :day_before => "if the day before is a holiday"
    :that_week => any_of(["after a holiday", "following a public holiday"])
  }

  any_of(["{distance} {cause}", "{cause}, {distance}"])
}

fn Clock.printed(self) -> Text {
  minutes = if @minute == 0 { "" } else { ":{@minute.zero_pad(2)}" }
  "{(@hour + 11) % 12 + 1}{minutes} {if @hour < 12 { "am" } else { "pm" }}"
}

fn Clock.words(self) -> Text {
  if 10 <= @hour <= 12 {
    return any_of(["at {@printed()}", @printed().replace(" ", "")])
  }

  (hour, minute) = (@hour.zero_pad(2), @minute.zero_pad(2))
  any_of([
    "at {@printed()}",
    @printed().replace(" ", ""),
    "{hour}:{minute}",
    "at {@hour.zero_pad(if @hour == 0 { 1 } else { 2 })}.{minute}",
  ])
}

fn Meaning.start_and_end(self, typed: Int) -> List<Text> {
  (first, last) = (typed + (@start else 0), @last_day(typed) else 0)
  if @start is not none and @end is some(:until(_)) and Sim.below(2) == 1 {
    return [
      any_of([
        "from {run_words(first, last)}",
        "between {date_words(first)} and {date_words(last)}",
      ]),
    ]
  }

  var clauses = List<Text>()
  if @start is not none {
    clauses.push("{any_of(["starting", "beginning", "starting on"])} {full_date_words(first)}")
  }

  // "May 4 until May 9" would be a run of days.
  until: Text = if @rhythm is :yearly(_) { "ending" } else { any_of(["until", "ending"]) }

  match @end {
    some(:until(_)) => clauses.push("{until} {full_date_words(last)}")
    some(:lasting(weeks)) =>
      clauses.push(any_of(["for {count_words(weeks)} weeks", "for {7 * weeks} days"]))
    some(:course(count)) => clauses.push("for {count} {any_of(["sessions", "visits"])}")
    none => {}
  }

  clauses
}

fn Meaning.words(self, name: Str, typed: Int) -> Text {
  var clauses: List<Text> = [@rhythm.words(typed)], others = @start_and_end(typed)
  if @season is some(season) {
    others.push("only in {month_words(season.first)} to {month_words(season.first + season.more)}")
  }

  if @clock is some(clock) { others.push(clock.words()) }
  if @shift is some(shift) { others.push(shift.words()) }
  for other in others { clauses.insert(1 + Sim.below(clauses.size), other) }
  if not @left_out.is_empty() {
    lead = any_of(["except", "but not", "apart from", "never"])

    // "The first Monday and the 9th of May" could both be in May, so the first Monday goes last.
    in_order = @left_out.sorted_by(it => it is :nth_weekday(_, _))

    // With no year, days that are over before the line can come would be those of the year after.
    begins = if @rhythm is :once(ahead) | :run_of_days(ahead, _) { ahead } else { @start else 0 }
    soonest = begins - if @shift is some(shift) and shift.is_earlier { shift.days } else { 0 }
    has_years = @left_out.any(it => it is :run_of_days(ahead, more) and ahead + more < soonest)
    parts = in_order.map(it => it.words(typed, has_years))
    clauses.push("{lead} {parts.join(any_of([" and ", " or "]))}")
  }

  any_of(["{name} {clauses.join(", ")}", "{name}, {clauses.join("; ")}."])
}

// The days that a diary gives it.

fn Meaning.last_day(self, typed: Int) -> Int? {
  first = typed + (@start else 0)
  match try @end {
    :until(days) => first + days
    :lasting(weeks) => first + 7 * weeks - 1
    :course(_) => none
  }
}

fn is_nth(number: Int, n: Few, weekday: Weekday) -> Bool {
  so_far = date(number).with_day(1).through(date(number))
  date(number).weekday() == weekday and so_far.count(it => it.weekday() == weekday) == n
}

// Whether it would be due, if it didn't pass over any turns.
fn Rhythm.has_turn(self, typed: Int, number: Int) -> Bool {
  (it, is_month_end) = (date(number), date(number + 1).day == 1)
  match self {
    :days(_) => true
    :weeks(weekday, _) => it.weekday() == weekday
    :run_of_weekdays(first, more) => (it.weekday() - first).floor_mod(7) <= more
    :months(wanted, _) => it.day == wanted or (is_month_end and it.day < wanted)
    :nth_weekday(n, weekday) => is_nth(number, n, weekday)
    :last_weekday(weekday) => it.weekday() == weekday and date(number + 7).month != it.month
    :last_day => is_month_end
    :yearly(ahead) => {
      wanted = date(typed + ahead)
      it.month == wanted.month and (it.day == wanted.day or (is_month_end and it.day < wanted.day))
    }
    :once(ahead) => number == typed + ahead
    :run_of_days(ahead, more) => 0 <= number - typed - ahead <= more
  }
}

fn Meaning.is_in_limits(self, typed: Int, number: Int) -> Bool {
  has_first_day = @start is not none or @end is some(:lasting(_) | :course(_))
  if has_first_day and number < typed + (@start else 0) { return false }
  number <= (@last_day(typed) else number) and @is_in_season(number)
}

fn Meaning.is_in_season(self, number: Int) -> Bool {
  season = @season else return true
  (date(number).month - season.first).floor_mod(12) <= season.more
}

fn Meaning.is_left_out(self, typed: Int, holidays: [Int], number: Int) -> Bool {
  it = date(number)
  @left_out.any(left_out => match left_out {
    :month(month) => it.month == month
    :run_of_days(ahead, more) => 0 <= number - typed - ahead <= more
    :weekday(weekday) => it.weekday() == weekday
    :nth_weekday(n, weekday) => is_nth(number, n, weekday)
    :holidays => holidays.has(number)
  })
}

fn Shift.applied(self, holidays: [Int], usual: Int) -> Int {
  is_shifted = holidays.any(holiday => match @cause {
    :that_day => holiday == usual
    :day_before => holiday == usual - 1
    :that_week => holiday <= usual and date(holiday).monday() == date(usual).monday()
  })

  if not is_shifted { usual } else if @is_earlier { usual - @days } else { usual + @days }
}

fn Rhythm.turns(self, typed: Int) -> List<Int> {
  List.filled_by(600, at => typed - 50 + at).filter(it => @has_turn(typed, it))
}

fn Rhythm.gap(self) -> Int {
  if self is :days(n) | :weeks(_, n) | :months(_, n) { n } else { 1 }
}

// The day that a turn comes on, unless it's left out.
fn Meaning.kept_day(self, typed: Int, holidays: [Int], usual: Int) -> Int? {
  due = @shift.map(shift => shift.applied(holidays, usual)) else usual
  is_kept =
    @is_in_limits(typed, usual) and not [usual, due].any(it => @is_left_out(typed, holidays, it))
  if is_kept { due } else { none }
}

// Ticks off a course's dates one by one, and gives the turn that's its last, if it ever has one.
fn Meaning.last_turn(self, typed: Int, holidays: [Int], count: Sessions) -> Int? {
  var turns = 0, had = 0
  for usual in typed + (@start else 0)..=day("2199-12-31") {
    if not @rhythm.has_turn(typed, usual) { continue }
    if turns == 0 and @rhythm is :months(_, _) and not @is_in_season(usual) { continue }
    if turns % @rhythm.gap() == 0 and @kept_day(typed, holidays, usual) is not none { had += 1 }
    if had == count { return usual }
    turns += 1
  }

  none
}

// Each is a day on the calendar, and the day that it would have been on with no holiday or move.
fn Meaning.diary(
  self,
  typed: Int,
  holidays: [Int],
  moved: Map<Int, Int>,
  last_turn: Int?,
) -> List<(Int, Int)> {
  turns = @rhythm.turns(typed)
  first_turn = turns.find_where(
    it => it >= typed + (@start else 0) and (@rhythm is not :months(_, _) or @is_in_season(it))
  ) else 0

  var found = List<(Int, Int)>()
  for turn, usual in turns {
    if (turn - first_turn) % @rhythm.gap() != 0 { continue }
    kept = if usual > (last_turn else usual) { none } else { @kept_day(typed, holidays, usual) }
    if moved.get(usual) is some(to) {
      is_free = @is_in_limits(typed, to)
        and to <= (last_turn else to)
        and not @is_left_out(typed, holidays, to)
      if kept is not none or is_free { found.push((to, usual)) }
    } else if kept is some(due) {
      found.push((due, usual))
    }
  }

  found.sorted()
}

// Over four years, so that a leap day is among them.
type DaysLater = Int where 0 <= it <= 1500

test "however and whenever a line is put into words, the calendar shows what was meant" (
  drawn: Meaning,
  later: DaysLater,
  holidays_ahead: List<Ahead>,
  moves: List<(u8, Ahead)>,
) {
  set_time_limit(120s)
  var meaning = Meaning { ..drawn, left_out: drawn.left_out.first_items(3) }

  // Dates that are named one by one have no other start or end.
  if drawn.rhythm is :once(_) | :run_of_days(_, _) { (meaning.start, meaning.end) = (none, none) }

  typed = day("2027-01-08") + later
  holidays = holidays_ahead.map(ahead => typed + ahead)
  own = holidays.map(it => OwnHoliday { name: "Fair", day: it, is_yearly: false })
  name = any_of(names)
  text = meaning.words(name, typed)

  // She may have moved any turn under earlier words, whether or not these rule it out.
  turns = meaning.rhythm.turns(typed)
  moved = Map.of(moves, ((which, ahead)) => (turns[which % turns.size], typed + ahead))
  her_holidays = Holidays { country: :elsewhere, own }
  var line = Line(text, typed, her_holidays)
  for usual, to in moved { line.change_one(usual, :moved(to)) }
  planned = entries.plan_for(1, line, her_holidays)

  // A course is flagged just if it can never have all its dates.
  var last_turn: Int? = none
  if meaning.end is some(:course(count)) {
    last_turn = meaning.last_turn(typed, holidays, count)
    expect (text, planned is none) == (text, last_turn is none)
    if last_turn is none { return }
  }

  plan = planned else panic("“{text}” is flagged")

  printed = "{name}{meaning.clock.map(clock => ", {clock.printed()}") else ""}"
  var found = List<(Int, Int)>()
  for number in typed - 40..typed + 400 {
    for entry in entries.entries_on([plan], number).sorted_by(entry => entry.usual) {
      expect entry.text == if entry.usual == number { printed } else { "{printed} (moved)" }
      found.push((number, entry.usual))
    }
  }

  wanted =
    meaning.diary(typed, holidays, moved, last_turn).filter(it => typed - 40 <= it.0 < typed + 400)
  expect (text, found) == (text, wanted)
}
