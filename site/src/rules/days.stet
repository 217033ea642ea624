// Days, weekdays and months, and how they're written for the reader.
import time

// A count of days from January 1, 1970. The rules do their sums on these.
pub type Day = Int

// The years that can be typed, shown or saved. They stop well short of what a time.Date can hold,
// so that a search can run past either end.
pub type Year = Int where 1970 <= it <= 2199
pub type CalendarDay = Int where 0 <= it <= 84_005
pub const end_of_calendar: CalendarDay = 84_005

// A run of days, which includes both ends.
pub data Span { first: Day, last: Day }

pub table Weekday | label: Str {
  monday          | "Monday"
  tuesday         | "Tuesday"
  wednesday       | "Wednesday"
  thursday        | "Thursday"
  friday          | "Friday"
  saturday        | "Saturday"
  sunday          | "Sunday"
}

pub table Month | label: Str {
  january       | "January"
  february      | "February"
  march         | "March"
  april         | "April"
  may           | "May"
  june          | "June"
  july          | "July"
  august        | "August"
  september     | "September"
  october       | "October"
  november      | "November"
  december      | "December"
}

pub const working_week: List<Weekday> = [:monday, :tuesday, :wednesday, :thursday, :friday]
pub const weekend: List<Weekday> = [:saturday, :sunday]

pub fn Span.has(self, day: Day) -> Bool { @first <= day <= @last }

// Returns none if the month has no such day.
pub fn of(year: Int, month: Month, number: Int) -> Day? {
  date = try time.Date.of(year, Int(month) + 1, number)
  date.day_number()
}

pub fn date_of(day: Day) -> time.Date { time.Date.from_day_number(day) }

pub fn month_of(day: Day) -> Month { Month.all[date_of(day).month - 1] }

pub fn month_length(day: Day) -> Int {
  date = date_of(day)
  time.days_in_month(date.year, date.month)
}

// Day 0 was a Thursday.
pub fn since_monday(day: Day) -> Int { (day + 3).floor_mod(7) }

pub fn weekday_of(day: Day) -> Weekday { Weekday.all[since_monday(day)] }

pub fn on_or_after(day: Day, weekday: Weekday) -> Day {
  day + (Int(weekday) - since_monday(day)).floor_mod(7)
}

// "March 2"
pub fn short(day: Day) -> Text { "{month_of(day).label} {date_of(day).day}" }

// "March 2, 2027"
pub fn with_year(day: Day) -> Text { "{short(day)}, {date_of(day).year}" }

// "Tuesday, March 2"
pub fn with_weekday(day: Day) -> Text { "{weekday_of(day).label}, {short(day)}" }

// "Tuesday, March 2, 2027"
pub fn in_full(day: Day) -> Text { "{weekday_of(day).label}, {with_year(day)}" }

// The year goes without saying if it's this one.
pub fn seen_from(today: Day, day: Day) -> Text {
  if date_of(day).year == date_of(today).year { with_weekday(day) } else { in_full(day) }
}

// "22nd"
pub fn ordinal(number: Int) -> Text {
  if 11 <= number % 100 <= 13 { return "{number}th" }
  match number % 10 {
    1 => "{number}st"
    2 => "{number}nd"
    3 => "{number}rd"
    else => "{number}th"
  }
}
