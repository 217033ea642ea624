import time
import ./days { Day }

// The days on which tests type their lines. This one is a Friday.
pub const january_8 = day("2027-01-08")

// This one is a Monday, and is when a page test's clock starts unless it's set.
pub const march_1 = day("2027-03-01")

pub fn day(text: Str) -> Day {
  (time.Date.parse(text) else panic("a test's date is valid")).day_number()
}

// "March 2, March 16"
pub fn without_years(dates: [Day]) -> Text { dates.map(days.short).join(", ") }

// "March 2, 2027; March 16, 2027"
pub fn with_years(dates: [Day]) -> Text { dates.map(days.with_year).join("; ") }
