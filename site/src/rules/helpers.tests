import time
import ./days { Day }

// Monday, March 1, 2027, which is also when a page test's clock starts.
pub const today = 20_878

pub fn day(text: Str) -> Day {
  (time.Date.parse(text) else panic("a test's date is valid")).day_number()
}
