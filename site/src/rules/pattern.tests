import ./helpers { day, march_1 }

fn dates_until(last: Str, pattern: Pattern) -> Text {
  var found = List<Text>()
  for candidate in march_1..=day(last) {
    if pattern.falls_on(candidate) { found.push(days.short(candidate)) }
  }

  found.join(", ")
}

expect dates_until("2027-03-12", :daily(4, march_1 + 5)) == "March 2, March 6, March 10"

test "every other week keeps its beat on both sides of the day that it's counted from" {
  bins = Pattern.weekly([:tuesday], 2, day("2027-03-16"))
  expect dates_until("2027-04-20", bins) == "March 2, March 16, March 30, April 13"
}

test "every other weekend keeps Saturday and Sunday together" {
  visits = Pattern.weekly(days.weekend, 2, day("2027-03-06"))
  expect dates_until("2027-03-31", visits) == "March 6, March 7, March 20, March 21"
}

test "the last Friday may be the fourth or the fifth" {
  expect dates_until("2027-05-31", :monthly([:last(:friday)], 1, march_1))
    == "March 26, April 30, May 28"
  expect dates_until("2027-05-31", :monthly([:nth(4, :friday)], 1, march_1))
    == "March 26, April 23, May 28"
  expect dates_until("2027-05-31", :monthly([:nth(5, :friday)], 1, march_1)) == "April 30"
}

test "a day that a month doesn't have falls on its last day" {
  expect dates_until("2027-05-31", :monthly([:numbered(31)], 1, march_1))
    == "March 31, April 30, May 31"
  expect dates_until("2029-12-31", :yearly(:february, :numbered(29))) == "February 29, February 28"
}

test "every third month carries on into the next year" {
  bill = Pattern.monthly([:last_day], 3, day("2027-05-31"))
  expect dates_until("2028-03-31", bill) == "May 31, August 31, November 30, February 29"
}
