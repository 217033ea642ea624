import ./helpers { day, march_1 }

expect in_full(march_1) == "Monday, March 1, 2027"
expect seen_from(march_1, day("2027-12-31")) == "Friday, December 31"
expect seen_from(march_1, day("2028-01-01")) == "Saturday, January 1, 2028"
expect [1, 2, 3, 4, 11, 13, 22].map(ordinal).join(" ") == "1st 2nd 3rd 4th 11th 13th 22nd"
expect of(2027, :february, 29) is none
expect of(2028, :february, 29) == day("2028-02-29")
expect on_or_after(march_1, :monday) == march_1
expect on_or_after(march_1 + 1, :monday) == march_1 + 7
expect CalendarDay.of(day("2199-12-31")) is not none and CalendarDay.of(day("2200-01-01")) is none

test "weekdays agree with the standard library's" (number: CalendarDay) {
  expect Int(weekday_of(number)) + 1 == date_of(number).weekday()
}
