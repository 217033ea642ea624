import ./helpers { day }

fn listed(holidays: Holidays, from: Str, to: Str) -> List<Text> {
  var found = List<Text>()
  for candidate in day(from)..=day(to) {
    for name in holidays.names_on(candidate) { found.push("{days.short(candidate)}: {name}") }
  }

  found
}

test "Easter falls where the almanac says" {
  sunday =
    day(each("1981-04-19", "2008-03-23", "2025-04-20", "2027-03-28", "2038-04-25", "2049-04-18"))
  expect easter(days.date_of(sunday).year) == sunday
}

test "the American holidays of 2027, with the day off for the next New Year" {
  expect listed(Holidays {}, "2027-01-01", "2027-12-31") == [
    "January 1: New Year’s Day", "January 18: M. L. King Day", "February 15: Presidents’ Day",
    "May 31: Memorial Day", "June 18: Juneteenth observed", "June 19: Juneteenth",
    "July 4: Fourth of July", "July 5: Fourth of July observed", "September 6: Labor Day",
    "October 11: Columbus Day", "November 11: Veterans Day", "November 25: Thanksgiving",
    "December 24: Christmas Day observed", "December 25: Christmas Day",
    "December 31: New Year’s Day observed",
  ]
}

test "the English holidays from the spring of 2027" {
  expect listed(Holidays { country: :england }, "2027-03-01", "2028-01-31") == [
    "March 26: Good Friday", "March 29: Easter Monday", "May 3: May bank holiday",
    "May 31: Spring bank holiday", "August 30: Summer bank holiday", "December 25: Christmas Day",
    "December 26: Boxing Day", "December 27: Christmas Day observed",
    "December 28: Boxing Day observed", "January 1: New Year’s Day",
    "January 3: New Year’s Day observed",
  ]
}

test "the Canadian holidays of 2027, without days off" {
  canada = Holidays { country: :canada, counts_days_off: false }
  expect listed(canada, "2027-01-01", "2027-12-31") == [
    "January 1: New Year’s Day", "March 26: Good Friday", "May 24: Victoria Day",
    "July 1: Canada Day", "August 2: Civic Holiday", "September 6: Labour Day",
    "September 30: Truth and Reconciliation", "October 11: Thanksgiving",
    "November 11: Remembrance Day", "December 25: Christmas Day", "December 26: Boxing Day",
  ]
}

test "she can leave a holiday out, and add her own" {
  fair = OwnHoliday { name: "Fair", day: day("2026-05-10"), is_yearly: true }
  vote = OwnHoliday { name: "Vote", day: day("2026-05-12"), is_yearly: false }
  hers = Holidays { left_out: ["Memorial Day"], own: [fair, vote] }
  expect listed(hers, "2026-05-01", "2026-05-31") == ["May 10: Fair", "May 12: Vote"]
  expect listed(hers, "2027-05-01", "2027-05-31") == ["May 10: Fair"]
}

// The weekdays come round again in 28 years.
test "each year has each holiday once, and one on a weekend gets a free weekday beside it" {
  set_time_limit(120s)
  holidays = Holidays { country: each(Country.united_states, :england, :canada) }
  for year in 2027..2055 {
    (first, last) = (day("{year}-01-01"), day("{year}-12-31"))
    whole_year = List.filled_by(last + 1 - first, at => first + at)
    for name in holidays.country.holiday_names() {
      [date] = whole_year.filter(it => holidays.names_on(it).has(name))[..]
        else panic("{name} comes once in {year}")
      days_off = List
        .filled_by(9, at => date - 4 + at)
        .filter(it => holidays.names_on(it).has("{name} observed"))
      expect days_off.size == if days.date_of(date).weekday() >= 6 { 1 } else { 0 }
      for off in days_off {
        expect days.date_of(off).weekday() <= 5 and holidays.names_on(off).size == 1
        expect if holidays.country == :united_states {
          (off - date).abs() == 1
        } else {
          1 <= off - date <= 2
        }
      }
    }
  }
}

test "Victoria Day is the last Monday before May 25" {
  (year, date) = each((2026, "May 18"), (2028, "May 22"), (2032, "May 24"))
  expect listed(Holidays { country: :canada }, "{year}-05-01", "{year}-05-31")
    == ["{date}: Victoria Day"]
}
