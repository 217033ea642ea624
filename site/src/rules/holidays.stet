// Which days count as holidays. They're worked out from their rules, so no list runs out.
import json { Json }
import ./days { CalendarDay, Day, Month }
import ./pattern { MonthDay, Pattern }

pub table Country | label: Str {
  united_states   | "United States"
  england         | "England and Wales"
  canada          | "Canada"
  elsewhere       | "Somewhere else"
}

pub data OwnHoliday { name: Text, day: CalendarDay, is_yearly: Bool }

pub data Holidays {
  country: Country = :united_states,
  // The names of the country's holidays that she doesn't count.
  left_out: List<Text> = [],
  counts_days_off: Bool = true,
  own: List<OwnHoliday> = [],
}

Holidays is Json

type When = each(Month, MonthDay) | from_easter(Int) | monday_before(Month, Int)

// Which weekday is taken off when a holiday falls on a weekend.
type DayOff = nearest | monday | two_days_later

data Holiday { name: Text, when: When, day_off: DayOff }

fn holiday(name: Str, when: When, day_off: DayOff = :nearest) -> Holiday {
  Holiday { name, when, day_off }
}

const american: List<Holiday> = [
  holiday("New Year’s Day", :each(:january, :numbered(1))),
  holiday("M. L. King Day", :each(:january, :nth(3, :monday))),
  holiday("Presidents’ Day", :each(:february, :nth(3, :monday))),
  holiday("Memorial Day", :each(:may, :last(:monday))),
  holiday("Juneteenth", :each(:june, :numbered(19))),
  holiday("Fourth of July", :each(:july, :numbered(4))),
  holiday("Labor Day", :each(:september, :nth(1, :monday))),
  holiday("Columbus Day", :each(:october, :nth(2, :monday))),
  holiday("Veterans Day", :each(:november, :numbered(11))),
  holiday("Thanksgiving", :each(:november, :nth(4, :thursday))),
  holiday("Christmas Day", :each(:december, :numbered(25))),
]

const english: List<Holiday> = [
  holiday("New Year’s Day", :each(:january, :numbered(1)), day_off: :monday),
  holiday("Good Friday", :from_easter(-2)),
  holiday("Easter Monday", :from_easter(1)),
  holiday("May bank holiday", :each(:may, :nth(1, :monday))),
  holiday("Spring bank holiday", :each(:may, :last(:monday))),
  holiday("Summer bank holiday", :each(:august, :last(:monday))),
  holiday("Christmas Day", :each(:december, :numbered(25)), day_off: :two_days_later),
  holiday("Boxing Day", :each(:december, :numbered(26)), day_off: :two_days_later),
]

const canadian: List<Holiday> = [
  holiday("New Year’s Day", :each(:january, :numbered(1)), day_off: :monday),
  holiday("Good Friday", :from_easter(-2)),
  holiday("Victoria Day", :monday_before(:may, 25)),
  holiday("Canada Day", :each(:july, :numbered(1)), day_off: :monday),
  holiday("Civic Holiday", :each(:august, :nth(1, :monday))),
  holiday("Labour Day", :each(:september, :nth(1, :monday))),
  holiday("Truth and Reconciliation", :each(:september, :numbered(30)), day_off: :monday),
  holiday("Thanksgiving", :each(:october, :nth(2, :monday))),
  holiday("Remembrance Day", :each(:november, :numbered(11)), day_off: :monday),
  holiday("Christmas Day", :each(:december, :numbered(25)), day_off: :two_days_later),
  holiday("Boxing Day", :each(:december, :numbered(26)), day_off: :two_days_later),
]

fn Country.holidays(self) -> [Holiday] {
  match self {
    :united_states => american
    :england => english
    :canada => canadian
    :elsewhere => []
  }
}

pub fn Country.holiday_names(self) -> List<Text> { @holidays().map(it => it.name) }

// A first guess, from a browser's language such as "en-GB".
pub table country_for(language: Str) -> Country {
  "en" or "en-US"    => :united_states
  "en-GB"            => :england
  "en-CA" or "fr-CA" => :canada
  else               => :elsewhere
}

pub fn Holidays.names_on(self, day: Day) -> List<Text> {
  var names = List<Text>()
  for public in @country.holidays() {
    if @left_out.has(public.name) { continue }
    if public.when.falls_on(day) { names.push(public.name) }
    if @counts_days_off and public.is_day_off(day) { names.push("{public.name} observed") }
  }

  names + @own.filter(own => own.falls_on(day)).map(own => own.name)
}

pub fn Holidays.has(self, day: Day) -> Bool { not @names_on(day).is_empty() }

pub fn Holidays.set_counted(edit self, name: Str, is_counted: Bool) {
  @left_out.retain(other => other != name)
  if not is_counted { @left_out.push(name) }
}

fn OwnHoliday.falls_on(self, day: Day) -> Bool {
  if not @is_yearly { return day == @day }
  Pattern.yearly(days.month_of(@day), :numbered(days.date_of(@day).day)).falls_on(day)
}

fn When.falls_on(self, day: Day) -> Bool {
  match self {
    :each(month, pick) => Pattern.yearly(month, pick).falls_on(day)
    :from_easter(offset) => easter(days.date_of(day).year) == day - offset
    :monday_before(month, number) => days.weekday_of(day) == :monday
      and days.month_of(day) == month
      and number - 7 <= days.date_of(day).day < number
  }
}

fn Holiday.is_day_off(self, day: Day) -> Bool {
  match (@day_off, days.weekday_of(day)) {
    (:nearest, :friday) => @when.falls_on(day + 1)
    (:nearest, :monday) => @when.falls_on(day - 1)
    (:monday, :monday) => @when.falls_on(day - 1) or @when.falls_on(day - 2)
    (:two_days_later, :monday | :tuesday) => @when.falls_on(day - 2)
    else => false
  }
}

// This is Lichtenberg's form of Gauss's rule. It counts days from the start of March.
fn easter(year: Int) -> Day {
  century = year / 100
  skipped_leaps = (3 * century + 3) / 4
  lunar_year = year % 19
  moon_age = (19 * lunar_year + 15 + skipped_leaps - (8 * century + 13) / 25) % 30
  full_moon = 21 + moon_age - (moon_age + lunar_year / 11) / 29
  march_first = days.of(year, :march, 1) else panic("every year has a March 1")
  days.on_or_after(march_first + full_moon, :sunday)
}
