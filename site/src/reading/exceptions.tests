import ../rules/days { Span }
import ../rules/helpers { day, march_1 }
import ./reader { Context, Problem }

fn read<T: Owned, E>(line: Str, read_it: fn(edit Reader) -> T? fails E) -> T? fails E {
  var reader = Reader(line, Context(march_1))
  found = read_it(edit reader)
  if reader.is_done() { found } else { none }
}

test "exceptions of several kinds can be listed together" {
  away = Span { first: day("2027-06-03"), last: day("2027-06-09") }
  expect read("except Sundays, holidays, June 3 to 9 and in November to January", read_exceptions)
    == some([
      :weekdays([:sunday]),
      :holidays,
      :dates([away]),
      :months([:november, :december, :january]),
    ])
}

expect read("not the first Monday", read_exceptions) == some([:picks([:nth(1, :monday)])])
expect read("except the 9th", read_exceptions) fails Problem { .. }
expect read("except school holidays", read_exceptions) is none

fn shift(line: Str) -> Text {
  found = read(line, read_shift) else return "none"
  "{found.days} {found.trigger.name}"
}

expect shift("a day later after a holiday") == "1 that_week"
expect shift("two days late in bank holiday weeks") == "2 that_week"
expect shift("or the day before if it's a holiday") == "-1 that_day"
expect shift("if the day before is a holiday, then a week later") == "7 day_before"
expect shift("a day later") == "none"
expect shift("30 days later after a holiday") == "none"
