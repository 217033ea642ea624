import ../rules/helpers { day, march_1 }
import ./reader { Context }

fn read(line: Str, from: Day = march_1) -> Pattern {
  var reader = Reader(line, Context(march_1))
  how_often = reader.attempt(read_how_often)
  which = read_which_days(edit reader) else panic("the line names its days")
  combine(reader, which, how_often, from)
}

fn fixes(line: Str) -> List<Text> {
  _ = read(line) catch problem { return problem.fixes }
  []
}

expect read("every other Tuesday") == :weekly([:tuesday], 2, day("2027-03-02"))
expect read("fortnightly on Tuesdays") == read("alternate Tuesdays")
expect read("Fri-Mon") == :weekly([:friday, :saturday, :sunday, :monday], 1, day("2027-02-26"))
expect read("on the last Friday") == :monthly([:last(:friday)], 1, day("2027-03-26"))
expect read("the 1st and 15th") == :monthly([:numbered(1), :numbered(15)], 1, march_1)
expect read("first and last Mondays") == :monthly([:nth(1, :monday), :last(:monday)], 1, march_1)
expect read("every year on February 29") == :yearly(:february, :numbered(29))
expect read("monthly on Tuesdays") fails Problem { from: 0, to: 7, .. }

test "these name no days" {
  line = each("on the sixth Monday", "80th birthday", "on the last working day")
  var reader = Reader(line, Context(march_1))
  expect read_which_days(edit reader) is none
}

test "every other one is counted from the first that's still to come" {
  sunday = day("2027-03-07")
  expect read("every other weekend", from: sunday) == :weekly(days.weekend, 2, sunday - 1)
  expect read("every other month on the 5th", from: sunday)
    == :monthly([:numbered(5)], 2, day("2027-04-05"))
}

test "words with two meanings are queried, and both are offered" {
  expect fixes("on Tuesday") == ["every Tuesday", "this Tuesday"]
  expect fixes("on the 15th") == ["on the 15th of every month", "on March 15"]
  expect fixes("every second Friday")
    == ["on the 2nd Friday of the month", "every 2 weeks on Friday"]
}
