import ../rules/helpers { day, march_1 }
import ./reader { Context, Problem }

fn read(line: Str) -> Limit? {
  var reader = Reader(line, Context(march_1))
  read_limit(edit reader)
}

fn last_day(line: Str, first: Day? = none) -> Day? {
  var reader = Reader(line, Context(march_1))
  some(:end(end)) = read_limit(edit reader) else return none
  end.last_day(edit reader, first)
}

expect read("starting February 2") == some(:start(day("2027-02-02")))
expect read("starting on September 7") == some(:start(day("2027-09-07")))
expect read("from Friday") == some(:start(day("2027-03-05")))
expect read("from May to July") == some(:only_in([:may, :june, :july]))

expect read("between May 3 and 9")
  == some(:between(Span { first: day("2027-05-03"), last: day("2027-05-09") }))

expect read("until February") fails Problem { fixes: ["February 1", "February 29"], .. }
expect last_day("for 10 days") == day("2027-03-10")
expect last_day("for a month", first: day("2027-04-15")) == day("2027-05-14")
expect last_day("until June 1", first: day("2027-09-01")) == day("2028-06-01")
expect last_day("for 9999 years") fails Problem { .. }
