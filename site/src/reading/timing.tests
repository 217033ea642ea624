import ../rules/helpers { day, march_1 }
import ./reader { Context }

fn read(line: Str) -> Rule? {
  var reader = Reader(line, Context(march_1)), timing = Timing {}
  while not reader.is_done() {
    if not timing.add(try read_clause(edit reader)) { return none }
  }

  timing.rule(edit reader)
}

expect read("every other week on Fridays until June 1")
  == read("until June 1, Fridays, fortnightly")

expect read("the second Sunday of May every year")?.in_short()
  == Rule { pattern: :yearly(:may, :nth(2, :sunday)) }

expect read("every 6 weeks from March 4")?.pattern
  == some(:weekly([:thursday], 6, day("2027-03-04")))

expect read("every Monday on June 4") is none
expect read("every week") fails Problem { .. }
expect read("every day except Sundays in August") fails Problem { from: 25, .. }
expect read("daily starting June 4, 2027 ending May 1, 2027") fails Problem { .. }
