// These lines are typed on Monday, March 1, 2027.
import ../rules/helpers { day, march_1 }
import ../rules/holidays { Holidays }
import ./notebook { Line }
import ./samples { plans_of }
import ./skips { Skip }

const march = Span { first: march_1, last: march_1 + 30 }

fn described(lines: [Str], span: Span) -> List<Text> {
  rows_in(plans_of(lines), span).map(row => "{row.name}: {row.squares.size}")
}

test "a line starts on the chart if it repeats every day, whatever its limits and exceptions" {
  line = each(
    "pills every morning",
    "pills nightly except Sundays",
    "pills twice a day",
    "pills daily from June 3 to June 7",
    "pills 3 times a day for 10 days starting March 11",
    "pills every day, only in May, a day later after a holiday",
    "pills on weekdays and weekends",
  )
  expect plans_of([line])[0].is_on_chart
}

test "a visit, named dates and any other repeat start in the boxes" {
  line = each(
    "walk every day",
    "Tom in Spain June 3-7",
    "Tom in Spain from June 3 to June 7",
    "drops twice a day June 3-7",
    "drops twice a day on Mondays",
    "warfarin every other day",
    "pills on weekdays",
  )
  expect not plans_of([line])[0].is_on_chart
}

test "rows are in the order of a day's entries, and one with nothing due is left out" {
  lines = [
    "pills at 8pm and 8am daily",
    "drops twice a day for 10 days",
    "cat daily",
    "bins Mondays",
  ]
  expect described(lines, march)
    == ["Drops, 1 of 2: 10", "Drops, 2 of 2: 10", "Cat: 31", "Pills, 8 am: 31", "Pills, 8 pm: 31"]
  expect described(lines, Span { first: day("2027-04-01"), last: day("2027-04-30") })
    == ["Cat: 30", "Pills, 8 am: 30", "Pills, 8 pm: 30"]
  expect described(["bins on Mondays"], march).is_empty()
}

// Each is so many days after February 24.
type Near = Int where 0 <= it <= 40
type Which = Int where 0 <= it <= 2

type Step =
  | move(Near, to: Near)
  | skip(Near)
  | put_back(Near)
  | set_time(Near, Which, is_skipped: Bool)

test "whatever she moves and skips, the squares are those that a diary has" (steps: List<Step>) {
  set_time_limit(120s)
  start = march_1 - 5
  var line = Line("drops 3 times a day", march_1, Holidays {})
  var diary = List.filled_by(41, at => some(start + at)), is_off = List.filled(41, [false; 3])
  for step in steps {
    match step {
      :move(from, to) => {
        line.change_one(start + from, :moved(start + to))
        diary[from] = start + to
      }
      :skip(from) => {
        line.change_one(start + from, :skipped)
        diary[from] = none
      }
      :put_back(from) => {
        line.change_one(start + from, none)
        diary[from] = start + from
      }
      :set_time(from, which, is_skipped) => {
        line.set_skipped(Skip { usual: start + from, slot: :numbered(which + 1, 3) }, is_skipped)
        is_off[from][which] = is_skipped
      }
    }
  }

  var wanted = List<(Text, Int, Int)>()
  for at, due in diary {
    on = due else continue
    for which in 0..3 {
      if march.has(on) and not is_off[at][which] {
        wanted.push(("Drops, {which + 1} of 3", on, start + at))
      }
    }
  }

  plan = entries.plan_for(1, line, Holidays {}) else panic("it's understood")
  found =
    rows_in([plan], march).flat_map(row => row.squares.map(it => (row.name, it.day, it.usual)))
  expect found.sorted() == wanted.sorted()
}

test "a month is split evenly" {
  lengths = parts(march, 13).map(part => part.last + 1 - part.first)
  expect lengths == [11, 11, 9] and parts(march, 31) == [march] and parts(march, 1).size == 31
}
