import ../reading/older_saves { OlderLine, older_save }
import ../reading/samples { next_days, reminder_of, unread }
import ../rules/helpers { day, march_1, with_years }

test "rewording a line a week later keeps its beat and its moves, even by way of a mistake" {
  var bins = Line("bins every other Tuesday", march_1, Holidays {})
  bins.change_one(day("2027-03-30"), :moved(day("2027-03-31")))
  bins = bins.reworded("recycling every othr Tuesday", march_1 + 7, Holidays {})
  expect bins.reading(Holidays {}) is :flagged(_)
  bins = bins.reworded("recycling every other Tuesday", march_1 + 7, Holidays {})
  expect with_years(next_days(bins, 2, from: day("2027-03-08"))) == "March 16, 2027; March 31, 2027"
}

test "a date that's added a year later is read from then, and an old one stays put" {
  first = Line("swim on Fridays starting tomorrow", march_1, Holidays {})
  second = first.reworded("{first.text}, except March 10", day("2028-03-01"), Holidays {})
  expect with_years(next_days(second, 2, from: day("2027-01-01")))
    == "March 5, 2027; March 12, 2027"
  expect with_years(next_days(second, 2, from: day("2028-03-01")))
    == "March 3, 2028; March 17, 2028"
}

test "a saved line that's only now understood keeps its date when it's reworded" {
  dentist = unread("dentist 19 March", on: march_1)
    .reworded("Dr Patel 19 March", day("2027-04-01"), Holidays {})
  expect with_years(next_days(dentist, 2, from: day("2027-01-01"))) == "March 19, 2027"
}

type DaysLater = Int where 0 <= it <= 800

test "a new name changes no date, however and whenever the line was saved" (later: DaysLater) {
  for when in ["tomorrow", "14 to 21 June", "daily for 2 weeks", "daily from Friday until 19 May"] {
    for saved in [Line("20 mg {when}", march_1, Holidays {}), unread("20 mg {when}", on: march_1)] {
      renamed = saved.reworded("statin {when}", march_1 + later, Holidays {})
      expect reminder_of(renamed).rule == reminder_of(saved).rule
    }
  }
}

test "she can pick the other weeks" {
  var bins = Line("bins every other Tuesday", march_1, Holidays {})
  bins.count_from_a_week_later()
  expect with_years(next_days(bins, 2, from: day("2027-03-01"))) == "March 9, 2027; March 23, 2027"
}

test "her first line replaces the examples, but not one that she has reworded" {
  var notebook = with_examples(march_1, Holidays {})
  expect notebook.lines.all((_, line) => line.reading(Holidays {}) is :understood(_))
  if edit notebook.lines.get(1) is some(line) {
    line = line.reworded("bins on Mondays", march_1, Holidays {})
  }

  _ = notebook.add(Line("tea tomorrow", march_1, Holidays {}))
  expect notebook.lines.values().map(line => line.text) == ["bins on Mondays", "tea tomorrow"]
}

test "a notebook reads back as it was saved" {
  var notebook = with_examples(march_1, Holidays {})
  var line = Line("tea tomorrow", march_1, Holidays {})
  line.change_one(march_1 + 1, :moved(march_1 + 3))
  _ = notebook.add(line)
  expect json.try_decode<Notebook>(json.encode(notebook)) == notebook
}

test "a length's first day is saved where it always was" {
  var notebook = Notebook { lines: Map(), holidays: Holidays {} }
  _ = notebook.add(Line("tea daily for 3 days", march_1, Holidays {}))
  saved = json.encode(notebook)
  expect saved.contains(`{"today":20878,"counted_from":20878,"settled":{"for":20878},"kept":[],`)
  expect saved.contains(`"has_length":true`) and json.try_decode<Notebook>(saved) == notebook
}

test "an older line keeps its dates when the notebook is saved again" {
  line = OlderLine {
    text: "tea daily for 3 days except tomorrow",
    settled: [("tomorrow", "2027-01-09"), ("for", "2027-01-08")],
  }

  notebook = json.decode<Notebook>(older_save(:before_roles, [line]))
  expect json.encode(notebook).contains(`"settled":{"tomorrow":20827,"for":20826}`)
}

test "a line that's mended on any later day reads as if she had typed it rightly" (
  later: DaysLater,
) {
  set_time_limit(120s)
  when = each(
    "tomorrow",
    "this Friday",
    "on March 3",
    "daily for 2 weeks",
    "on Mondays from Friday until 19 May",
    "daily starting September 2 except February 17",
  )
  meant = Line("drops {when} at 10", march_1, Holidays {}).reading(Holidays {})
  for slip in ["drops {when} 10.00", "drops maybe {when} at 10", "{when} at 10"] {
    kept = Line(slip, march_1, Holidays {})
    expect meant is :understood(_) and kept.reading(Holidays {}) is :flagged(_)
    still_wrong = kept.reworded("{slip} or so", march_1 + later / 2, Holidays {})
    for line in [kept, still_wrong] {
      expect line.reworded("drops {when} at 10", march_1 + later, Holidays {}).reading(Holidays {})
        == meant
    }
  }
}

test "a date that she adds while mending is read from that day" (later: DaysLater) {
  for text in ["tea tomorrow", "tea this Friday", "tea on March 3", "tea on Fridays for 2 weeks"] {
    meant = reminder_of(Line(text, march_1 + later, Holidays {})).memory
    for slip in ["tea", "tea on Friday"] {
      line = Line(slip, march_1, Holidays {}).reworded(text, march_1 + later, Holidays {})
      found = reminder_of(line).memory
      expect (found.dates, found.first_day) == (meant.dates, meant.first_day)
    }
  }
}
