// What a reworded line is counted from. These lines are added on Friday, January 8, 2027.
import ../rules/helpers { day }
import ./wordings { added, changed, saved_earlier, shown }

test "the days that she keeps stay on their beat, and added days join them" {
  (before, on, after, meant) = each(
    ("every other Tuesday and Friday", "2027-01-20", "every other Tuesday", "02-02 02-16"),
    (
      "every other Tuesday",
      "2027-01-20",
      "every other Tuesday and Friday",
      "01-26 01-29 02-09 02-12",
    ),
    ("every other Tuesday", "2027-01-20", "every other Friday", "01-29 02-12"),
    ("every other Tuesday", "2027-01-20", "every other Tuesday starting February 2", "02-02 02-16"),
    ("every other Tuesday starting January 19", "2027-02-10", "every other Tuesday", "02-16"),
  )
  expect shown(changed(added("bins {before}"), day(on), "bins {after}"), from: on, to: "2027-02-21")
    == meant
}

test "so they do in months" {
  line = added("pay water every 3 months on the 5th")
  both = changed(line, day("2027-02-20"), "{line.text} and 20th")
  expect shown(both, from: "2027-02-20", to: "2027-08-19") == "02-20 05-05 05-20 08-05"
}

test "a length or a course goes on without a start that has gone by, and restarts without one to come" {
  (text, start, on, meant) = each(
    ("antibiotics twice a day # for 7 days", "tomorrow", "2027-01-13", "01-09..01-15"),
    (
      "physio on Mondays # for 6 sessions",
      "January 11",
      "2027-01-27",
      "01-11 01-18 01-25 02-01 02-08 02-15",
    ),
    (
      "physio on Mondays # for 6 sessions",
      "March 1",
      "2027-01-20",
      "01-25 02-01 02-08 02-15 02-22 03-01",
    ),
  )
  line = added(text.replace("#", "starting {start}"))
  expect shown(changed(line, day(on), text.replace("# ", ""))) == meant
}

test "a saved line keeps its beat too" {
  line = saved_earlier("bins every other Tuesday starting January 19", "2027-01-08", [
    ("from january 19", "2027-01-19"),
  ])
  bare = changed(line, day("2027-02-10"), "bins every other Tuesday")
  expect shown(bare, from: "2027-02-10", to: "2027-03-07") == "02-16 03-02"
}
