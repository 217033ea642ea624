import ../rules/helpers { day }
import ./samples { plans_of }

fn texts(lines: [Str], date: Str) -> List<Text> {
  entries_on(plans_of(lines), day(date)).map(entry => entry.text)
}

test "a day's entries run from morning to night" {
  expect texts(["choir tomorrow at 7pm", "pills every morning", "bins on Tuesdays"], "2027-03-02")
    == ["Bins", "Pills, morning", "Choir, 7 pm"]
}

expect texts(["bins every Tuesday unless it snows"], "2027-03-02").is_empty()
expect texts(["bins Tuesdays, a day later after a holiday"], "2027-06-02") == ["Bins (moved)"]

test "entries at the same time keep the order of her lines" {
  lines = ["tea daily at 4pm", "walk daily", "pills daily at 16:00", "bins daily", "cat daily"]
  expect texts(lines, "2027-03-02") == ["Walk", "Bins", "Cat", "Tea, 4 pm", "Pills, 4 pm"]
}

test "an hour that's written with its zero comes in the morning" {
  lines = ["lunch tomorrow at noon", "taxi tomorrow at 06:30", "clinic tomorrow at 08:00"]
  expect texts(lines, "2027-03-02") == ["Taxi, 6:30 am", "Clinic, 8 am", "Lunch, 12 pm"]
  expect texts(["pills every day at 06:30 in the evening", "tea daily at 6:30"], "2027-03-02")
    == ["Pills, 6:30 pm", "Tea, 6:30"]
}

test "an evening that runs past midnight comes at the end of its day" {
  expect texts(["party tomorrow from 10 to 1am", "tea daily at 4pm", "bins daily"], "2027-03-02")
    == ["Bins", "Tea, 4 pm", "Party, 10:00 to 1 am"]
}

// Memorial Day is Monday, May 31.
test "a holiday may shift a date past its line's end, or out of its month" {
  pills = "pills daily from May 24 until May 31, a day later after a holiday"
  expect texts([pills], "2027-05-30") == ["Pills"]
    and texts([pills], "2027-06-01") == ["Pills (moved)"]

  bill = "bill monthly on the last day, only in May, the next day if it's a holiday"
  expect texts([bill], "2028-05-31") == ["Bill"] and texts([bill], "2027-06-01") == ["Bill (moved)"]
}

test "a holiday may shift a yearly date into the next month" {
  fair = "fair on the last Monday in May, a day later after a holiday"
  expect texts([fair], "2027-06-01") == ["Fair (moved)"]
}

test "each of a line's times is an entry of its own, in the usual order" {
  lines = ["nurse on Tuesdays at 5pm and 9am", "lunch tomorrow at noon", "bins on Tuesdays"]
  expect texts(lines, "2027-03-02") == ["Bins", "Nurse, 9 am", "Lunch, 12 pm", "Nurse, 5 pm"]
}

test "a holiday shifts a date with all its times" {
  nurse = "nurse on Mondays at 9am and 5pm, a day later after a holiday"
  expect texts([nurse], "2027-05-31").is_empty()
  expect texts([nurse], "2027-06-01") == ["Nurse, 9 am (moved)", "Nurse, 5 pm (moved)"]
}

test "counted entries are numbered, and come with those that have no time" {
  lines = ["tea daily at 6am", "drops twice a day on Tuesdays", "bins on Tuesdays"]
  expect texts(lines, "2027-03-02") == ["Drops, 1 of 2", "Drops, 2 of 2", "Bins", "Tea, 6 am"]
  expect texts(lines, "2027-03-03") == ["Tea, 6 am"]
}
