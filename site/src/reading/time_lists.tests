import ./samples { mended, reading, said }

test "a list of times is said back, in the order of the day" {
  (when, times) = each(
    ("every day at 8am, 2pm and 8pm", "at 8 am, 2 pm and 8 pm"),
    ("at 8pm and 8am every day", "at 8 am and 8 pm"),
    ("daily at 8am, at 2pm, and at 8pm", "at 8 am, 2 pm and 8 pm"),
    ("daily (8am & 8:30pm)", "at 8 am and 8:30 pm"),
    ("daily at 08:00, 20:00", "at 8 am and 8 pm"),
    ("daily at 08.00 and 20.00", "at 8 am and 8 pm"),
    ("every morning and evening", "in the morning and in the evening"),
    ("every morning and every night", "in the morning and at night"),
    ("every morning, noon and evening", "in the morning, at 12 pm and in the evening"),
    ("morning, noon and night every day", "in the morning, at 12 pm and at night"),
    ("in the morning and at 8pm daily", "in the morning and at 8 pm"),
    ("daily at 08:00 and in the evening", "at 8 am and in the evening"),
    ("every evening and at 10pm", "in the evening and at 10 pm"),
    ("every morning at 8 and evening at 9", "at 8 am and 9 pm"),
    ("daily at 8 in the morning and 2 in the afternoon", "at 8 am and 2 pm"),
    ("daily at 8am and 6 in the evening", "at 8 am and 6 pm"),
    ("at 8pm and 10pm every night", "at 8 pm and 10 pm"),
    ("daily at 1am, 2am, 3am, 4am, 5am and 6am", "at 1 am, 2 am, 3 am, 4 am, 5 am and 6 am"),
  )
  expect said("pills {when}") == "Pills: Every day, {times}."
}

test "anything else in a list is flagged" {
  (when, flagged) = each(
    ("every day at 8 and 2", "at 8"),
    ("every day at 8 and 10pm", "at 8"),
    ("every day at 8am and 10", "10"),
    ("every day at 08:00, 12:00 and 20:00", "12:00"),
    ("8, 2pm and 8pm every day", "8"),
    ("every day at 8am and 8am", "8am"),
    ("every day at noon and 12pm", "12pm"),
    ("every morning and morning", "morning"),
    ("every day at 8am and 2-4pm", "2-4pm"),
    ("every day from 2 to 4pm and 8pm", "from 2 to 4pm"),
    ("every day at 8am and 20", "20"),
    ("every day at 8am and 2 at night", "2 at night"),
    ("every day at 8am and midnight", "midnight"),
    ("every day at 8am, 2pm, at bedtime", "at bedtime"),
    ("with breakfast, noon and 8pm every day", "with breakfast"),
    ("every morning and evening at 8", "morning and evening"),
    ("every morning, at 8am and 8pm", "morning, at 8am and 8pm"),
    ("every morning and evening, at 8am and 8pm", "morning and evening, at 8am and 8pm"),
    ("at 8am and 8pm every morning", "at 8am and 8pm"),
    ("daily at 1am, 2am, 3am, 4am, 5am, 6am and 7am", "at 1am, 2am, 3am, 4am, 5am, 6am and 7am"),
    ("on Mondays at 9am and every evening", "and"),
    ("every morning and evening except Sunday mornings", "mornings"),
  )
  expect said("pills {when}") == "?{flagged}"
}

test "one touch mends a time in a list" {
  expect mended(mended("pills daily at 8 and 2"), button: 1) == "pills daily at 8 am and 2 pm"
  expect said(mended("pills daily at 8am and 20")) == "Pills: Every day, at 8 am and 8 pm."
}

test "a day or a dose beside a list isn't one of its times" {
  for number in 1..=31 {
    expect said("dentist at 9am and {number} March").starts_with("?")
    expect said("daily at 9pm and {number} mg statin").starts_with("?")
    expect said("nurse at 9am and 5pm, {number} March") == said("nurse March {number}, 9am and 5pm")
    expect said("daily at 9am and 5pm, {number} mg statin")
      == "{number} mg statin: Every day, at 9 am and 5 pm."
  }
}

test "a name keeps its words beside a list" {
  name = each("Coffee morning", "Morning and evening pills", "Bridge in room 6,", "Pills 1 and 2")
  expect said("{name} at 10am and 2pm on Fridays")
    == "{name.replace(",", "")}: Every Friday, at 10 am and 2 pm."
  expect said("daily at 8am and 2pm, evening pills")
    == "Evening pills: Every day, at 8 am and 2 pm."
}

test "a line that can be read with one time, or none, still is" {
  expect said("morning and evening pills every day") == "Morning and evening pills: Every day."
  expect said("pills morning and evening with food every day")
    == "Pills morning and evening with food: Every day."
  expect said("pills every morning, at 8am") == "Pills: Every day, at 8 am."
  expect said("coffee morning, 2pm on Fridays") == "Coffee morning: Every Friday, at 2 pm."
  expect said("pills every morning, at 8am exept Sundays") == "?exept"
}

// Each is a time as it's printed, and ways to write it.
const wordings: List<(Text, List<Text>)> = [
  ("12:15 am", ["12:15am", "00:15", "at 0.15"]),
  ("6 am", ["6am", "06:00", "at 6 in the morning"]),
  ("9:30 am", ["9.30 a.m.", "09:30", "half past 9 am"]),
  ("12 pm", ["noon", "at midday", "12pm"]),
  ("2 pm", ["2 pm", "14:00", "at 14"]),
  ("6 pm", ["at 6pm", "18:00", "at six in the evening"]),
  ("11 pm", ["11PM", "23:00", "at 11 at night"]),
]

test "any times, in any order and words, are all read, or flagged if one is there twice" (
  drawn: List<(u8, u8, Bool)>,
) {
  var list = "", picked = List<Int>()
  for at, (which, way, has_comma) in drawn.first_items(7) {
    picked.push(which % wordings.size)
    if at > 0 {
      list.add(if has_comma { ", " } else { " and " })
    }

    list.add(wordings[picked[at]].1[way % 3])
  }

  if picked.size < 2 { return }
  is_valid = picked.size <= 6 and Set.of(picked).size == picked.size
  for form in [
    "pills daily #",
    "pills # on Mondays",
    "# pills daily",
    "pills March 3, #, with Ann",
  ] {
    line = form.replace("#", list)
    labels = match reading(line) {
      :understood(reminder) => reminder.slots.filter_map(slot => slot.label())
      :flagged(_) => []
    }

    expect (line, labels) == (line, picked.sorted().filter(_ => is_valid).map(it => wordings[it].0))
  }
}

test "a list of any length over six is flagged, however it begins" {
  for count in 7..=23 {
    list = List
      .filled_by(count, at => "{at.zero_pad(2)}:15")
      .join(", ")
      .replace("10:15, 11:15, 12:15", "10am, 11am, noon")
    for form in ["pills daily #", "pills 1, 2, 3, 4, 5, 6, 7, # daily", "# pills daily"] {
      expect said(form.replace("#", list)).starts_with("?")
    }
  }
}
