import ./samples { reading, reminder_of, said, unread }

test "a count by itself means every day" {
  (count, number) = each(("twice", 2), ("two times", 2), ("3 times", 3), ("six times", 6))
  for per_day in ["a day", "daily", "per day", "each day", "every day"] {
    for line in ["drops {count} {per_day}", "{count} {per_day}, drops"] {
      expect said(line)
        == "Drops: Every day, {if number == 2 { "twice" } else { "{number} times" }} a day."
      expect reading(line) is :understood(reminder)
        and reminder.slots == List.filled_by(number, at => slots.Slot.numbered(at + 1, number))
    }
  }
}

test "a count changes no date of another repeat" {
  when = each(
    "on Mondays",
    "every other day",
    "June 3",
    "June 1-2",
    "daily in May",
    "every 3 weeks from March 2",
    "daily until June 2",
    "daily except March 2",
    "on Tuesdays, a day later after a holiday",
  )
  plain = reminder_of(unread("drops {when}"))
  for form in ["drops 3 times daily #", "drops #, 3 times a day", "drops # - 3 times a day"] {
    line = form.replace("#", when)
    counted = reminder_of(unread(line))
    expect (counted.name, counted.rule, counted.slots.size) == ("Drops", plain.rule, 3)
  }
}

expect said("eye drops three times a day for 10 days starting January 11")
  == "Eye drops: Every day from January 11, 2027 to January 20, 2027, 3 times a day."

test "times that she lists too are used" {
  expect said("pills twice a day at 08:00 and 20:00") == "Pills: Every day, at 8 am and 8 pm."
  expect said("pills at 8am, 2pm and 8pm - 3 times a day")
    == "Pills: Every day, at 8 am, 2 pm and 8 pm."
  expect said(each("pills morning and night twice a day", "twice daily, morning and night, pills"))
    == "Pills: Every day, in the morning and at night."
}

test "a name keeps its words beside a count" {
  name = each("Morning and evening pills", "Take morning and evening pills", "Take 2")
  expect said("{name} twice a day") == "{name}: Every day, twice a day."
}

test "a count that can't be used is flagged" {
  (when, flagged) = each(
    ("twice a day at 8am", "twice a day"),
    ("twice a day in the morning", "twice a day"),
    ("twice a day from 8am to 8pm", "twice a day"),
    ("3 times a day at 8am and 8pm", "3 times a day"),
    ("twice a day at 8am, 2pm and 8pm", "twice a day"),
    ("once a day at 8am and 8pm", "once a day"),
    ("once a day, twice a day", "once a day"),
    ("twice a day, 3 times a day", "3 times a day"),
    ("7 times a day", "7 times a day"),
    ("1 times a day", "1 times a day"),
    ("every 8 hours", "every 8 hours"),
    ("twice a week", "twice"),
    ("2 - 3 times a day", "2 - 3 times a day"),
    ("no more than 3 times a day", "than 3 times a day"),
    ("at least twice a day", "least twice a day"),
    ("up to 3 times a day", "to"),
    ("twice a day as needed", "as"),
  )
  expect said("pills {when}") == "?{flagged}"
}
