import ../rules/helpers { march_1 }
import ./reader { Context }

fn read(line: Str) -> Time? {
  var reader = Reader(line, Context(march_1))
  var time = reader.attempt(read_time)
  if reader.attempt(read_part) is some(part) {
    time = if time is some(clock) { clock.narrowed_to(:during(part)) } else { :during(part) }
  }

  if reader.is_done() { time } else { none }
}

fn shown(line: Str) -> Text { read(line)?.on_calendar() else "not a time" }

expect shown("at 10.30 a.m.") == "10:30 am"
expect shown("14:05") == "2:05 pm"
expect shown("at half past three") == "3:30"
expect shown("at 7 in the evening") == "7 pm"
expect shown("2-4pm") == "2:00 to 4 pm"
expect shown("mornings") == "morning"

test "these aren't times" {
  expect shown(
    each(
      "3",
      "at 25",
      "at 3:75",
      "at 3:5",
      "at 15 am",
      "at 7 am in the evening",
      "from 3 to 7 June",
    )
  ) == "not a time"
}

test "times sort through the day" {
  lines = ["at 12 am", "morning", "at 11", "11 to 1 pm", "noon", "at 3", "7 to 9 pm", "at night"]
  expect lines.filter_map(line => read(line)?.minutes()) == [0, 480, 660, 660, 720, 900, 1140, 1260]
}
