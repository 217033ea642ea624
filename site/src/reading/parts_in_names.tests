// Parts of the day beside a name, which are either the line's times or more of its name.
import ../rules/rule { Rule }
import ./samples { reading, reminder_of, said, unread }
import ./times { Part }

// A part of the day, and which of the ways to write it and to join it on.
data Worded { part: Part, way: u8, joiner: u8 }

fn in_words(list: [Worded]) -> Text {
  var text = ""
  for at, Worded { part, way, joiner } in list {
    if at > 0 { text.add([" and ", ", ", ", and ", " & ", "/"][joiner % 5]) }
    ways: List<Text> = [part.name, part.in_words, "{part.name}s", part.name.upper_ascii()]
    text.add(ways[way % ways.size])
  }

  text
}

// Each is printed just as it's typed.
const names: List<Text> = [
  "Metformin", "20 mg statin", "Take 2", "Drops 1 and 2", "Night cream", "Pills with food",
  "Inhaler (blue)",
]

const repeats: List<Text> = [
  "every day", "on Mondays", "tomorrow", "daily for 5 days", "every other day starting March 3",
  "except Sundays, daily", "from June 3 to June 7",
]

// Its name, the labels of its entries, and its rule.
fn entries_of(line: Str) -> (Text, List<Text>, Rule) {
  reminder = reminder_of(unread(line))
  (reminder.name, reminder.slots.filter_map(slot => slot.label()), reminder.rule)
}

test "each part of the day that ends a name before its dates has an entry, or the line is flagged" (
  first: Worded,
  second: Worded,
  more: List<Worded>,
  which: (u8, u8),
) {
  list = [first, second] + more.first_items(2)
  (name, when) = (names[which.0 % names.size], repeats[which.1 % repeats.size])
  labels = Part.all.filter(part => list.any(it => it.part == part)).map(part => "{part.name}")
  for (form, detail) in [
    ("N # W", ""),
    ("N, #, W", ""),
    ("N - # - W", ""),
    ("N (#) W", ""),
    ("N # are W", ""),
    ("N # W with Ann", " with Ann"),
  ] {
    line = form
      .replace("N ", "{name} ")
      .replace("N,", "{name},")
      .replace(" W", " {when}")
      .replace("#", in_words(list))
    if labels.size == list.size {
      meant = (name + detail, labels, reminder_of(unread("it {when}")).rule)
      expect (line, entries_of(line)) == (line, meant)
    } else {
      expect (line, reading(line)) is (_, :flagged(_))
    }
  }
}

test "another time anywhere else in such a line is flagged" (first: Worded, second: Worded) {
  parts = in_words([first, second])
  for time in ["at 8am", "at 8pm", "at noon", "from 2 to 4pm"] {
    for line in [
      "pills {parts} daily {time}",
      "pills {parts} {time} daily",
      "{time}, pills {parts} daily",
    ] {
      expect (line, reading(line)) is (_, :flagged(_))
    }
  }
}

test "anywhere else in a name, they're printed and give no time" (
  first: Worded,
  more: List<Worded>,
  which: u8,
) {
  (parts, when) = (in_words([first] + more.first_items(3)), repeats[which % repeats.size])
  for (line, name) in [
    ("“pills {parts}” {when}", "pills {parts}"),
    ("pills “{parts}” {when}", "pills {parts}"),
    ("{parts} pills {when}", "{parts} pills"),
    ("pills {parts} with food {when}", "pills {parts} with food"),
    ("{parts} {when}", parts),
    ("pills {in_words([first])} {when}", "pills {in_words([first])}"),
    ("{when}, pills {parts}", "pills {parts}"),
  ] {
    printed = name[..1].upper_ascii() + name[1..]
    meant = (printed, List<Text>(), reminder_of(unread("it {when}")).rule)
    expect (line, entries_of(line)) == (line, meant)
  }
}

test "so they are in the part of a name that goes on after the dates" {
  expect said("pills daily with food morning and night, until March 3")
    == "Pills with food morning and night: Every day. Not after March 3, 2027."
}

test "a name's first part gives them up, whatever is before it and whatever follows the dates" {
  twice = "Every day, in the morning and in the evening."
  expect said("except Sundays, pills morning and evening daily")
    == "Pills: {twice} Not on a Sunday."
  expect said("morning and evening every day with food") == "With food: {twice}"
  expect said("“pills at night” morning and evening daily") == "Pills at night: {twice}"
}

test "they're flagged where any other list would be" {
  (line, flagged) = each(
    ("pills at bedtime, morning and evening daily", "at bedtime"),
    ("pills morning and evening once a day", "once a day"),
    ("pills morning and evening every night", "morning and evening"),
    ("pills for morning and evening daily", "for"),
    ("pills mid-morning and evening daily", "mid-morning"),
  )
  expect said(line) == "?{flagged}"
}

test "only a comma or “and” joins them" {
  name = each("Quiz night (afternoon)", "Coffee morning: evening", "Pills morning and the evening")
  expect said("{name} on Fridays") == "{name}: Every Friday."
}
