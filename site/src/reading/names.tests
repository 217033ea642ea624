// What a name may hold, and how it's printed. These lines are typed on Friday, January 8, 2027.
import ../rules/days
import ../rules/helpers { day, with_years }
import ./restating
import ./samples { mended, next_days, reading, reminder_of, unread }

// The name, or else the words that were flagged.
fn name_of(line: Str) -> Text {
  match reading(line) {
    :understood(reminder) => reminder.name
    :flagged(problem) => "?{line[problem.from..problem.to]}"
  }
}

test "an exception or a limit isn't taken as part of a name" {
  (line, flagged) = each(
    ("club on Thursdays with Ann, skip Thanksgiving", "skip"),
    ("club, skip Thanksgiving, on Thursdays", "skip"),
    ("club on Thursdays with Ann [skip Thanksgiving]", "[skip"),
    ("lunch on Fridays with Ann through Lent", "through"),
    ("fish during Lent on Fridays", "during"),
    ("swim on Mondays at the lido this summer", "this summer"),
    ("swim on Mondays at the lido this summer?", "this summer?"),
    ("swim all summer on Mondays", "all summer"),
    (
      "club on Thursdays at the hall, no meeting on Thanksgiving",
      "at the hall, no meeting on Thanksgiving",
    ),
  )
  expect name_of(line) == "?{flagged}"
}

test "an exception or a limit that can be read is still applied" {
  choir = "choir on Thursdays at the hall, skip March 11"
  expect name_of(choir) == "Choir at the hall"
  expect with_years(next_days(unread(choir), 3, from: day("2027-03-01")))
    == "March 4, 2027; March 18, 2027; March 25, 2027"

  lunch = "lunch on Fridays with Ann, beginning January 15, through January 22"
  expect name_of(lunch) == "Lunch with Ann"
  expect with_years(next_days(unread(lunch), 3)) == "January 15, 2027; January 22, 2027"
  expect with_years(next_days(unread("fish on Fridays during March"), 1)) == "March 5, 2027"
  expect with_years(
    next_days(unread("choir on Thursdays with the exception of January 21 and 28"), 4)
  ) == "January 14, 2027; February 4, 2027; February 11, 2027; February 18, 2027"
}

test "a name with no condition in it is kept whole" {
  (line, name) = each(
    ("“walk through the park” on Mondays", "Walk through the park"),
    ("lunch with Ann, Joan and Tom on Fridays", "Lunch with Ann, Joan and Tom"),
    ("lunch at noon with Ann, Joan and Tom on Fridays", "Lunch with Ann, Joan and Tom"),
    ("on Fridays, lunch with Ann, Joan and Tom", "Lunch with Ann, Joan and Tom"),
    ("lunch on Fridays, with Ann, at noon", "Lunch with Ann"),
    ("visit from Ann on Fridays", "Visit from Ann"),
    ("spring cleaning on March 3", "Spring cleaning"),
    ("phone the skipper next door on Mondays", "Phone the skipper next door"),
  )
  expect name_of(line) == name
}

test "one touch keeps the flagged words in the name" {
  (line, name) = each(
    ("walk through the park on Mondays", "Walk through the park"),
    ("plan next summer on March 3", "Plan next summer"),
    ("lunch on Fridays with Ann, Joan and Tom", "Lunch with Ann, Joan and Tom"),
    ("dentist on March 3 with Ann (forms, pen)", "Dentist with Ann (forms, pen)"),
    ("lunch on Fridays with “April”, Joan and Tom", "Lunch with April, Joan and Tom"),
  )
  expect name_of(mended(line)) == name
}

// Lines that are understood, with the name before the dates, after them, and on both sides.
const sound_lines: List<Text> = [
  "book club on Thursdays",
  "every other Tuesday , green bins",
  "lunch on the last Friday with Ann at the hall except in August",
  "eye drops at 9 am daily from March 4 until June 9 at home",
]

// Wherever the words are put, the line is flagged. In quotation marks they can only be printed.
fn expect_never_in_a_name(condition: Str) {
  for sound in sound_lines {
    original = reminder_of(unread(sound))
    parts = sound.words().list()
    var times_printed = 0
    for at in 0..=parts.size {
      (before, after) = (parts[..at].join(" "), parts[at..].join(" "))
      for (open, close) in [("", ""), (", ", ","), ("(", ")")] {
        expect name_of("{before} {open}{condition}{close} {after}").starts_with("?")
      }

      if reading("{before} “{condition}” {after}") is :understood(quoted) {
        expect quoted.name.lower_ascii().contains(condition.lower_ascii())
        expect quoted.rule == original.rule
        times_printed += 1
      }
    }

    expect times_printed >= 2
  }
}

test "no exception or limit that can't be applied gets onto the calendar" {
  word = each("skip", "Skipping", "through", "thru", "DURING", "since", "beginning", "ending")
  expect_never_in_a_name("{word} Lent")
}

test "nor does a mark hide a condition" {
  expect_never_in_a_name(each("[not Lent]", "maybe?", "sometimes…", "‘if dry’"))
}

test "no season gets onto the calendar" {
  season = each("spring", "Summer", "autumn", "fall", "winter", "Christmas", "Easter", "term")
  expect_never_in_a_name("{each("this", "Next", "all", "all the")} {season}")
}

test "no remark after the dates, more of the name and a comma gets onto the calendar" (
  added: Text,
) {
  for dates in ["on Thursdays", "March 3", "at 2 pm daily", "weekly on Fridays except in May"] {
    for detail in ["with Ann", "at the hall", "with “Ann” (and Tom)"] {
      expect name_of("club {dates} {detail}, closed {added}").starts_with("?")
    }
  }
}

test "a number of times isn't taken as part of a name" {
  (line, flagged) = each(
    ("physio for 6 weekdays", "for 6"),
    ("physio for the next six Mondays", "six Mondays"),
    ("physio on Mondays at the clinic for 6 sessions", "for 6 sessions"),
    ("physio on Mondays at the clinic for 6 doses", "for 6"),
    ("physio on Mondays at the clinic for a dozen sessions", "for a dozen"),
    ("club 1 and 3 Mondays", "3 Mondays"),
    ("club 1/3 Mondays", "1/3 Mondays"),
  )
  expect name_of(line) == "?{flagged}"
}

test "a number that can be read is still applied" {
  physio = "physio on Mondays for 6 weeks"
  expect name_of(physio) == "Physio"
  expect with_years(next_days(unread(physio), 7))
    == "January 11, 2027; January 18, 2027; January 25, 2027; February 1, 2027; February 8, 2027; February 15, 2027"

  swim = reminder_of(unread("swim at 9 Mondays"))
  expect swim.name == "Swim" and restating.restate(swim) == ["Every Monday, at 9:00."]

  later = reminder_of(unread("swim at 15 Mondays"))
  expect later.name == "Swim" and restating.restate(later) == ["Every Monday, at 3 pm."]
}

test "any other number stays in the name" {
  (line, name) = each(
    ("“table for 2” on March 3", "Table for 2"),
    ("buy food for the cat every Monday", "Buy food for the cat"),
    ("take 2 pills every day", "Take 2 pills"),
    ("bridge in room 6 on Mondays", "Bridge in room 6"),
    ("bridge in room 6, Mondays", "Bridge in room 6"),
    ("shop for a 2 seater sofa on March 3", "Shop for a 2 seater sofa"),
    ("walk for 1/2 hour on Mondays", "Walk for 1/2 hour"),
    ("tickets for £6 on March 3", "Tickets for £6"),
    ("doctor for 2nd opinion on March 3", "Doctor for 2nd opinion"),
  )
  expect name_of(line) == name
}

test "one touch keeps a flagged number in the name, and leaves the days as they were" {
  expect mended("table for 2 on March 3") == "table “for 2” on March 3"
  expect mended("bridge in room 6 Mondays") == "bridge in room “6” Mondays"
  expect name_of(mended("bridge in room 6 Mondays")) == "Bridge in room 6"
}

const counts_in_words: List<Str> = """
  zero One two three four five SIX seven eight nine ten eleven twelve thirteen fourteen fifteen
  sixteen seventeen eighteen nineteen twenty twenty-one thirty forty fifty sixty seventy eighty
  ninety-nine ninety
  """.words()
    .list()
  + ["a dozen", "a hundred", "two thousand"]

// These numbers make a course, and bookings.tests expects them to be applied.
fn is_for_a_course(count: Str) -> Bool {
  count.to_int() is some(2..=99) or counts_in_words[2..=12].has(count)
}

fn expect_never_ignored(count: Str) {
  expect_never_in_a_name("for {count} doses")
  if not is_for_a_course(count) { expect_never_in_a_name("for {count} sessions") }
  for on_days in ["Mondays", "Tue and Thu", "Sundays at 3", "Friday March 5", "weekends"] {
    for name in ["physio", "physio for", "physio, the next", "club 1 and"] {
      line = "{name} {count} {on_days}"
      if is_for_a_course(count) and name == "physio for" and on_days is "Mondays" | "Sundays at 3" {
        expect name_of(line) == "Physio"
      } else {
        expect name_of(line).starts_with("?")
      }
    }

    expect name_of("physio “{count}” {on_days}") == "Physio {count}"
  }
}

test "no number of times in figures gets onto the calendar" (count: u64) {
  set_time_limit(120s)
  expect_never_ignored("{count}")
}

test "no number of times in words gets onto the calendar" {
  set_time_limit(120s)
  for count in counts_in_words { expect_never_ignored(count) }
}

test "a birthday that “is” on a date comes every year" {
  tom = "Tom's birthday is on March 3"
  expect name_of(tom) == "Tom's birthday"
  expect with_years(next_days(unread(tom), 4))
    == "March 3, 2027; March 3, 2028; March 3, 2029; March 3, 2030"

  ours = "our anniversary is June 12"
  expect name_of(ours) == "Our anniversary"
  expect with_years(next_days(unread(ours), 2)) == "June 12, 2027; June 12, 2028"
}

test "a party, or a birthday with a year, comes just once" {
  party = "Joan's birthday party is on May 4"
  expect name_of(party) == "Joan's birthday party"
    and with_years(next_days(unread(party), 2)) == "May 4, 2027"
  expect with_years(next_days(unread("Tom's birthday is on March 3, 2028"), 2)) == "March 3, 2028"
}

test "only a last word “is” or “are” is left out of a name" {
  (line, name) = each(
    ("bins are every Tuesday", "Bins"),
    ("Tom is staying from June 3 to June 7", "Tom is staying"),
    ("lunch is on Fridays with Ann", "Lunch is with Ann"),
    ("“ask how Ann is” on Mondays", "Ask how Ann is"),
    ("sell the car as-is on March 3", "Sell the car as-is"),
    ("dot the i's on March 3", "Dot the i's"),
    ("tennis on Mondays", "Tennis"),
    ("is on March 3", "?is on March 3"),
  )
  expect name_of(line) == name
}

const ways_to_join: List<Text> = [" is ", " are ", " IS ", ", is ", " is: ", " - is ", " is - "]

test "a verb between a name and its dates changes nothing" {
  name = each("bins", "Ann and Tom", "“Sunday roast”", "Tom’s 80th birthday", "what is left")
  when = each("on March 3", "tomorrow", "every other Tuesday", "at 9 on Fridays", "June 3 to 7")
  expect reading("{name} {when}") is :understood(_)
  for joiner in ways_to_join {
    expect reading("{name}{joiner}{when}") == reading("{name} {when}")
  }
}

type DayOfYear = Int where 0 <= it < 365

test "whatever is printed as a birthday or an anniversary comes every year" (number: DayOfYear) {
  set_time_limit(120s)
  date = days.short(day("2027-01-01") + number)
  for name in ["Tom's birthday", "our ANNIVERSARY", "“Mrs March’s birthday”", "Ann’s “birthday”"] {
    for joiner in ways_to_join + [" ", " on ", " is on "] {
      expect with_years(next_days(unread("{name}{joiner}{date}"), 2, from: day("2029-01-01")))
        == "{date}, 2029; {date}, 2030"
    }
  }
}

test "a bracket around words of the name keeps both ends" {
  (line, name) = each(
    ("dentist (Dr Patel) on March 3", "Dentist (Dr Patel)"),
    ("dentist on March 3 with Ann (bring forms)", "Dentist with Ann (bring forms)"),
    ("dentist on March 3 (with Ann)", "Dentist (with Ann)"),
    ("(new) dentist on March 3", "(New) dentist"),
    ("dentist (Dr Patel) is on March 3", "Dentist (Dr Patel)"),
    ("dentist (Dr Patel Jr.) on March 3", "Dentist (Dr Patel Jr.)"),
    ("dentist (Dr Patel, 3 pm) on March 3", "Dentist (Dr Patel)"),
    ("dentist (where Ann is) on March 3", "Dentist (where Ann is)"),
    ("take pill(s) daily", "Take pill(s)"),
  )
  expect name_of(line) == name
}

test "no other bracket is added to a name" {
  (line, name) = each(
    ("dentist (on March 3)", "Dentist"),
    ("dentist (March 3) with Ann", "Dentist with Ann"),
    ("dentist (on March 3 with Ann)", "Dentist with Ann"),
    ("Tom's birthday (is on March 3)", "Tom's birthday"),
    ("dentist () on March 3", "Dentist"),
    ("dentist (Dr Patel on March 3", "Dentist (Dr Patel"),
    ("dentist) on March 3", "Dentist"),
  )
  expect name_of(line) == name
}

// Each word of the name has a Z in it, apart from the "with" and "at" that join them on.
const lines_to_bracket: List<Text> = [
  "Zoe Zak Zed on Fridays",
  "Fridays Zoe “Zak” Zed",
  "Zoe Zak on Fridays with Zed Zia at noon at Zoo",
]

fn is_of_name(parts: [Str], at: Int) -> Bool {
  parts[at].has('Z') or (parts[at] is "with" | "at" and parts[at + 1].has('Z'))
}

// Each pair says which word a bracket opens before, and which it closes after.
fn bracketed(parts: [Str], pairs: [(Int, Int)]) -> List<Text> {
  List.filled_by(parts.size, at => {
    (opened, closed) = (pairs.count(it => it.0 == at), pairs.count(it => it.1 == at))
    "{"(".repeat(opened)}{parts[at]}{")".repeat(closed)}"
  })
}

fn is_balanced(name: Str) -> Bool {
  var depth = 0
  for byte in name.bytes {
    if byte == '(' { depth += 1 } else if byte == ')' { depth -= 1 }
    if depth < 0 { return false }
  }

  depth == 0
}

test "brackets around any words never leave half a pair, and change no word or date" (
  drawn: List<(u8, u8)>,
) {
  set_time_limit(120s)
  for plain in lines_to_bracket {
    parts = plain.words().list()
    pairs = drawn.first_items(4).map(it => {
      (a, b) = (it.0 % parts.size, it.1 % parts.size)
      (min(a, b), max(a, b))
    })

    typed = bracketed(parts, pairs)
    original = reminder_of(unread(plain))
    reminder = reminder_of(unread(typed.join(" ")))
    expect is_balanced(reminder.name)
    expect reminder.name.replace("(", "").replace(")", "") == original.name
    expect reminder.rule == original.rule and reminder.slots == original.slots

    // If they hold only words of the name, they're all printed just where she put them.
    places = List.filled_by(parts.size, at => at)
    if pairs.all(((first, last)) => places[first..=last].all(at => is_of_name(parts, at))) {
      printed = places.filter(at => is_of_name(parts, at)).map(at => typed[at]).join(" ")
      expect reminder.name == printed.replace("“", "").replace("”", "")
    }
  }
}

test "a condition that she stresses isn't taken as part of a name" {
  expect name_of("swim *not* Mondays") == "?*not*"
  expect name_of("swim on Mondays with Ann _except_ Lent") == "?_except_"
}

test "no mark of any kind around a condition hides it" {
  set_time_limit(120s)
  ascii = List.filled_by(94, at => Char(u8(33 + at)))
  others = ['«', '»', '‹', '„', '•', '¿', '\u{200b}', '\u{2009}', '\u{2011}', '\u{ad}', '🚫']
  for mark in ascii + others {
    if mark is '0'..='9' | 'a'..='z' | 'A'..='Z' | '"' { continue }
    for condition in ["not", "unless", "skip"] {
      for form in ["#@", "@#", "#@#", "##@##"] {
        line = "swim {form.replace("@", condition).replace("#", "{mark}")} Ann on Mondays"
        expect (line, name_of(line)[..1]) == (line, "?")
      }
    }
  }
}

expect name_of("noté *Ann* on Mondays") == "Noté *Ann*"
