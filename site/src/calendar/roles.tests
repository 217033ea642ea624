// The same words in another part of a line. These lines are added on Friday, January 8, 2027.
import ../reading/samples { reminder_of }
import ../rules/days { Day }
import ../rules/helpers { day, january_8 }
import ../rules/rule { Rule }
import ./wordings { added, changed, saved_earlier, shown }

const january_20 = day("2027-01-20")

test "words are read from the day that they're given a role, and keep their date in it" {
  (before, after, meant) = each(
    ("starting tomorrow", "except tomorrow", "01-01..01-20 01-22..01-31"),
    ("starting tomorrow", "starting tomorrow except tomorrow", "01-09..01-20 01-22..01-31"),
    ("starting Monday", "starting Monday until Monday", "01-11..01-25"),
    ("starting Monday", "until Monday", "01-01..01-25"),
    ("starting Monday", "starting Monday except this Monday", "01-11..01-24 01-26..01-31"),
    ("except tomorrow", "except tomorrow", "01-01..01-08 01-10..01-31"),
  )
  line =
    changed(added("warfarin every day {before}"), january_20, "warfarin 5 mg every day {after}")
  expect shown(line, from: "2027-01-01", to: "2027-01-31") == meant
}

test "so they are if the line was kept to fix later" {
  kept = added("warfarin every day starting tomorrow or so")
  (after, meant) = each(
    ("except tomorrow", "01-01..01-20 01-22..01-31"),
    ("starting tomorrow except tomorrow", "01-09..01-20 01-22..01-31"),
  )
  line = changed(kept, january_20, "warfarin every day {after}")
  expect shown(line, from: "2027-01-01", to: "2027-01-31") == meant
}

test "so they are if it was saved before dates had roles" {
  saved = saved_earlier("warfarin every day starting tomorrow", "2027-01-08", [
    ("tomorrow", "2027-01-09"),
  ])
  expect shown(saved, to: "2027-01-31") == "01-09..01-31"
  line = changed(saved, january_20, "{saved.text} except tomorrow")
  expect shown(line, to: "2027-01-31") == "01-09..01-20 01-22..01-31"
}

type Words = today | tomorrow | this_tuesday | march_3
type Use = named | start | end | exception
type DaysLater = Int where 1 <= it <= 500

// A line has one use of the words, and may also leave out the day that they name.
data Wording { use: Use, also_excepted: Bool }

fn Wording.uses(self) -> List<Use> {
  if @also_excepted and @use is :start | :end { [@use, :exception] } else { [@use] }
}

fn Wording.text(self, words: Words) -> Text {
  said = if words == :march_3 { "March 3" } else { words.name.replace("_", " ") }
  clauses = @uses().map(use => match use {
    :named => "on {said}"
    :start => "starting {said}"
    :end => "until {said}"
    :exception => "except {said}"
  })

  "pills {if @use == :named { "" } else { "daily " }}{clauses.join(", ")}"
}

// Turns the pages of a diary until it comes to the day.
fn Words.next_from(self, first: Day) -> Day {
  var found = if self == :tomorrow { first + 1 } else { first }
  while (self == :this_tuesday and days.weekday_of(found) != :tuesday)
      or (self == :march_3 and days.short(found) != "March 3") {
    found += 1
  }

  found
}

fn day_in(rule: Rule, use: Use) -> Day? {
  match use {
    :named => if rule.pattern is :dates([span]) { span.first } else { none }
    :start => rule.first
    :end => rule.last
    :exception => if rule.exceptions is [:dates([span])] { span.first } else { none }
  }
}

test "through any rewordings, each use of a date means what it did on the day that it was added" (
  words: Words,
  steps: List<(Wording, DaysLater)>,
  was_flagged: Bool,
) {
  set_time_limit(120s)
  var line = added(""), now = january_8, meant = Map<Use, Day>()
  for at, (wording, later) in steps.first_items(6) {
    now += later
    meant.retain((use, _) => wording.uses().has(use))
    for use in wording.uses() {
      from = match (words, use) {
        (:march_3, :start) => now - 60
        (:march_3, :exception) => max(now, meant.get(:start) else now)
        else => now
      }

      _ = meant.get_or_insert(use, words.next_from(from))
    }

    // A flagged line's bare date has no sure role, since the word before it may be the slip.
    if at == 0 and was_flagged and wording.use != :named {
      line = changed(line, now, "{wording.text(words)}, maybe")
      continue
    }

    line = changed(line, now, wording.text(words))
    for use, day in meant {
      expect (line.text, day_in(reminder_of(line).rule, use)) == (line.text, some(day))
    }
  }
}
