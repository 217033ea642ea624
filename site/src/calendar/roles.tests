// The same words in another part of a line. These lines are added on Friday, January 8, 2027.
import ../rules/helpers { day }
import ./wordings { added, changed, shown }

const january_20 = day("2027-01-20")

test "words are read from the day that they're given a role, and keep their date in it" {
  (before, after, meant) = each(
    ("starting tomorrow", "except tomorrow", "01-01..01-20 01-22..01-31"),
    ("starting tomorrow", "starting tomorrow except tomorrow", "01-09..01-20 01-22..01-31"),
    ("starting Monday", "starting Monday until Monday", "01-11..01-25"),
    ("starting Monday", "until Monday", "01-01..01-25"),
    ("starting Monday", "starting Monday except this Monday", "01-11..01-24 01-26..01-31"),
    ("except tomorrow", "except tomorrow", "01-01..01-08 01-10..01-31"),
  )
  line =
    changed(added("warfarin every day {before}"), january_20, "warfarin 5 mg every day {after}")
  expect shown(line, from: "2027-01-01", to: "2027-01-31") == meant
}

test "so they are if the line was kept to fix later" {
  kept = added("warfarin every day starting tomorrow or so")
  (after, meant) = each(
    ("except tomorrow", "01-01..01-20 01-22..01-31"),
    ("starting tomorrow except tomorrow", "01-09..01-20 01-22..01-31"),
  )
  line = changed(kept, january_20, "warfarin every day {after}")
  expect shown(line, from: "2027-01-01", to: "2027-01-31") == meant
}
