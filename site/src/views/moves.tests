// What becomes of a moved entry when its line changes. Today is Friday, January 8, 2027.
import test_tabs { BrowserTab, css, wait }
import ./steps { days_with, in_box, clock_on_january_8, open_with, reword, take_off_chart, touch }

with test_tabs
with Clock = clock_on_january_8()

// Shows March, with the 26th moved to the 25th.
fn open_with_move(line: Str = "cleaner on Fridays") -> BrowserTab {
  tab = open_with([line])
  if line.contains("every day") { take_off_chart(tab) }
  for _ in 0..2 { tab.click("Later") }
  touch(tab, 26)
  tab.click("A day earlier")
  tab
}

test "a moved entry stays when the day that it came from is ruled out" {
  tab = open_with_move()
  reword(tab, "cleaner on Fridays {each("except March 26 to 30", "until March 25")}")
  expect days_with(tab, "Cleaner") == [5, 12, 19, 25] and in_box(tab, 25) == ["Cleaner (moved)"]
  expect tab.texts(css(".changed p")) == ["Friday, March 26 is moved to Thursday, March 25."]
}

test "one that stays is in the next dates, and counts as a visit" {
  tab = open_with_move("lunch on Fridays")
  reword(tab, "lunch on Fridays starting March 19 until March 25")
  expect tab.texts(css(".line .next li"))
    == ["Friday, March 19", "Thursday, March 25 (moved from March 26)"]
  expect tab.texts(css(".quiet-note b")) == ["Quiet days: March 1 to 18, March 26 to 31."]
  tab.click("Later")
  expect days_with(tab, "Lunch").is_empty()
}

test "one that stays can be touched, moved and skipped" {
  tab = open_with_move()
  reword(tab, "cleaner on Fridays except March 26 to 30")
  touch(tab, 25)
  expect tab.texts(css(".which")) == ["Thursday, March 25 (moved from March 26)"]
  tab.click("A day earlier")
  expect days_with(tab, "Cleaner") == [5, 12, 19, 24]
  touch(tab, 24)
  tab.click("Skip it")
  expect days_with(tab, "Cleaner") == [5, 12, 19]
}

test "it stays when a daily line is given a start and an end" {
  tab = open_with_move("pills every day")
  reword(tab, "pills every day from March 24 to March 25")
  expect days_with(tab, "Pills") == [24, 25] and in_box(tab, 25) == ["Pills", "Pills (moved)"]
}

test "it stays when a monthly line is kept to one month" {
  when = each("on the last Friday", "on the 26th of every month")
  tab = open_with_move("cleaner {when}")
  touch(tab, 25)
  tab.type("Or pick a date:", "2027-04-02")
  tab.click("Move it")
  reword(tab, "cleaner {when}, only in April")
  expect in_box(tab, 2) == ["Cleaner (moved)"]
}

const gone = "“Cleaner”, moved to Thursday, March 25, has gone from the calendar."

fn is_told(tab: BrowserTab, news: Str) -> Bool { tab.has_text(css(".toast"), news) }

test "she's told when new words take a moved entry off, and Undo brings it back" {
  (words, left) = each(
    ("cleaner on Fridays except March 22 to 30", "5 12 19"),
    ("cleaner on Mondays", "1 8 15 22 29"),
  )
  tab = open_with_move()
  reword(tab, words)
  expect days_with(tab, "Cleaner").map(day => "{day}").join(" ") == left
  expect is_told(tab, "The line has been changed. {gone}")
  tab.click("Undo that")
  expect tab.texts(css(".line h3")) == ["cleaner on Fridays"]
  expect days_with(tab, "Cleaner") == [5, 12, 19, 25] and in_box(tab, 25) == ["Cleaner (moved)"]
}

test "putting one back on a day that's ruled out takes it off, and says so" {
  tab = open_with_move()
  reword(tab, "cleaner on Fridays {each("except March 26 to 30", "until March 25")}")
  expect not is_told(tab, "has gone")
  if each(true, false) {
    tab.click("Put back March 26")
  } else {
    touch(tab, 25)
    tab.click("A day later")
  }

  expect days_with(tab, "Cleaner") == [5, 12, 19] and tab.count(css(".changed")) == 0
  expect is_told(tab, "It can’t be on Friday, March 26, which your words rule out. {gone}")
  tab.click("Undo")
  expect in_box(tab, 25) == ["Cleaner (moved)"]
}

// March 26 is Good Friday.
test "she's told when a change of holidays takes one off" {
  tab = open_with_move("cleaner on Fridays except holidays and March 25")
  expect in_box(tab, 25) == ["Cleaner (moved)"]
  tab.click("Settings")
  tab.type("Where you live", "England and Wales")
  expect days_with(tab, "Cleaner") == [5, 12, 19]
  expect is_told(tab, "The holidays have been changed. {gone}")
}

test "its line goes on saying that it has gone, until its day is over" {
  tab = open_with_move()
  reword(tab, "cleaner on Mondays")
  tab.reload()
  expect tab.texts(css(".changed p"))
    == ["The entry moved from March 26 to Thursday, March 25 has gone from the calendar."]
}

test "one that's already over goes without a word" {
  tab = open_with(["cleaner on Fridays"])
  touch(tab, 8)
  tab.click("A day earlier")
  reword(tab, "cleaner on Mondays")
  expect days_with(tab, "Cleaner") == [4, 11, 18, 25]
  expect not is_told(tab, "has gone") and tab.count(css(".changed")) == 0
}

type Step =
  | rule_out_both
  | rule_out_old_day
  | other_weekday
  | keep_flagged
  | first_words
  | count_later
  | other_holidays
  | put_back
  | move_to_ruled_out
  | skip
  | remove
  | undo

// March 26 is 11 weeks from today.
const first_words = "cleaner every 11 weeks on Friday except holidays and March 27"

fn Step.is_offered(self, tab: BrowserTab) -> Bool {
  match self {
    :count_later => tab.is_visible("Count from a week later")
    :put_back => tab.is_visible("Put back March 26")
    :move_to_ruled_out | :skip => in_box(tab, 25).has("Cleaner (moved)")
    :other_holidays | :undo => true
    else => tab.is_visible("Change")
  }
}

fn Step.take_in(self, tab: BrowserTab) {
  match self {
    :rule_out_both => reword(tab, "{first_words} and March 22 to 26")
    :rule_out_old_day => reword(tab, "{first_words} and March 26")
    :other_weekday => reword(tab, "cleaner on Mondays")
    :keep_flagged => {
      reword(tab, "cleaner most Fridays")
      tab.click("Keep it to fix later")
    }
    :first_words => reword(tab, first_words)
    :count_later => tab.click("Count from a week later")
    :other_holidays => {
      tab.click("Settings")
      tab.type("Where you live", "England and Wales")
      tab.type("Its name", "Town fair")
      tab.type("Its date", "2027-03-25")
      tab.click("Add the holiday")
      tab.click("Done")
    }
    :put_back => tab.click("Put back March 26")
    :move_to_ruled_out => {
      touch(tab, 25)
      tab.type("Or pick a date:", "2027-03-27")
      tab.click("Move it")
    }
    :skip => {
      touch(tab, 25)
      tab.click("Skip it")
    }
    :remove => tab.click("Remove")
    :undo => tab.click("Undo")
  }
}

fn is_on_calendar(tab: BrowserTab) -> Bool {
  [25, 26, 27].any(day => in_box(tab, day).any(entry => entry.starts_with("Cleaner")))
}

test "whatever she does, she's told just when a moved entry leaves the calendar" {
  set_time_limit(120s)
  tab = open_with_move(line: first_words)
  earlier: List<Step> = each([], [:rule_out_old_day], [:other_weekday, :first_words])
  for step in earlier + [each(Step.all)] {
    if not step.is_offered(tab) { continue }
    was_there = is_on_calendar(tab)
    wait(20s)
    step.take_in(tab)
    expect (step, tab.texts(css(".toast")).any(news => news.contains(gone)))
      == (step, was_there and not is_on_calendar(tab))
  }
}

test "every date that goes is named, in order, and today's is among them" {
  tab = open_with_move()
  tab.click("This month")
  touch(tab, 15)
  tab.type("Or pick a date:", "2027-01-08")
  tab.click("Move it")
  reword(tab, "cleaner on Mondays")
  expect is_told(
    tab,
    "“Cleaner”, moved to Friday, January 8 and Thursday, March 25, has gone from the calendar.",
  )
}
