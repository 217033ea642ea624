import ../rules/helpers { day, march_1 }
import ./date_lists { read_spans }
import ./reader { Context }

fn read(line: Str, context: Context = Context(march_1)) -> Text {
  var reader = Reader(line, context)
  spans = (read_spans(edit reader, context.today, :named) catch problem { return problem.message })
    else return "no date"
  if not reader.is_done() { return "stopped at {reader.peek()}" }
  spans
    .map(span => {
      first = days.date_of(span.first)
      if span.first == span.last { "{first}" } else { "{first}..{days.date_of(span.last)}" }
    })
    .join(" ")
}

test "a date can be written in many ways" {
  expect read(
    each(
      "March 3",
      "3 march",
      "the 3rd of March",
      "Mar. 3rd, 2027",
      "Wednesday, March the third",
      "2027-03-03",
      "this Wednesday",
    )
  ) == "2027-03-03"
}

test "without a year, it's the next such date" {
  expect read("March 1") == "2027-03-01"
  expect read("February 28") == "2028-02-28"
  expect read("February 29") == "2028-02-29"
}

test "lists and runs share their month" {
  expect read("March 3, 10 and April 2") == "2027-03-03 2027-03-10 2027-04-02"
  expect read("the 3rd and 10th of May") == "2027-05-03 2027-05-10"
  expect read("June 3-7") == "2027-06-03..2027-06-07"
  expect read("3 to 7 June 2028") == "2028-06-03..2028-06-07"
}

test "a run may cross New Year, or have begun already" {
  expect read("December 20 to January 3") == "2027-12-20..2028-01-03"
  expect read("February 25 to March 5") == "2027-02-25..2027-03-05"
}

test "a date that's wrong or could be two dates is refused" {
  expect read("April 31") == "There’s no such day in April."
  expect read("February 29, 2027") == "There’s no such day in February."
  expect read("Tuesday March 3") == "March 3, 2027 is a Wednesday, not a Tuesday."
  expect read("June 7 to 3") == "These dates end before they begin."
  expect read("March 3 9999") == "That’s too far away for this calendar."
  expect read("May 3 and 10, 2028") == "Give each of these dates its year, or leave the year out."
  expect read("next Friday") == "People mean different days by “next Friday”. Which is it?"
  expect read("3/4") == "no date"
}

expect read("March 3, 4 pm") == "stopped at 4"

test "a date keeps the meaning that it had when it was typed" {
  var first = Reader("tomorrow and March 9", Context(march_1))
  _ = read_spans(edit first, march_1, :named)
  later = Context { today: day("2027-08-01"), beat_from: march_1, memory: first.to_remember }
  expect read("tomorrow and March 9 and 10", context: later) == "2027-03-02 2027-03-09 2028-03-10"
}
