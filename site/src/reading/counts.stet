// Reads how many times a day something comes, from "twice a day" to "6 times daily".
import ./reader { Reader }
import ./slots { Count, Counted }
import ./vocabulary

pub fn read_count(edit reader: Reader) -> Counted? {
  if not reader.pass.allows_several { return none }
  refuse_hours(copy reader)
  start = reader.at
  number = try read_number(edit reader)
  if not reader.accept("a day|per day|each day|every day|daily") { return none }
  count = Count.of(number) else fail reader.problem(
    start,
    "I can count from “twice a day” to “6 times a day”. For once, write “every day”, and for more, use two lines.",
  )

  Counted { count, place: reader.place(start) }
}

fn read_number(edit reader: Reader) -> Int? {
  if reader.accept("twice") { return 2 }
  number = try vocabulary.count(reader.peek())
  reader.at += 1
  if reader.accept("times") { number } else { none }
}

fn refuse_hours(take ahead: Reader) {
  start = ahead.at
  if not ahead.accept("every") or not vocabulary.is_count(ahead.peek()) { return }
  ahead.at += 1
  if not ahead.accept("hours") { return }
  fail ahead.problem(
    start,
    "I can’t count hours. List the times, like “at 6am, 2pm and 10pm”, or write “3 times a day”.",
  )
}
