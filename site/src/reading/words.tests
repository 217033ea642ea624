fn texts(line: Str) -> Text { split(line).map(word => word.text).join("|") }

expect texts("  Bins, every OTHER Tuesday. ") == "bins|every|other|tuesday"
expect texts("10:30a.m. 2-4pm 3 o’clock") == "10:30|am|2|-|4|pm|3|oclock"
expect texts("Mon/Wed & 3rd 3/4 2027-03-04") == "mon|and|wed|and|3rd|3/4|2027-03-04"
expect texts("“Sunday roast” café \"open") == "|café|\"|open"
expect split("a, b c").map(word => word.follows_comma) == [false, true, false]

test "only spaces and punctuation fall between the words" (line: Text) {
  var at = 0, between = ""
  for word in split(line) {
    expect at <= word.from < word.to
    between.add(line[at..word.from])
    at = word.to
  }

  between.add(line[at..])
  for mark in spaces + pauses { between = between.replace(mark, "") }
  expect between == ""
}
