fn wrapped(text: Str, room: Int = 5400) -> Text {
  result = wrap(text, room) else return "too wide"
  "{result.lines}: {result.text.replace(soft_hyphen, "-")}"
}

expect width("Bins") == 667 + 222 + 556 + 500
expect wrapped("Bins", room: 1945) == "1: Bins" and wrapped("Bins", room: 1944) == "too wide"
expect wrapped("Lunch with my niece") == "2: Lunch with my niece"
expect wrapped("Eye appointment") == "3: Eye appoint-ment"
expect wrapped("Choir, 7 pm", room: 3500) == "2: Choir, 7{unbroken_space}pm"
expect wrapped("Thanksgiving") == "2: Thanks-giving"
expect wrapped("Physiotherapy") == "2: Physio-therapy"

fn plain(text: Str) -> Text { text.replace(soft_hyphen, "").replace(unbroken_space, " ") }

test "wrapping loses no word" (text: Text, room: u16) {
  if wrap(text, room) is some(result) {
    expect plain(result.text) == plain(text.words().list().join(" "))
  }
}
