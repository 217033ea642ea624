fn wrapped(text: Str, room: Int = 5400) -> Text {
  result = wrap(text, room) else return "too wide"
  "{result.lines}: {result.text.replace(soft_hyphen, "-")}"
}

expect width("Bins") == 667 + 222 + 556 + 500
expect wrapped("Bins", room: 1945) == "1: Bins" and wrapped("Bins", room: 1944) == "too wide"
expect wrapped("Lunch with my niece") == "2: Lunch with my niece"
expect wrapped("Eye appointment") == "3: Eye appoint-ment"
expect wrapped("Choir, 7 pm", room: 3500) == "2: Choir, 7{unbroken_space}pm"
expect wrapped("Thanksgiving") == "2: Thanks-giving"
expect wrapped("Physiotherapy") == "2: Physio-therapy"

fn plain(text: Str) -> Text { text.replace(soft_hyphen, "").replace(unbroken_space, " ") }

test "wrapping loses no word" (text: Text, room: u16) {
  if wrap(text, room) is some(result) {
    expect plain(result.text) == plain(text.words().list().join(" "))
  }
}

// Sets the text as a browser would, if it only used a hyphen where it had to.
fn lines_when_set(text: Str, room: Int) -> List<Text> {
  var lines = List<Text>()
  for word in text.split(' ') {
    (start, rest) = word.cut_text(soft_hyphen)
    if rest is some(ending) {
      lines += ["{start}-", "{ending}"]
    } else if lines.last() is some(line) and width("{line} {word}") <= room {
      lines[lines.size - 1] = "{line} {word}"
    } else {
      lines.push(word)
    }
  }

  lines
}

const sample_words: List<Text> = [
  "a", "7", "pm", "Tom", "with", "lunch,", "café", "WWW", "appointment", "physiotherapy",
]

test "the lines that are counted are the lines that it takes, and none is too wide" (
  picks: List<u8>,
) {
  text = picks.map(pick => sample_words[pick % sample_words.size]).join(" ")
  for room in 3000..7000 by 250 {
    result = wrap("Tea {text}", room) else continue
    lines = lines_when_set(result.text, room)
    expect lines.size == result.lines and lines.all(line => width(line) <= room)
  }
}

test "a joined letter is as wide as Arial sets it" {
  expect width("Œ") >= 1000 and width("Æ") >= 1000 and width("œ") >= 944 and width("æ") >= 889
}
