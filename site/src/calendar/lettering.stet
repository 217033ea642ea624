// Works out how words wrap in a day's box. The sheet is set in Arial or a face with the same
// widths, so this needs no browser, and the screen and the printer agree.

// Widths are in thousandths of the letter size. These are for ASCII, from the space on.
const widths = [
  278, 278, 355, 556, 556, 889, 667, 191, 333, 333, 389, 584, 278, 333, 278, 278,
  556, 556, 556, 556, 556, 556, 556, 556, 556, 556, 278, 278, 584, 584, 584, 556,
  1015, 667, 667, 722, 722, 667, 611, 778, 722, 278, 500, 667, 556, 833, 722, 778,
  667, 778, 722, 667, 611, 722, 667, 944, 667, 667, 611, 278, 278, 278, 469, 556,
  333, 556, 556, 500, 556, 556, 278, 556, 556, 222, 222, 500, 222, 833, 556, 556,
  556, 556, 333, 500, 278, 556, 500, 722, 500, 500, 500, 334, 260, 334, 584,
]

const soft_hyphen = "\u{ad}"
const unbroken_space = "\u{a0}"
const vowels = ascii_set("aeiouy")
const consonants = ascii_set("bcdfghjklmnpqrstvwxz")
const letters_kept_together = "ch ph sh th wh bl br cl cr dr fl fr gl gr pl pr tr"

pub data Wrapped { text: Text, lines: Size }

pub fn width(text: Str) -> Int {
  var total = 0
  for letter in text.chars { total += letter_width(letter) }
  total
}

// Outside ASCII, this errs on the wide side.
fn letter_width(letter: Char) -> Int {
  match letter {
    ' '..='~' => widths[Int(letter) - 32]
    '\u{a0}' => widths[0]
    '‘' | '’' => 222
    'Æ' | 'æ' | 'Œ' | 'œ' | 'Ŵ' => 1000
    'À'..='ſ' => 780
    else => 1250
  }
}

// Returns none if a word is too long for the box, even with a hyphen.
pub fn wrap(text: Str, room: Int) -> Wrapped? {
  var words = List<Text>(), lines: Size = 0, used = room
  for word in unbroken_parts(text, room) {
    if used + width(" {word}") <= room {
      used += width(" {word}")
      words.push(word)
    } else if width(word) <= room {
      lines += 1
      used = width(word)
      words.push(word)
    } else {
      at = try hyphen_place(word, room)
      lines += 2
      used = width(word[at..])
      words.push("{word[..at]}{soft_hyphen}{word[at..]}")
    }
  }

  Wrapped { text: words.join(" "), lines }
}

// These are the words, except that "7 pm" stays on one line if it can.
fn unbroken_parts(text: Str, room: Int) -> List<Text> {
  var parts = List<Text>()
  for word in text.words() {
    if word is "am" | "pm" and parts.last() is some(hour) and width("{hour} {word}") <= room {
      parts[parts.size - 1].add("{unbroken_space}{word}")
    } else {
      parts.push(word)
    }
  }

  parts
}

// A word is only broken once, and between consonants, as in "appoint-ment".
fn hyphen_place(word: Str, room: Int) -> Int? {
  for at in reverse 3..word.size - 3 {
    if starts_syllable(word, at) and width("{word[..at]}-") <= room and width(word[at..]) <= room {
      return at
    }
  }

  none
}

fn starts_syllable(word: [u8], at: Int) -> Bool {
  if not consonants.has(word[at]) or letters_kept_together.bytes.contains(word[at - 1..=at]) {
    return false
  }

  if letters_kept_together.bytes.contains(word[at..at + 2]) { return vowels.has(word[at + 2]) }
  consonants.has(word[at - 1]) and vowels.has(word[at + 1])
}
