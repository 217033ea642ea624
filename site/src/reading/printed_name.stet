// Makes the name that's printed. `places` says which of the line's words were read as the name.
import unicode
import ./reader { Reader }
import ./words

pub fn of(reader: Reader, places: [Int]) -> Text {
  // This has a place for each byte of the line.
  var is_kept = List.filled(reader.line.size, false)
  for at in without_verb(reader, places) {
    from = if places.has(at - 1) { reader.words[at - 1].to } else { start_of(reader, at) }
    is_kept[from..reader.words[at].to].fill(true)
  }

  keep_brackets(reader, edit is_kept)
  tidied(kept_text(reader.line, is_kept))
}

// A dot falls between words, but the one in ".25 mg" belongs to its number.
fn start_of(reader: Reader, at: Int) -> Int {
  from = reader.words[at].from
  before = reader.line[..from].strip_suffix(".") else return from
  is_full_stop = before.ends_with(".") or reader.words.get(at - 1)?.to == before.size
  if reader.line[from].is_digit() and not is_full_stop { before.size } else { from }
}

// In "bins are every Tuesday", the verb only joins the name to its dates.
pub fn without_verb(reader: Reader, places: [Int]) -> [Int] {
  last = places.last() else return places
  word = reader.words[last]

  // "I's" isn't the verb, and nor is the end of "as-is".
  is_verb = reader.line[word.from..word.to].lower_ascii() is "is" | "are"
  if not is_verb or reader.words.get(last - 1)?.to == word.from { return places }

  // In "(where Ann is)", it joins nothing.
  next = reader.words.get(last + 1)?.from else reader.line.size
  if reader.line[word.to..next].has(')') { return places }

  rest = places[..places.size - 1]
  follows_dash = rest.last() is some(at) and reader.words[at].text == "-"
  if follows_dash { rest[..rest.size - 1] } else { rest }
}

// Brackets fall between words, so one at the edge of a name has to be fetched back.
fn keep_brackets(reader: Reader, edit is_kept: List<Bool>) {
  var unclosed = List<Int>()
  for at, byte in reader.line.bytes {
    if byte == '(' { unclosed.push(at) }
    if byte != ')' { continue }
    open = unclosed.pop() else continue
    inside = reader.words.filter(word => open < word.from < at)
    if not inside.is_empty() and inside.all(word => is_kept[word.from]) {
      is_kept[open..=at].fill(true)
    } else if is_kept[open] or is_kept[at] {
      // The dates share these brackets, as in "dentist (Dr Patel, March 3)".
      (is_kept[open], is_kept[at]) = (true, true)
    }
  }
}

// Whatever is left out becomes a space, unless it's just inside a bracket.
fn kept_text(line: Str, is_kept: [Bool]) -> Text {
  var text = "", from = 0
  for run in is_kept.chunks_by(it => it) {
    to = from + run.size
    if run[0] {
      text.add(line[from..to])
    } else if not line[..from].ends_with("(") and not line[to..].starts_with(")") {
      text.add(" ")
    }

    from = to
  }

  text
}

// The capital goes inside any bracket that the name begins with.
fn tidied(name: Str) -> Text {
  var tidy = "", has_capital = false
  for letter in words.unquoted(name).words().list().join(" ").chars {
    tidy.push_char(if has_capital { letter } else { unicode.upper_char(letter) })
    if letter != '(' { has_capital = true }
  }

  tidy
}
