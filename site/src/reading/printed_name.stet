// Makes the name that's printed. `places` says which of the line's words were read as the name.
import unicode
import ./reader { Reader }
import ./words

pub fn of(reader: Reader, places: [Int]) -> Text {
  named = without_verb(reader, places)
  var name = ""
  for at in named {
    word = reader.words[at]
    gap = if named.has(at - 1) { reader.line[reader.words[at - 1].to..word.from] } else { " " }
    name += "{gap}{reader.line[word.from..word.to]}"
  }

  tidied(name)
}

// In "bins are every Tuesday", the verb only joins the name to its dates.
fn without_verb(reader: Reader, places: [Int]) -> [Int] {
  last = places.last() else return places
  word = reader.words[last]

  // "I's" isn't the verb, and nor is the end of "as-is".
  is_verb = reader.line[word.from..word.to].lower_ascii() is "is" | "are"
  if not is_verb or reader.words.get(last - 1)?.to == word.from { return places }
  rest = places[..places.size - 1]
  if rest.last() is some(at) and reader.words[at].text == "-" {
    rest[..rest.size - 1]
  } else {
    rest
  }
}

fn tidied(name: Str) -> Text {
  var tidy = ""
  for letter in words.unquoted(name).words().list().join(" ").chars {
    tidy.push_char(if tidy.is_empty() { unicode.upper_char(letter) } else { letter })
  }

  tidy
}
