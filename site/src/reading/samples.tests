// What the tests of whole lines have in common. Lines are typed on Friday, January 8, 2027.
import ../rules/helpers { january_8 }
import ../rules/holidays { Holidays }
import ./reader { Context }
import ./restating
import ./sentence { Reading }

pub fn reading(line: Str) -> Reading { sentence.read(line, Context(january_8), Holidays {}) }

// The name and all that's said back, or else the words that were flagged.
pub fn said(line: Str) -> Text {
  match reading(line) {
    :understood(reminder) => "{reminder.name}: {restating.restate(reminder).join(" ")}"
    :flagged(problem) => "?{line[problem.from..problem.to]}"
  }
}

// The line as it is once she has touched one of the flag's buttons.
pub fn mended(line: Str, button: Int = 0) -> Text {
  :flagged(problem) = reading(line) else return "not flagged"
  problem.mended(line, problem.fixes[button])
}
