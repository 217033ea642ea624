// What the tests of a line's wordings have in common. Lines are added on Friday, January 8, 2027.
import json
import ../reading/older_saves { OlderLine, older_save }
import ../reading/samples { reminder_of }
import ../rules/days { Day, Span }
import ../rules/helpers { day, january_8 }
import ../rules/holidays { Holidays }
import ./notebook { Line, Notebook }

pub fn added(text: Str, on: Day = january_8) -> Line { reopened(Line(text, on, Holidays {})) }

pub fn changed(line: Line, on: Day, text: Str) -> Line {
  reopened(line.reworded(text, on, Holidays {}))
}

fn reopened(line: Line) -> Line {
  var notebook = Notebook { lines: Map(), holidays: Holidays {} }
  _ = notebook.add(line)
  only_line_in(json.encode(notebook))
}

// A line as it was saved before each date had a role. She last changed it on `changed_on`.
pub fn saved_earlier(text: Str, changed_on: Str, settled: List<(Text, Text)>) -> Line {
  only_line_in(older_save(:before_roles, [OlderLine { text, changed_on, settled }]))
}

fn only_line_in(saved: Str) -> Line {
  (json.try_decode<Notebook>(saved) else panic("it reads back")).lines[1]
}

// Its days from `from` to `to`, as in "01-08..01-17 01-19", or else its flag. 2027 goes unsaid.
pub fn shown(line: Line, from: Str = "2026-01-01", to: Str = "2029-12-31") -> Text {
  if line.reading(Holidays {}) is :flagged(problem) { return problem.message }
  var runs = List<Span>()
  within = Span { first: day(from), last: day(to) }
  for date in line.schedule(reminder_of(line).rule, Holidays {}).during(within) {
    first = if runs.last()?.last == date.day - 1 { runs.pop()?.first } else { none }
    runs.push(Span { first: first else date.day, last: date.day })
  }

  runs
    .map(run => {
      first = days.date_of(run.first)
      if run.first == run.last { "{first}" } else { "{first}..{days.date_of(run.last)}" }
    })
    .join(" ")
    .replace("2027-", "")
}
