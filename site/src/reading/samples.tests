// What the tests of whole lines have in common. Lines are typed on Friday, January 8, 2027.
import ../calendar/entries
import ../calendar/notebook { Line }
import ../rules/days { Day }
import ../rules/helpers { january_8 }
import ../rules/holidays { Holidays }
import ./reader { Context }
import ./restating
import ./sentence { Reading, Reminder }

// A line that remembers nothing yet, as if it had been flagged when it was saved.
pub fn unread(text: Str, on: Day = january_8) -> Line { Line { text, context: Context(on) } }

pub fn reading(line: Str, on: Day = january_8) -> Reading {
  unread(line, on: on).reading(Holidays {})
}

pub fn reminder_of(line: Line) -> Reminder {
  match line.reading(Holidays {}) {
    :understood(reminder) => reminder
    :flagged(problem) => panic("“{line.text}” is flagged: {problem.message}")
  }
}

// A line's next dates, from `from` or else from the day that it was last typed.
pub fn next_days(line: Line, count: Size, from: Day? = none) -> List<Day> {
  plan = entries.plan_for(1, line, Holidays {}) else panic("“{line.text}” is flagged")
  plan.schedule.upcoming(from else line.context.today, count).map(next => next.day)
}

// The name and all that's said back, or else the words that were flagged.
pub fn said(line: Str) -> Text {
  match reading(line) {
    :understood(reminder) => "{reminder.name}: {restating.restate(reminder).join(" ")}"
    :flagged(problem) => "?{line[problem.from..problem.to]}"
  }
}

// The line as it is once she has touched one of the flag's buttons.
pub fn mended(line: Str, button: Int = 0) -> Text {
  :flagged(problem) = reading(line) else return "not flagged"
  problem.mended(line, problem.fixes[button])
}
