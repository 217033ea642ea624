// Everything that she has written down. Lines are kept as she typed them, and read afresh.
import json { Json }
import ../reading/kept { Memory }
import ../reading/mending
import ../reading/reader { Context }
import ../reading/sentence { Reading, Reminder }
import ../rules/days { CalendarDay, Day }
import ../rules/holidays { Holidays }
import ../rules/rule { Rule }
import ../rules/schedule { Change, Changes, Schedule }
import ./kinds { Kind }
import ./skips { Skip, Skips }

pub data Line {
  text: Text,
  context: Context,
  // These two are none until she overrules the page's guess.
  kind: Kind? = none,
  chose_chart: Bool? = none,
  changes: Changes = Map(),
  skips: Skips = Set(),
  is_example: Bool = false,
}

pub data Notebook { lines: Map<u32, Line>, holidays: Holidays }
Notebook is Json

const examples: List<Text> = [
  "bins every other Tuesday, a day later after a holiday",
  "lunch with my niece on the last Friday except in August",
  "choir on the first and third Thursday at 7 pm",
  "market every other Saturday morning",
  "water the ferns every 5 days",
  "phone Tom on Sundays",
]

pub fn with_examples(today: CalendarDay, holidays: Holidays) -> Notebook {
  var notebook = Notebook { lines: Map(), holidays }
  for text in examples {
    notebook.lines[notebook.next_id()] = Line { ..Line(text, today, holidays), is_example: true }
  }

  notebook
}

pub fn Line.new(text: Str, today: CalendarDay, holidays: Holidays) -> Line {
  Line { text, context: Context(today) }.with_dates_kept(holidays)
}

pub fn Line.reading(self, holidays: Holidays) -> Reading {
  sentence.read(@text, @context, holidays)
}

pub fn Line.kind_for(self, reminder: Reminder) -> Kind { @kind else kinds.guess(reminder.name) }

pub fn Line.is_on_chart(self, reminder: Reminder) -> Bool {
  @chose_chart else (reminder.is_daily and @kind_for(reminder) != :visit)
}

pub fn Line.schedule(self, rule: Rule, holidays: Holidays) -> Schedule {
  Schedule { rule, holidays, changes: @changes }
}

// The same, less the dates on which she has skipped every time.
pub fn Line.schedule_left(self, reminder: Reminder, holidays: Holidays) -> Schedule {
  skips.applied(@skips, reminder.slots, @schedule(reminder.rule, holidays))
}

// New dates are read from today. Old ones keep their meaning, and "every other" keeps its beat.
pub fn Line.reworded(take self, text: Str, today: CalendarDay, holidays: Holidays) -> Line {
  claim result.text == text and result.context.beat_from == old @context.beat_from
  claim identical(result.changes, old @changes) and result.kind == old @kind
  claim identical(result.skips, old @skips) and result.chose_chart == old @chose_chart

  context = @context_for(text, today, holidays)
  Line { ..self, text, context, is_example: false }.with_dates_kept(holidays)
}

fn Line.context_for(self, text: Str, today: CalendarDay, holidays: Holidays) -> Context {
  // If it was flagged when it was saved, and is understood now, its dates aren't yet kept.
  if sentence.context_to_save(@text, @context, holidays) is some(context) {
    return Context { ..context, today }
  }

  is_too_long = max(@text.char_count(), text.char_count()) > sentence.most_letters
  if is_too_long { return Context { ..@context, today } }

  // A flagged line keeps its own day, unless she gives it a new date. Then the others need keeping.
  if today == @context.today or mending.adds_no_date(@text, text, @context) { return @context }
  had = @context.memory.dates
  found = mending.dates_in(@text, @context).filter(date => not had.has(date))
  Context { ..@context, today, memory: Memory { ..@context.memory, dates: had + found } }
}

fn Line.with_dates_kept(take self, holidays: Holidays) -> Line {
  if sentence.context_to_save(@text, @context, holidays) is some(context) { @context = context }
  self
}

// Moves or skips one occurrence, or with none, puts it back.
pub fn Line.change_one(edit self, usual: CalendarDay, change: Change?) {
  claim @changes.get(usual) == change
  claim identical(self, Line { ..old self, changes: @changes })

  // Every other occurrence stays exactly where it was, whatever the holidays are.
  claim every holidays: Holidays, other: CalendarDay {
    if (old self).reading(holidays) is :understood(reminder) {
      other == usual
        or @schedule(reminder.rule, holidays).day_for(other)
          == (old self).schedule(reminder.rule, holidays).day_for(other)
    }
  }

  match change {
    some(made) => @changes[usual] = made
    none => _ = @changes.swap_remove(usual)
  }
}

pub spec fn Line.differs_only_by(self, before: Line, skip: Skip) -> Bool {
  identical(self, Line { ..before, skips: @skips }) and every other: Skip {
    other == skip or @skips.has(other) == before.skips.has(other)
  }
}

// Skips one time of one date, or puts it back.
pub fn Line.set_skipped(edit self, skip: Skip, is_skipped: Bool) {
  claim @skips.has(skip) == is_skipped and @differs_only_by(old self, skip)

  if is_skipped { _ = @skips.add(skip) } else { _ = @skips.swap_remove(skip) }
}

// "Every other Tuesday" doesn't say which ones, so she may have to pick the others.
pub fn Line.count_from_a_week_later(edit self) {
  @context.beat_from += 7
  if edit @context.memory.beat is some(beat) { beat.put_back_a_week() }
}

// Her first line takes the place of the examples, so that none is ever printed as one of hers.
pub fn Notebook.add(edit self, take line: Line) -> u32 {
  claim @lines.get(result) == old line and @holidays == old @holidays

  // It never takes the place of one of her own.
  claim every id, earlier in old @lines {
    id != result and @lines.get(id) == if earlier.is_example { none } else { some(earlier) }
  }

  id = @next_id()
  @remove_examples()
  @lines[id] = line
  id
}

pub fn Notebook.has_examples(self) -> Bool { @lines.any((_, line) => line.is_example) }

pub fn Notebook.remove_examples(edit self) { @lines.retain((_, line) => not line.is_example) }

fn Notebook.next_id(self) -> u32 { (@lines.keys().max() else 0) + 1 }
