// All that the page knows about its older saves.
//
// Before dates had roles, a line saved them in one map, under keys such as "tomorrow" and
// "until march 3", with a length's first day under "for". What those dates mean depends on how the
// line is read, so they stay as they are until it's next changed to words that are understood.
import ../rules/days { CalendarDay, Day }
import ./beats { Beat }
import ./date_lists
import ./dates { Date }
import ./kept { Kept, Memory, Role }
import ./reader { Context, Reader }
import ./runs { Run }

// This is empty unless the line was saved before dates had roles.
pub type OlderDates { by_key: Map<Text, CalendarDay> }

pub fn OlderDates.new() -> OlderDates { OlderDates { by_key: Map() } }

// A context is still written under its first names, so that every save has the one form.
pub data SavedContext {
  today: CalendarDay,
  counted_from: CalendarDay,
  settled: Map<Text, CalendarDay> = Map(),
  kept: List<Kept> = [],
  beat: Beat? = none,
}

const first_day_key = "for"

pub fn as_saved(context: Context) -> SavedContext {
  var settled = context.older_dates.by_key
  if context.memory.first_day is some(day) { settled[first_day_key] = day }
  SavedContext {
    today: context.today,
    counted_from: context.beat_from,
    settled,
    kept: context.memory.dates,
    beat: context.memory.beat,
  }
}

pub fn opened(take saved: SavedContext) -> Context {
  first_day = saved.settled.swap_remove(first_day_key)
  Context {
    today: saved.today,
    beat_from: saved.counted_from,
    memory: Memory { dates: saved.kept, first_day, beat: saved.beat },
    older_dates: OlderDates { by_key: saved.settled },
  }
}

// "Tomorrow" or "Friday" was saved under its own name, whatever its role.
pub fn relative_day(reader: Reader, words: Str) -> Day? {
  try reader.context.older_dates.by_key.get(words)
}

// The day of a date with no year. Of a run, only the last was saved.
pub fn loose_day(reader: Reader, role: Role, words: Str) -> Day? {
  key = key_for(role, words)
  try (reader.context.older_dates.by_key.get(key) else reader.recovered.by_key.get(key))
}

fn key_for(role: Role, words: Str) -> Text {
  match role {
    :start => "from {words}"
    :end => "until {words}"
    else => "on {words}"
  }
}

// "Except January 18, until March 1" was once read as one run, which gives the year of both the
// exception and the line's end. The reader has just passed the exception.
pub fn recover_swallowed_end(edit reader: Reader, left_out: Date, earliest: Day) {
  if reader.context.older_dates.by_key.is_empty() { return }
  var ahead = copy reader
  end = (date_lists.read_range_end(edit ahead, left_out) catch _ { none }) else return
  if end is :exact(_) { return }
  run = Run { from: left_out, to: end, purpose: :left_out, start: reader.at }
  span = run.new_span(ahead, earliest) catch _ { return }
  recover(edit reader, key_for(:exception, left_out.words()), span.first)
  recover(edit reader, key_for(:end, end.words()), span.last)
}

fn recover(edit reader: Reader, key: Str, day: Day) {
  _ = reader.recovered.by_key.get_or_insert(key, reader.on_calendar(day))
}
