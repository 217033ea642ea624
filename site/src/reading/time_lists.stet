// Reads a list of times, such as "at 8am, 2pm and 8pm" or "morning and evening". Whatever looks
// like one of its times is gathered first, so that one that can't be used is flagged, and isn't
// left to become part of the name.
import ./reader { Place, Problem, Reader }
import ./slots { most_a_day }
import ./times { Time }
import ./timing
import ./vocabulary

pub type Listed { pub readonly times: List<Time>, pub readonly place: Place }
  claim 1 <= @times.size <= most_a_day and @times.all_distinct(time => time)

pub spec fn Listed.has_clock_time(self) -> Bool {
  any time in @times { times.is_by_the_clock(time) }
}

// Figures with no mark could be a dose or a day, and "bedtime" is no time that the page knows.
type Meaning = time(Time) | unmarked(Time) | vague

// Its words are `from..to`.
data Item { meaning: Meaning, from: Int, to: Int, follows_and: Bool = false }

// An hour is only taken for a time in a line that has a mark.
spec fn Meaning.is_marked(self, reader: Reader) -> Bool {
  self is not :time(:at(_) | :between(_, _)) or any word in reader.words { times.is_mark(word) }
}

// `could_be_name` says that these words may be part of a name, as in "morning and evening pills".
pub fn read_list(edit reader: Reader, could_be_name: Bool) -> Listed? {
  claim if succeeds and result is some(listed) and listed.has_clock_time() {
    any word in reader.words { times.is_mark(word) }
  }

  // No hour in a list is left to a guess, and none is a range.
  claim if succeeds and result is some(listed) {
    every time in listed.times {
      time is :during(_) or (time is :at(clock) and clock.half is not none)
    }
  }

  start = reader.at
  ends_name = reader.pass.parts_at == start
  items = try if ends_name {
    read_parts(edit reader)
  } else {
    read_items(edit reader, could_be_name)
  }

  var found = List<Time>()
  for at, item in items {
    invariant found.size == at and found.all_distinct(time => time)
    invariant every time in found {
      time is :during(_)
        or (time is :at(clock)
          and clock.half is not none
          and any word in reader.words { times.is_mark(word) })
    }

    reader.at = item.to
    time = item.known_time(reader, items)
    if found.has(time) {
      fail item.problem(reader, "This time is here twice. Take one out, or check its am or pm.")
    }

    found.push(time)
  }

  if found.size > most_a_day {
    fail reader.problem(start, "A line can have up to six times. Put the rest on another line.")
  }

  refuse_hour_of_part(reader, items, found)
  place = reader.place(start)

  // In "walks morning and evening are on Mondays", the verb only joins the name to its dates.
  if ends_name { reader.accept("is|are|- is|- are") }
  Listed { times: found, place }
}

fn read_items(edit reader: Reader, could_be_name: Bool) -> List<Item>? {
  claim if succeeds and result is some(items) {
    not items.is_empty() and every item in items { item.meaning.is_marked(reader) }
  }

  if not reader.pass.allows_several { return none }
  var items: List<Item> = [try read_item(edit reader, [])]

  // One too many is enough to flag, and a name is looked at from each of its words.
  while items.size <= most_a_day
      and reader.attempt((edit it) => read_joined(edit it, items)) is some(next) {
    invariant every item in items { item.meaning.is_marked(reader) }

    items.push(next)
  }

  if not is_list(items) or (could_be_name and is_name(reader, items)) { none } else { items }
}

// Where they begin, if the name ends with two or more parts of the day before the dates at
// `dates_at`, and they aren't the whole of it. `name` has the places of its words.
pub fn parts_ending_name(take ahead: Reader, name: [Int], dates_at: Int) -> Int? {
  before_dates = name.filter(at => at < dates_at)
  end = (try before_dates.last()) + 1
  for from in before_dates {
    ahead.at = from
    if read_parts(edit ahead) is none or ahead.at != end { continue }
    return if end - from == name.size { none } else { from }
  }

  none
}

// Two or more parts of the day. Any "at bedtime" before them is gathered too, to be flagged.
fn read_parts(edit reader: Reader) -> List<Item>? {
  claim if result is some(items) {
    items.size >= 2 and every item in items { item.meaning is :time(:during(_)) | :vague }
  }

  var items: List<Item> = [try read_part(edit reader, false)]
  while reader.attempt(read_joined_part) is some(next) { items.push(next) }
  [.., one, other] = items else return none
  if (one.meaning, other.meaning) is (:time(_), :time(_)) { items } else { none }
}

// The bracket in "quiz night (afternoon)" joins nothing.
fn read_joined_part(edit reader: Reader) -> Item? {
  follows_and = reader.accept("and")
  if not follows_and and not reader.has_real_comma_before(reader.at) { return none }
  read_part(edit reader, follows_and)
}

fn read_part(edit reader: Reader, follows_and: Bool) -> Item? {
  from = reader.at
  meaning: Meaning = if accept_vague_time(edit reader) {
    :vague
  } else {
    :time(:during(try times.read_part(edit reader)))
  }

  Item { meaning, from, to: reader.at, follows_and }
}

// "Every morning, at 8am" is one time, and so is "in room 6, 2pm".
fn is_list(items: [Item]) -> Bool {
  if items is [first, second] and not second.follows_and {
    return (first.meaning, second.meaning) is (:time(a), :time(b)) and a.narrowed_to(b) is none
  }

  items.size > 1 and items.any(item => item.meaning is :time(_))
}

fn is_name(reader: Reader, items: [Item]) -> Bool {
  (first, second) = (items[0], items[1])
  match first.meaning {
    // "Room 6, at 2pm and 8pm"
    :unmarked(_) => not second.follows_and and reader.words[second.from].text is "at" | "in"
    // "Coffee morning at 10am and 2pm"
    :time(:at(_)) => times.part_named(reader.words[first.from].text) is not none
    else => items.all(item => item.meaning is not :time(:at(_))) and runs_on(copy reader)
  }
}

// Whether the next word could only be more of a name.
fn runs_on(take ahead: Reader) -> Bool {
  is_set_off = ahead.is_done() or ahead.follows_comma()
  if is_set_off or ahead.peek() is "and" | "but" | "with" | "at" | "-" { return false }
  timing.read_clause(edit ahead) is none
}

fn read_joined(edit reader: Reader, earlier: [Item]) -> Item? {
  claim if succeeds and result is some(item) { item.meaning.is_marked(reader) }

  follows_and = reader.accept("and")
  if not follows_and and not reader.follows_comma() { return none }

  // "Every morning and every evening"
  lead = reader.words.get(earlier[0].from - 1)?.text else ""
  is_led_again = lead is "every" | "each" and reader.accept(lead)
  if is_led_again and times.part_named(reader.peek()) is none { return none }

  // A comma may just as well end the list, as in "at 9am and 5pm, 12 March".
  if not follows_and and is_other_clause_next(copy reader) { return none }
  item = try read_item(edit reader, earlier)
  is_clock = item.meaning is :time(:at(_) | :between(_, _))
  if not follows_and and not is_clock and runs_on(copy reader) { return none }
  Item { ..item, follows_and }
}

fn is_other_clause_next(take ahead: Reader) -> Bool {
  timing.read_clause(edit ahead) is some(clause) and clause is not :time(_)
}

fn read_item(edit reader: Reader, earlier: [Item]) -> Item? {
  from = reader.at
  meaning = try read_meaning(edit reader, earlier)
  Item { meaning, from, to: reader.at }
}

fn read_meaning(edit reader: Reader, earlier: [Item]) -> Meaning? {
  claim if succeeds and result is some(meaning) { meaning.is_marked(reader) }

  from = reader.at
  if reader.attempt(times.read_part) is some(part) {
    // The 8 of "morning and evening at 8" may be meant for both.
    is_shared = earlier.last()?.meaning is some(:time(:during(_)))
    return :time(
      reader.attempt((edit it) => with_hour(edit it, :during(part), is_shared)) else :during(part)
    )
  }

  if reader.attempt(times.read_time) is some(time) {
    return :time(reader.attempt((edit it) => with_part(edit it, time)) else time)
  }

  if accept_vague_time(edit reader) { return :vague }
  figures = Time.at(try times.read_clock(edit reader))
  first = earlier.first() else return :unmarked(figures)
  time = reader.attempt((edit it) => with_part(edit it, figures)) else figures
  if is_served_by_at(reader, first, from) { :time(time) } else { :unmarked(time) }
}

fn with_hour(edit reader: Reader, part: Time, is_shared: Bool) -> Time? {
  if reader.follows_comma() { return none }
  :at(clock) = try times.read_time(edit reader) else return none
  if is_shared and clock.half is none { none } else { part.narrowed_to(:at(clock)) }
}

fn with_part(edit reader: Reader, time: Time) -> Time? {
  if reader.follows_comma() { return none }
  time.narrowed_to(:during(try times.read_part(edit reader)))
}

fn accept_vague_time(edit reader: Reader) -> Bool {
  start = reader.at
  has_lead = reader.accept("at|with|before|after")
  is_vague = reader.accept("midnight|bedtime|lunchtime|teatime|dinnertime|suppertime")
    or (has_lead and reader.accept("breakfast|lunch|tea|dinner|supper|bed"))
  if not is_vague { reader.at = start }
  is_vague
}

// A list's "at" also marks the figures from `from` up to here, if they're written like its first,
// as in "at 08.00 and 20.00". So it does in "at 8am and 6 in the evening", but "2 at night" may be
// a dose.
fn is_served_by_at(reader: Reader, first: Item, from: Int) -> Bool {
  if reader.words[first.from].text != "at" { return false }
  figures = reader.words[from].text
  if figures.has('.') and reader.words[first.from + 1].text.has('.') { return true }
  could_be_dose = vocabulary.count(figures) is some(1..=4)
  ends_with_part(reader, reader.at) and (not could_be_dose or ends_with_part(reader, first.to))
}

fn ends_with_part(reader: Reader, to: Int) -> Bool {
  times.part_named(reader.words[to - 1].text) is not none
    and reader.words.get(to - 2)?.text is some("the" | "at")
}

// The reader has just passed this item.
fn Item.known_time(self, reader: Reader, items: [Item]) -> Time {
  claim if succeeds {
    (result is :during(_) and @meaning == :time(result))
      or (result is :at(known) and known.half is not none and @meaning is :time(:at(_)))
  }

  typed = reader.typed(@from)
  match @meaning {
    :time(:during(part)) => :during(part)
    :time(:between(_, _)) | :unmarked(:between(_, _)) => fail @problem(
      reader,
      "A list of times can’t have a range in it. Give just its start, or a line of its own.",
    )
    :time(:at(clock)) => {
      known = clock.by_its_zero(@without_others(reader, items), @from, @to)
      if known.half is none { fail @needs_half(reader) }
      :at(known)
    }
    :unmarked(:at(clock)) if clock.half is none => fail @needs_half(reader)
    :unmarked(_) => fail @problem(
      reader,
      "If “{typed}” is a time of day, put “at” before it. {if_it_isnt}",
      fixes: if runs_on(copy reader) { [] } else { ["at {typed}"] },
    )
    :vague => fail @problem(
      reader,
      "I don’t know when “{typed}” is. Give it by the clock, like “at 10 pm”. {if_it_isnt}",
    )
  }
}

const if_it_isnt = "If it isn’t one of the times, move it away from them."

// The "evening" of "at 08:00 and in the evening" says nothing about the 08:00.
fn Item.without_others(self, take reader: Reader, items: [Item]) -> Reader {
  for other in items {
    if other.from == @from { continue }
    for edit word in reader.words[other.from..other.to] { word.text = "" }
  }

  reader
}

fn Item.needs_half(self, reader: Reader) -> Problem {
  typed = reader.typed(@from)
  @problem(
    reader,
    "In a list of times, “{typed}” needs its own am or pm. {if_it_isnt}",
    fixes: if runs_on(copy reader) { [] } else { ["{typed} am", "{typed} pm"] },
  )
}

fn Item.problem(self, reader: Reader, message: Str, fixes: List<Text> = []) -> Problem {
  Reader { ..reader, at: @to }.problem(@from, message, fixes: fixes)
}

// "Morning and evening, at 8am and 8pm" mustn't become four doses.
fn refuse_hour_of_part(reader: Reader, items: [Item], found: [Time]) {
  for cut, item in items {
    if item.follows_and { continue }
    for before in found[..cut] {
      for after in found[cut..] {
        (:during(part), :at(clock)) | (:at(clock), :during(part)) = (before, after) else continue
        if not part.holds(clock) { continue }
        message = "“{Time.at(clock).on_calendar()}” is {part.in_words} too. If they’re one time, leave out “{part.name}”, or put it in quotation marks if it’s part of the name. If they’re two, join them with “and”."
        fail reader.problem(items[0].from, message)
      }
    }
  }
}
