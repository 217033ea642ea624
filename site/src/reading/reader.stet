// Steps through a line's words, looks up what it remembers, and reports what isn't understood.
import ../rules/days { CalendarDay, Day }
import ./beats { Beat }
import ./kept { Kept, Memory, Purpose, Role }
import ./older_saves { OlderDates, SavedContext }
import ./passes { Pass }
import ./vocabulary
import ./words { Word }

// "Every other" is counted from `beat_from`, unless the line says when it starts, or already has
// a beat.
pub data Context {
  today: CalendarDay,
  beat_from: CalendarDay,
  memory: Memory = Memory {},
  older_dates: OlderDates = OlderDates(),
}

pub Context is StandIn {
  fn stand_in(self) -> SavedContext { older_saves.as_saved(self) }
  fn from_stand_in(take value: SavedContext) -> Context? { older_saves.opened(value) }
}

// The context of a line that's first typed today.
pub fn Context.new(today: CalendarDay) -> Context { Context { today, beat_from: today } }

// The bytes `from..to` of a line, to point at if they turn out not to go with the rest.
pub data Place { from: Int, to: Int }

// The words at fault are the bytes `from..to`, and each fix is something to put in their place.
pub data Problem { from: Int, to: Int, message: Text, fixes: List<Text> = [] }

pub data Reader {
  line: Text,
  words: List<Word>,
  context: Context,
  at: Int = 0,
  pass: Pass,
  // What this wording uses, which replaces the context's memory when the line is saved.
  to_remember: Memory = Memory {},
  // Only older_saves.stet uses these.
  recovered: OlderDates = OlderDates(),
}

pub fn Place.problem(self, message: Str, fixes: List<Text> = []) -> Problem {
  Problem { from: @from, to: @to, message, fixes }
}

pub fn Problem.mended(self, line: Str, fix: Str) -> Text { "{line[..@from]}{fix}{line[@to..]}" }

pub fn Reader.new(line: Str, context: Context) -> Reader {
  Reader { line, words: words.split(line), context, pass: Pass { exceptions_from: context.today } }
}

pub fn Reader.is_done(self) -> Bool { @at >= @words.size }

pub fn Reader.peek(self, ahead: Int = 0) -> Text { @words.get(@at + ahead)?.text else "" }

pub fn Reader.follows_comma(self) -> Bool { @words.get(@at)?.follows_comma else false }

// `follows_comma` also takes a bracket, a colon and the like for one.
pub fn Reader.has_real_comma_before(self, at: Int) -> Bool { @marks_before(at).has(',') }

fn Reader.marks_before(self, at: Int) -> Text {
  (some(before), some(word)) = (@words.get(at - 1), @words.get(at)) else return ""
  @line[before.to..word.from]
}

// "Except January 18, until March 1" has the line's end, but "except from January 18, until March
// 1" is a run. The reader has just passed an item of a list, whose words begin at `start`.
pub fn Reader.is_line_end_next(self, start: Int, purpose: Purpose) -> Bool {
  purpose == :left_out
    and @peek() is "until" | "till" | "through" | "thru"
    and @marks_before(@at).bytes.any(mark => mark is ',' | ';' | ')')
    and (@words.get(start - 1)?.text != "from" or @words.get(start - 2)?.text == "apart")
}

// Unlike the dash in "3-7" or "check-up", this kind may only set one part of a line off from
// another.
pub fn Reader.is_loose_dash(self, at: Int) -> Bool {
  dash = @words.get(at) else return false
  is_tight = @words.get(at - 1)?.to == dash.from and @words.get(at + 1)?.from == dash.to
  dash.text == "-" and (not is_tight or @line[dash.from..dash.to] == "—")
}

// Moves past the first of some phrases that comes next. They're written as "apart from|except".
pub fn Reader.accept(edit self, phrases: Str) -> ignorable Bool {
  claim if result { @at >= old @at } else { @at == old @at }

  for phrase in phrases.split('|') {
    if @size_if_next(phrase) is some(size) {
      @at += size
      return true
    }
  }

  false
}

fn Reader.size_if_next(self, phrase: Str) -> Int? {
  claim (result else 0) >= 0

  var size = 0
  for wanted in phrase.words() {
    if @peek(ahead: size) != wanted { return none }
    size += 1
  }

  size
}

// Reads something that may not be there. If it isn't, the reader stays where it was.
pub fn Reader.attempt<T: Owned, E>(edit self, read_it: fn(edit Reader) -> T? fails E) -> T?
    fails E {
  start = @at
  found = read_it(edit self)
  if found is none { @at = start }
  found
}

// Reads "a, b and c", where each item may stand for several, as "May to July" does.
pub fn Reader.list<T: Owned, E>(
  edit self,
  read_item: fn(edit Reader) -> List<T>? fails E,
  joiners: Str = "and",
) -> List<T>? fails E {
  var items = try @attempt(read_item)
  loop {
    start = @at
    is_joined = @accept(joiners) or @follows_comma()
    if is_joined and @attempt(read_item) is some(more) {
      items.append(more)
    } else {
      @at = start
      return items
    }
  }
}

pub fn Reader.accept_range_word(edit self) -> Bool { @accept("to|through|thru|until|till|-") }

// The words from `start` up to here, as they were typed.
pub fn Reader.typed(self, start: Int) -> Text { @line[@words[start].from..@words[@at - 1].to] }

// Where the words from `start` up to here are.
pub fn Reader.place(self, start: Int) -> Place {
  Place { from: @words[start].from, to: @words[@at - 1].to }
}

// A problem with the words from `start` up to here.
pub fn Reader.problem(self, start: Int, message: Str, fixes: List<Text> = []) -> Problem {
  @place(start).problem(message, fixes: fixes)
}

// A problem with the next word.
pub fn Reader.unexpected(self) -> Problem {
  word = @words[@at]
  var fixes = List<Text>()
  if vocabulary.correct_spelling(word.text) is some(meant) { fixes.push(meant) }
  message = match word.text {
    "except" => "After “except”, I can read months, dates, days of the week, or “holidays”."
    "and" | "but" => "I can’t join the rest on from here. It may need a line of its own."
    else => "I don’t understand “{@line[word.from..word.to]}” here."
  }

  Problem { from: word.from, to: word.to, message, fixes }
}

// The line's beat, unless she has typed a new start or taken out one that was still to come.
pub fn Reader.beat(self, start: Day?) -> Beat? {
  beat = try @context.memory.beat
  if beat.goes_on(start, @context.today) { beat } else { none }
}

// The day that the line remembers for some words in a role.
pub fn Reader.day_in_role(self, role: Role, words_used: Str) -> Day? {
  try kept.day_of(@context.memory.dates, role, words_used)
}

// The same, if an earlier part of the line hasn't taken that date just as it was.
pub fn Reader.day_not_yet_used(self, role: Role, words_used: Str) -> Day? {
  try kept.day_of(
    @context.memory.dates.filter(date => not @to_remember.dates.has(date)),
    role,
    words_used,
  )
}

// The same, if they were in just this run.
pub fn Reader.day_in_same_run(self, phrase: Str, role: Role, words_used: Str) -> Day? {
  try kept.day_of(@context.memory.dates.filter(date => date.phrase == phrase), role, words_used)
}

pub fn Reader.keep(edit self, role: Role, words_used: Str, day: Day, phrase: Str = "") {
  // The day is saved, and no later date takes its place.
  claim if succeeds { @to_remember.has(role, words_used, day) }
  claim @to_remember.has_all_of(old @to_remember)
  claim every it in old @to_remember.dates {
    kept.day_of(@to_remember.dates, it.role, it.words)
      == kept.day_of(old @to_remember.dates, it.role, it.words)
  }

  date = Kept { role, words: words_used, phrase, day: @on_calendar(day) }
  if not @to_remember.dates.has(date) { @to_remember.dates.push(date) }
}

pub fn Reader.on_calendar(self, day: Day) -> CalendarDay {
  CalendarDay.of(day) else fail @problem(@at - 1, "That’s too far away for this calendar.")
}

// The day that a length or a course with no start begins on. It's `fresh` only if the line has none
// yet, so that an old line never drifts.
pub fn Reader.keep_first_day(edit self, fresh: Day) -> Day {
  // The day that's handed out is saved, and no later one takes its place.
  claim if succeeds { @to_remember.first_day == result }
  claim if old @to_remember.first_day is some(meant) { @to_remember.first_day == meant }

  day = @to_remember.first_day else @context.memory.first_day else @on_calendar(fresh)
  @to_remember.first_day = day
  day
}
