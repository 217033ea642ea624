// Goes through a line once, and sorts its words into its name and the clauses that say when.
import ./conditions
import ./edges
import ./names
import ./printed_name
import ./reader { Problem, Reader }
import ./time_lists
import ./times
import ./timing { Clause, Timing }
import ./words { Word }

// `in_name` has the places of the name's words, and `dates_at` is where the dates after it begin.
pub data Gathered { when: Timing, in_name: List<Int>, dates_at: Int? }

// Whether a word is in the name, is in a clause that was taken, or is just a dash.
spec fn is_accounted_for(
  line_words: [Word],
  at: Int,
  in_name: [Int],
  clauses: [(Int, Int)],
) -> Bool {
  in_name.has(at) or line_words.get(at)?.text == "-" or any run in clauses { run.0 <= at < run.1 }
}

pub fn gather(edit reader: Reader) -> Gathered {
  proved require reader.at == 0
  claim if succeeds and result.when.has_clock_time() {
    any word in reader.words { times.is_mark(word) }
  }

  var when = Timing {}, in_name = List<Int>(), dates_at: Int? = none
  spec var clauses = List<(Int, Int)>()
  spec line_words = reader.words
  while not reader.is_done() {
    // A clause that isn't found puts the reader back, so each word so far has been taken by
    // something.
    invariant every at in 0..reader.at { is_accounted_for(line_words, at, in_name, clauses) }
    invariant if when.has_clock_time() {
      any word in line_words { times.is_mark(word) }
    }

    start = reader.at
    has_name = not in_name.is_empty()
    if reader.attempt((edit it) => read_clause(edit it, has_name)) is some(clause) {
      is_taken = when.add(clause)
      spec clauses = if is_taken { clauses + [(start, reader.at)] } else { clauses }
      if not is_taken { fail said_twice(reader, start) }
      if not has_name { edges.check_before_name(reader) }
      if has_name and clause is not :time(_) | :listed(_) { dates_at = dates_at else start }
    } else if not has_name and reader.peek() is not "and" | "but" {
      if reader.peek() == "-" { reader.at += 1 } else { in_name = names.read_name(edit reader) }
    } else if is_detail_next(reader) {
      in_name += names.read_name(edit reader)
      if when.has_dates() { conditions.refuse_comma(reader, start) }
    } else {
      fail not_understood(reader, when)
    }
  }

  // No line is accepted with a word left over, or passed by. This step is a rule in README.md, and
  // isn't here to help a claim, so don't delete it if it fails.
  prove every at in 0..reader.words.size { is_accounted_for(line_words, at, in_name, clauses) }

  Gathered { when, in_name, dates_at }
}

// Where some parts of the day begin, if they end the name and have dates after them.
pub fn Gathered.parts_ending_name(self, take reader: Reader) -> Int? {
  dates_at = try @dates_at
  printed = printed_name.without_verb(reader, @in_name)
  time_lists.parts_ending_name(reader, printed, dates_at)
}

fn read_clause(edit reader: Reader, has_name: Bool) -> Clause? {
  claim if succeeds and result is some(:time(time)) and times.is_by_the_clock(time) {
    any word in reader.words { times.is_mark(word) }
  }

  claim if succeeds and result is some(:listed(listed)) and listed.has_clock_time() {
    any word in reader.words { times.is_mark(word) }
  }

  reader.accept("-")
  if reader.accept("and|but") { return read_afterthought(edit reader) }

  // "Evening class" is a name, and "Tuesday evening" is a time.
  could_be_name = not has_name and (reader.at == 0 or reader.follows_comma())
  if reader.attempt((edit it) => time_lists.read_list(edit it, could_be_name)) is some(listed) {
    return :listed(listed)
  }

  if timing.read_clause(edit reader) is some(clause) { return clause }
  if could_be_name { return none }
  :time(:during(try times.read_part(edit reader)))
}

// "On Mondays and in August" doesn't mean the Mondays in August, so few clauses may be joined on.
fn read_afterthought(edit reader: Reader) -> Clause? {
  says_only = reader.peek() == "only"
  clause = try timing.read_clause(edit reader)
  if says_only or clause is :shift(_) | :except(_) { clause } else { none }
}

// The name can go on after the dates, as in "lunch on Fridays with Joan".
fn is_detail_next(reader: Reader) -> Bool {
  reader.peek() is "with" | "at" and not reader.peek(ahead: 1).bytes.any(byte => byte.is_digit())
}

fn not_understood(reader: Reader, when: Timing) -> Problem {
  if when.time is some(:at(_) | :between(_, _)) { return reader.unexpected() }
  times.advice_to_mark(copy reader) else reader.unexpected()
}

fn said_twice(reader: Reader, start: Int) -> Problem {
  reader.problem(
    start,
    "The line has already said when. Use two lines, or put the name in quotation marks.",
  )
}
