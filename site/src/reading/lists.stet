// Reads lists of weekdays, of months and of days of the month.
import ../rules/days { Month, Weekday }
import ../rules/pattern { MonthDay }
import ./dates
import ./kept { Purpose }
import ./reader { Reader }
import ./vocabulary

// "Mondays and Fridays", "Monday to Thursday" or "weekends". Each item may repeat the word `lead`.
pub fn read_weekdays(edit reader: Reader, lead: Str, purpose: Purpose) -> List<Weekday>? {
  reader.list((edit it) => {
    start = it.at
    it.accept(lead)
    if it.accept("weekdays|weekday") { return days.working_week }
    if it.accept("weekends|weekend|the weekend|at weekends|at the weekend") { return days.weekend }
    first = try read_weekday(edit it)
    if it.is_line_end_next(start, purpose) { return [first] }
    last = it.attempt((edit rest) => if rest.accept("to|through|thru|-") {
      read_weekday(edit rest)
    } else {
      none
    })

    run_of(Weekday.all, Int(first), Int(last else first))
  })
}

// "July and August" or "November to February"
pub fn read_months(edit reader: Reader, purpose: Purpose) -> List<Month>? {
  reader.list((edit it) => {
    start = it.at
    it.accept("in")
    first = try read_month(edit it)
    if it.is_line_end_next(start, purpose) { return [first] }
    last =
      it.attempt((edit rest) => if rest.accept_range_word() { read_month(edit rest) } else { none })
    run_of(Month.all, Int(first), Int(last else first))
  })
}

// "the 1st and 15th", "the first and third Monday" or "the last day"
pub fn read_picks(edit reader: Reader) -> List<MonthDay>? {
  reader.list((edit it) => {
    ordinals = try it.list(read_ordinal)
    word = if it.follows_comma() { "" } else { it.peek() }
    weekday = vocabulary.weekday(word) else vocabulary.plural_weekday(word)
    has_noun = weekday is not none or word == "day"
    if has_noun { it.at += 1 }

    // Neither "her 80th birthday" nor "the last working day" is a day that this can find.
    most = if weekday is none { 31 } else { 5 }
    if ordinals.any(ordinal => ordinal is :number(n) and not (1 <= n <= most)) { return none }
    if ordinals.has(:last) and not has_noun and word != "of" { return none }
    ordinals.map(ordinal => pick(ordinal, weekday))
  })
}

type Ordinal = number(Int) | last

fn read_ordinal(edit reader: Reader) -> List<Ordinal>? {
  reader.accept("the")
  if reader.accept("last") { return [:last] }
  number = try vocabulary.ordinal(reader.peek())
  reader.at += 1
  [:number(number)]
}

fn pick(ordinal: Ordinal, weekday: Weekday?) -> MonthDay {
  match (ordinal, weekday) {
    (:number(n), none) => :numbered(n)
    (:number(n), some(named)) => :nth(n, named)
    (:last, none) => :last_day
    (:last, some(named)) => :last(named)
  }
}

// A month by itself, and not the start of "March 3".
pub fn read_month(edit reader: Reader) -> Month? {
  month = try vocabulary.month(reader.peek())
  if is_date_next(reader) { return none }
  reader.at += 1
  month
}

pub fn read_weekday(edit reader: Reader) -> Weekday? {
  weekday = try (vocabulary.weekday(reader.peek()) else vocabulary.plural_weekday(reader.peek()))
  if is_date_next(reader) { return none }
  reader.at += 1
  weekday
}

fn is_date_next(take ahead: Reader) -> Bool { dates.read_date(edit ahead) is not none }

// A run may go round the end of the list, as November to February does.
fn run_of<T: Copy + Owned>(all: [T], first: Int, last: Int) -> List<T> {
  List.filled_by((last - first).floor_mod(all.size) + 1, step => all[(first + step) % all.size])
}
