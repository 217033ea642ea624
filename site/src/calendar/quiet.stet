// Finds long stretches with no visit or outing.
import ../rules/days { Day, Span }
import ./entries { Plan }

pub type StretchLength = Int where 1 <= it <= 31

// Looks past both ends of `shown`, so that a stretch isn't missed for crossing into another month.
pub fn quiet_days(plans: [Plan], shown: Span, shortest: StretchLength) -> List<Day> {
  visits = plans.filter(plan => plan.kind == :visit)
  first = shown.first - shortest
  has_company = List.filled_by(
    shown.last + shortest + 1 - first,
    at => not entries.entries_on(visits, first + at).is_empty(),
  )

  var quiet = List<Day>()
  for day in shown.first..=shown.last {
    if is_in_stretch(has_company, day - first, shortest) { quiet.push(day) }
  }

  quiet
}

fn is_in_stretch(has_company: [Bool], at: Size, shortest: StretchLength) -> Bool {
  require at < has_company.size
  claim result == any start in 0..=at {
    at < start + shortest <= has_company.size
      and every day in start..start + shortest { not has_company[day] }
  }

  // She's never told that a day is quiet when someone is coming.
  claim if has_company[at] { not result }

  if has_company[at] { return false }
  var from = at, to = at + 1
  while from > 0 and to - from < shortest and not has_company[from - 1] { from -= 1 }
  while to < has_company.size and to - from < shortest and not has_company[to] { to += 1 }
  to - from == shortest
}

// Joins neighboring days, which have to be in order.
pub fn runs(quiet: [Day]) -> List<Span> {
  var spans = List<Span>()
  for day in quiet {
    if spans.last()?.last == day - 1 {
      spans[spans.size - 1].last = day
    } else {
      spans.push(Span { first: day, last: day })
    }
  }

  spans
}
