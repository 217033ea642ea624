// What a line's dates meant when she typed them, so that they mean the same on any later day.
import ../rules/days { CalendarDay }
import ./beats { Beat }

// All that a line remembers from the last wording that was understood.
pub data Memory {
  dates: List<Kept> = [],
  // The day that a length or a course begins on, if the line has no start.
  first_day: CalendarDay? = none,
  beat: Beat? = none,
}

// What a date does in its line. A run is the line's own, as in "June 3-7" or "from June 3 to 7".
pub type Role = alone | run_start | run_end | start | end | exception

// What some days are to their line, and the roles that this gives the first and the last of them.
pub table Purpose | first: Role | last: Role {
  one_day         | :alone      | :alone
  named           | :run_start  | :run_end
  limits          | :run_start  | :run_end
  left_out        | :exception  | :exception
}

// `words` are the same however the date was spelled, as "march 3" or "tomorrow". `phrase` has
// those of both ends of its run, since two runs can have the same words in different years.
pub data Kept { role: Role, words: Text, phrase: Text, day: CalendarDay }

// Whether words that had one role are still the same date in another.
pub table carries_over(before: Role, now: Role) -> Bool {
  :alone     | :run_start or :run_end => true
  :run_start | :alone or :start       => true
  :run_end   | :alone or :end         => true
  :start     | :run_start             => true
  :end       | :run_end               => true
  _          | _                      => before == now
}

// Whether some words are kept in a role with this day.
pub spec fn Memory.has(self, role: Role, words: Str, day: Int) -> Bool {
  any it in @dates { it.role == role and it.words == words and it.day == day }
}

// Whether every earlier date is still where it was. Words are looked up from the first date on, so
// none that was added later can take its place.
pub spec fn Memory.has_all_of(self, earlier: Memory) -> Bool {
  @dates.size >= earlier.dates.size
    and every at in 0..earlier.dates.size { @dates[at] == earlier.dates[at] }
}

// The day that some words already have in a role. It's none if they're new to it.
pub fn day_of(dates: [Kept], role: Role, words: Str) -> CalendarDay? {
  // A start, an end or an exception never takes its day from one of the other two.
  claim if result is some(day) {
    any it in dates {
      it.words == words
        and it.day == day
        and (it.role == :exception) == (role == :exception)
        and (it.role, role) is not (:start | :run_start, :end | :run_end)
          | (:end | :run_end, :start | :run_start)
    }
  }

  // Words that stay in their role keep a day that they had in it.
  claim if any it in dates { it.words == words and it.role == role } {
    any it in dates { it.words == words and it.role == role and result == it.day }
  }

  found = dates.first_where(it => it.words == words and it.role == role)
    else dates.first_where(it => it.words == words and carries_over(it.role, role))
  found?.day
}
