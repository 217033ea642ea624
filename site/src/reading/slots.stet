// The entries that a line has on each of its dates: one, or one for each of its times.
import ./reader { Place, Problem }
import ./time_lists { Listed }
import ./times { Time }

pub const most_a_day = 6

pub type Count = Int where 2 <= it <= most_a_day
pub type Slot = untimed | timed(Time) | numbered(number: Int, out_of: Count)

pub data Counted { count: Count, place: Place }

// What follows the name on the calendar.
pub fn Slot.label(self) -> Text? {
  match self {
    :untimed => none
    :timed(time) => time.on_calendar()
    :numbered(number, count) => "{number} of {count}"
  }
}

pub fn Slot.minutes(self) -> Int {
  // One with no time sorts before any that has one.
  claim if self is :timed(time) { result == time.minutes() >= 0 } else { result == -1 }

  if self is :timed(time) { time.minutes() } else { -1 }
}

// A line has from one to six, and none of them twice.
pub spec fn are_sound(slots: [Slot]) -> Bool {
  1 <= slots.size <= most_a_day and slots.all_distinct(slot => slot)
}

pub spec fn has_clock_time(slots: [Slot]) -> Bool {
  any slot in slots { slot is :timed(time) and times.is_by_the_clock(time) }
}

pub fn of(time: Time?, listed: Listed?, counted: Counted?) -> List<Slot> {
  claim if succeeds { are_sound(result) }

  // They have every time that she listed, and no time that she didn't give.
  claim if succeeds and listed is some(list) {
    every given in list.times { result.has(:timed(given)) }
  }

  claim if succeeds {
    every slot in result {
      if slot is :timed(found) {
        time == found or (listed is some(list) and list.times.has(found))
      }
    }
  }

  // There are just as many as she counted.
  claim if succeeds and counted is some(said) { result.size == said.count }

  given = of_times(time, listed)
  Counted { count, place } = counted else return given
  if given == [:untimed] {
    return List.filled_by(count, at => Slot.numbered(at + 1, count))
  }

  if given.size != count { fail miscounted(place, given.size) }
  given
}

pub fn miscounted(place: Place, given: Int) -> Problem {
  place.problem(
    "The line has {given.with_noun("time", "times")} of day, which doesn’t go with this. List every time, or none, or leave this out."
  )
}

fn of_times(time: Time?, listed: Listed?) -> List<Slot> {
  list = listed else return [if time is some(only) { :timed(only) } else { :untimed }]

  // "At 8pm and 10pm every night" says nothing more by its "night".
  if time is some(other) and not list.times.all(it => it.narrowed_to(other) == it) {
    fail list.place.problem(
      "The line has another time besides these. Put them all in one list, and give each hour its am or pm."
    )
  }

  list.times.sorted_by(it => it.minutes()).map(it => Slot.timed(it))
}
