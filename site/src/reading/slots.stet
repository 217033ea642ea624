// The entries that a line has on each of its dates: one, or one for each of its times.
import ./reader { Problem }
import ./times { Time }

pub const most_a_day = 6

pub type Slot = untimed | timed(Time)

// It keeps a `place` in the line, to point at if the rest turns out not to go with it.
pub data Listed { times: List<Time>, place: Problem }

// What follows the name on the calendar.
pub fn Slot.label(self) -> Text? {
  match self {
    :untimed => none
    :timed(time) => time.on_calendar()
  }
}

pub fn Slot.minutes(self) -> Int {
  // One with no time sorts before any that has one.
  claim if self is :timed(time) { result == time.minutes() >= 0 } else { result == -1 }

  if self is :timed(time) { time.minutes() } else { -1 }
}

pub spec fn has_clock_time(slots: [Slot]) -> Bool {
  any slot in slots { slot is :timed(time) and times.is_by_the_clock(time) }
}

pub fn of(time: Time?, listed: Listed?) -> List<Slot> {
  list = listed else return [if time is some(only) { :timed(only) } else { :untimed }]

  // "At 8pm and 10pm every night" says nothing more by its "night".
  if time is some(other) and not list.times.all(it => it.narrowed_to(other) == it) {
    fail Problem {
      ..list.place,
      message: "The line has another time besides these. Put them all in one list, and give each hour its am or pm.",
    }
  }

  list.times.sorted_by(it => it.minutes()).map(it => Slot.timed(it))
}
