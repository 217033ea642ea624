// The single times that she has skipped. Like a move, each is filed under its date's usual day, so
// it follows that date wherever it goes.
import ../reading/slots { Slot }
import ../rules/days { CalendarDay, Day }
import ../rules/schedule { Schedule }

pub data Skip { usual: CalendarDay, slot: Slot }
pub type Skips = Set<Skip>

pub fn has(skips: Skips, usual: Day, slot: Slot) -> Bool {
  CalendarDay.of(usual) is some(known) and skips.has(Skip { usual: known, slot })
}

// A date with every time skipped counts as skipped.
pub fn applied(skips: Skips, slots: [Slot], schedule: Schedule) -> Schedule {
  var left = copy schedule
  for skip in skips {
    if slots.all(slot => has(skips, skip.usual, slot)) { left.changes[skip.usual] = :skipped }
  }

  left
}
