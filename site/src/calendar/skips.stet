// The single times that she has skipped. Like a move, each is filed under its date's usual day, so
// it follows that date wherever it goes.
import ../reading/slots { Slot }
import ../rules/days { CalendarDay, Day }
import ../rules/schedule { Schedule }

pub data Skip { usual: CalendarDay, slot: Slot }
pub type Skips = Set<Skip>

pub fn has(skips: Skips, usual: Day, slot: Slot) -> Bool {
  CalendarDay.of(usual) is some(known) and skips.has(Skip { usual: known, slot })
}

pub fn has_all(skips: Skips, usual: Day, slots: [Slot]) -> Bool {
  claim result == every slot in slots { has(skips, usual, slot) }

  slots.all(slot => has(skips, usual, slot))
}

// A date with every time skipped counts as skipped.
pub fn applied(skips: Skips, slots: [Slot], schedule: Schedule) -> Schedule {
  require not slots.is_empty()
  claim identical(result, Schedule { ..schedule, changes: result.changes })
  claim every usual: CalendarDay {
    if has_all(skips, usual, slots) {
      result.changes.get(usual) is some(:skipped)
    } else {
      result.changes.get(usual) == schedule.changes.get(usual)
    }
  }

  var left = copy schedule
  for skip in skips {
    invariant every usual: CalendarDay {
      left.changes.get(usual) == schedule.changes.get(usual)
        or (has_all(skips, usual, slots) and left.changes.get(usual) is some(:skipped))
    }

    invariant every done in skips {
      _rest.has(done)
        or not has_all(skips, done.usual, slots)
        or left.changes.get(done.usual) is some(:skipped)
    }

    if has_all(skips, skip.usual, slots) { left.changes[skip.usual] = :skipped }
  }

  left
}
