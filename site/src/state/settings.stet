// How she likes her calendar to look.
import json { Json }
import storage
import ../calendar/paper { LetterSize }
import ../calendar/quiet { StretchLength }
import ../rules/days { Weekday }

data Settings {
  size: LetterSize = :pt18,
  first_weekday: Weekday = :sunday,
  marks_quiet: Bool = true,
  quiet_after: StretchLength = 6,
}

Settings is Json

live saved = storage.slot("settings", Settings {})

pub live size = @saved.value.size
pub live first_weekday = @saved.value.first_weekday
pub live marks_quiet = @saved.value.marks_quiet
pub live quiet_after = @saved.value.quiet_after

pub fn set_size(chosen: LetterSize) { @saved.change(it => it.size = chosen) }

pub fn set_first_weekday(chosen: Weekday) { @saved.change(it => it.first_weekday = chosen) }

pub fn set_marks_quiet(chosen: Bool) { @saved.change(it => it.marks_quiet = chosen) }

pub fn set_quiet_after(chosen: StretchLength) { @saved.change(it => it.quiet_after = chosen) }
