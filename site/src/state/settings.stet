// How she likes her calendar to look.
import json { Json }
import storage
import ../calendar/paper { LetterSize }
import ../rules/days { Weekday }

data Settings { size: LetterSize = :pt18, first_weekday: Weekday = :sunday }
Settings is Json

live saved = storage.slot("settings", Settings {})

pub live size = @saved.value.size
pub live first_weekday = @saved.value.first_weekday

pub fn set_size(chosen: LetterSize) { @saved.change(it => it.size = chosen) }
