// Lays out a month. The letter size is given, and is never adjusted: what doesn't fit in a day's
// box continues in the list below.
import time { YearMonth }
import ../rules/days { Day, Span, Weekday }
import ../rules/holidays { Holidays }
import ./entries { Entry, Plan }
import ./lettering
import ./paper { LetterSize }

pub type Item = reminder(Entry) | holiday(Text)
pub data DayBox { key day: Day, shown: List<Item>, continued: List<Item> }

// `room` is the height for entries. A week has boxes only for the days that are in the month.
pub data Week { key start: Day, room: Size, boxes: List<DayBox> }

pub fn Item.text(self) -> Str {
  match self {
    :reminder(entry) => entry.text
    :holiday(name) => name
  }
}

// The same, with a hyphen in any word that needs one.
pub fn Item.text_in_box(self, size: LetterSize) -> Text {
  lettering.wrap(@text(), size.entry_width())?.text else @text()
}

fn Item.height(self, size: LetterSize) -> Size? {
  size.entry_height((try lettering.wrap(@text(), size.entry_width())).lines)
}

pub fn days_in(month: YearMonth) -> Span {
  Span { first: month.first_day().day_number(), last: month.last_day().day_number() }
}

pub fn lay_out(
  plans: [Plan],
  holidays: Holidays,
  month: YearMonth,
  first_weekday: Weekday,
  size: LetterSize,
) -> List<Week> {
  span = days_in(month)
  var weeks = List<Week>()
  for start in days.on_or_after(span.first - 6, first_weekday)..=span.last by 7 {
    in_month = List.filled_by(7, column => start + column).filter(day => span.has(day))
    weeks.push(Week { start, room: 0, boxes: in_month.map(day => DayBox(plans, holidays, day)) })
  }

  rooms = size.rooms(weeks.map(week => week.need(size)))
  for at, edit week in weeks {
    week.room = rooms[at]
    for edit box in week.boxes { box.fill(rooms[at], size) }
  }

  weeks
}

// Everything starts in the list below, and is brought up if there's room.
fn DayBox.new(plans: [Plan], holidays: Holidays, day: Day) -> DayBox {
  reminders = entries.entries_on(plans, day).map(entry => Item.reminder(entry))
  DayBox {
    day,
    shown: [],
    continued: reminders + holidays.names_on(day).map(name => Item.holiday(name)),
  }
}

fn DayBox.fill(edit self, room: Size, size: LetterSize) {
  // However crowded the day, nothing is dropped, repeated or put out of order.
  claim @shown + @continued == old @shown + old @continued

  items = @shown + @continued
  count = count_that_fit(items.map(item => item.height(size)), room)
  @shown = items[..count]
  @continued = items[count..]
}

// A height of none is for something that's too wide for any box.
fn count_that_fit(heights: [Size?], room: Size) -> Size {
  claim result <= heights.size and every height in heights[..result] { height is not none }
  claim heights[..result].sum(height => height else 0) <= room

  // The list only begins with something that wouldn't have fitted.
  claim if result < heights.size and heights[result] is some(next) {
    heights[..result].sum(height => height else 0) + next > room
  }

  var left: Int = room
  for at, height in heights {
    needed = height else return at
    if needed > left { return at }
    left -= needed
  }

  heights.size
}

// Even an empty week gets a line, to write on.
fn Week.need(self, size: LetterSize) -> Int {
  tallest = @boxes.map(box => box.continued.sum(item => item.height(size) else 0)).max() else 0
  max(tallest, size.entry_height(1))
}
