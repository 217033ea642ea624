// Lays out a month. The letter size is given, and is never adjusted: what doesn't fit in a day's
// box continues in the list below.
import time { YearMonth }
import ../rules/days { Day, Span, Weekday }
import ../rules/holidays { Holidays }
import ./entries { Entry, Plan }
import ./lettering
import ./paper { LetterSize }

pub type Item = reminder(Entry) | holiday(Text)
pub data DayBox { key day: Day, shown: List<Item>, continued: List<Item> }

// `room` is the height for entries. A week has boxes only for the days that are in the month.
pub data Week { key start: Day, room: Size, boxes: List<DayBox> }

pub fn Item.text(self) -> Str {
  match self {
    :reminder(entry) => entry.text
    :holiday(name) => name
  }
}

// The same, with a hyphen in any word that needs one.
pub fn Item.text_in_box(self, size: LetterSize) -> Text {
  lettering.wrap(@text(), size.entry_width())?.text else @text()
}

fn Item.height(self, size: LetterSize) -> Size? {
  size.entry_height((try lettering.wrap(@text(), size.entry_width())).lines)
}

pub fn days_in(month: YearMonth) -> Span {
  claim result.first == month.first_day().day_number()
  claim result.last - result.first + 1 == time.days_in_month(month.year, month.month)

  Span { first: month.first_day().day_number(), last: month.last_day().day_number() }
}

spec fn Week.days(self) -> [Day] { @boxes.map(box => box.day) }

spec fn days_of(weeks: [Week]) -> [Day] { weeks.flat_map(week => week.days()) }

// Between them, the box and the list below have the day's entries that aren't on the tick chart,
// and then its holidays.
spec fn DayBox.has_whole_day(self, plans: [Plan], holidays: Holidays) -> Bool {
  @shown + @continued
    == entries.entries_on(plans, @day)
        .filter(entry => not entry.is_on_chart)
        .map(entry => Item.reminder(entry))
      + holidays.names_on(@day).map(name => Item.holiday(name))
}

// The box doesn't overflow, and the list only begins with something that wouldn't have fitted.
spec fn DayBox.is_filled(self, room: Int, size: LetterSize) -> Bool {
  opaque
  heights = @shown.map(item => item.height(size))
  used = heights.sum(height => height else 0)
  used <= room
    and (every height in heights { height is not none })
    and if @continued.first() is some(next) and next.height(size) is some(needed) {
      used + needed > room
    }
}

pub fn lay_out(
  plans: [Plan],
  holidays: Holidays,
  month: YearMonth,
  first_weekday: Weekday,
  size: LetterSize,
) -> List<Week> {
  // Each day of the month has one box, in order, and no other day has any.
  claim days_of(result) == range_list(days_in(month).first, days_in(month).last + 1)

  // Each stands under its own weekday.
  claim every week in result {
    days.weekday_of(week.start) == first_weekday
      and every box in week.boxes { week.start <= box.day < week.start + 7 }
  }

  claim every week in result {
    every box in week.boxes { box.has_whole_day(plans, holidays) }
  }

  claim every week in result {
    every box in week.boxes { box.is_filled(week.room, size) }
  }

  // The weeks fit on the paper, and each has room for a line at least.
  claim size.fits_the_paper(result.map(week => week.room))
  claim every week in result { week.room >= size.entry_height(1) }

  unfilled = weeks_in(plans, holidays, days_in(month), first_weekday)
  rooms = size.rooms(unfilled.map(week => week.need(size)))
  var weeks = List<Week>()
  for at, week in unfilled {
    invariant weeks.size == at and weeks.map(done => done.room) == rooms[..at]
    invariant every done in 0..at {
      weeks[done].start == unfilled[done].start and weeks[done].days() == unfilled[done].days()
    }

    invariant every done in weeks {
      every box in done.boxes { box.has_whole_day(plans, holidays) }
    }

    invariant every done in weeks {
      every box in done.boxes { box.is_filled(done.room, size) }
    }

    invariant every done in weeks {
      days.weekday_of(done.start) == first_weekday
        and every box in done.boxes { done.start <= box.day < done.start + 7 }
    }

    weeks.push(week.filled(rooms[at], size))
  }

  proof flat_map_same(weeks, week => week.days(), unfilled, week => week.days())
  weeks
}

fn weeks_in(plans: [Plan], holidays: Holidays, span: Span, first_weekday: Weekday) -> List<Week> {
  require 28 <= span.last + 1 - span.first <= 31
  claim 4 <= result.size <= 6
  claim days_of(result) == range_list(span.first, span.last + 1)
  claim every week in result {
    days.weekday_of(week.start) == first_weekday
      and every box in week.boxes { week.start <= box.day < week.start + 7 }
  }

  claim every week in result {
    every box in week.boxes { box.has_whole_day(plans, holidays) }
  }

  var weeks = List<Week>(), start = days.on_or_after(span.first - 6, first_weekday)
  while start <= span.last {
    invariant span.first - 7 < start - 7 * weeks.size <= span.first and start <= span.last + 7
    invariant days.since_monday(start) == Int(first_weekday)
    invariant days_of(weeks) == range_list(span.first, start.clamp(span.first, span.last + 1))

    weeks.push(Week(plans, holidays, span, start))
    start += 7
  }

  weeks
}

fn Week.new(plans: [Plan], holidays: Holidays, span: Span, start: Day) -> Week {
  require span.first - 7 < start <= span.last and span.first <= span.last
  claim result.start == start
  claim result.days() == range_list(max(start, span.first), min(start + 6, span.last) + 1)
  claim every box in result.boxes {
    start <= box.day < start + 7 and box.has_whole_day(plans, holidays)
  }

  (first, last) = (max(start, span.first), min(start + 6, span.last))
  Week {
    start,
    room: 0,
    boxes: List.filled_by(last + 1 - first, at => DayBox(plans, holidays, first + at)),
  }
}

fn Week.filled(take self, room: Size, size: LetterSize) -> Week {
  claim result.start == old @start and result.room == room and result.boxes.size == old @boxes.size
  claim every at, box in result.boxes {
    box.day == (old @boxes)[at].day
      and box.shown + box.continued == (old @boxes)[at].shown + (old @boxes)[at].continued
      and box.is_filled(room, size)
  }

  @room = room
  for edit box in @boxes { box.fill(room, size) }
  self
}

// Everything starts in the list below, and is brought up if there's room.
fn DayBox.new(plans: [Plan], holidays: Holidays, day: Day) -> DayBox {
  claim result.day == day and result.has_whole_day(plans, holidays)

  reminders = entries.entries_on(plans, day)
    .filter(entry => not entry.is_on_chart)
    .map(entry => Item.reminder(entry))
  DayBox {
    day,
    shown: [],
    continued: reminders + holidays.names_on(day).map(name => Item.holiday(name)),
  }
}

fn DayBox.fill(edit self, room: Size, size: LetterSize) {
  // However crowded the day, nothing is dropped, repeated or put out of order.
  claim @shown + @continued == old @shown + old @continued
  claim @day == old @day and @is_filled(room, size)

  items = @shown + @continued
  count = count_that_fit(items.map(item => item.height(size)), room)
  @shown = items[..count]
  @continued = items[count..]
}

// A height of none is for something that's too wide for any box.
fn count_that_fit(heights: [Size?], room: Size) -> Size {
  claim result <= heights.size and every height in heights[..result] { height is not none }
  claim heights[..result].sum(height => height else 0) <= room

  // The list only begins with something that wouldn't have fitted.
  claim if result < heights.size and heights[result] is some(next) {
    heights[..result].sum(height => height else 0) + next > room
  }

  var left: Int = room
  for at, height in heights {
    needed = height else return at
    if needed > left { return at }
    left -= needed
  }

  heights.size
}

// Even an empty week gets a line, to write on.
fn Week.need(self, size: LetterSize) -> Int {
  claim result >= size.entry_height(1)

  tallest = @boxes.map(box => box.continued.sum(item => item.height(size) else 0)).max() else 0
  max(tallest, size.entry_height(1))
}
