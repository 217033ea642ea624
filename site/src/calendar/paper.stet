// The measurements of the printed sheet, in CSS pixels. views/month.css draws to the same ones.

pub table LetterSize | points: Int {
  pt16               | 16
  pt18               | 18
  pt20               | 20
  pt24               | 24
  pt28               | 28
}

// This much of a sheet on its side can be printed on, whether it's A4 or US Letter.
const sheet_width = 990
const sheet_height = 728

// What borders and padding take from an entry's width, and add to each height.
const entry_sides = 11
const entry_gap = 3
const week_gap = 5
const headings_gap = 14

// A line is 1.125 times the letter size, and a point is 4/3 of a pixel.
fn LetterSize.line_height(self) -> Size { @points * 3 / 2 }

pub fn LetterSize.entry_height(self, lines: Size) -> Size { lines * @line_height() + entry_gap }

// In thousandths of the letter size, as lettering.stet measures.
pub fn LetterSize.entry_width(self) -> Int { (sheet_width / 7 - entry_sides) * 750 / @points }

// The largest letters would leave a box only one line, so their month takes two sheets.
pub fn LetterSize.weeks_on_a_sheet(self) -> Size {
  if @points >= 24 { 3 } else { 6 }
}

// Each week's height for entries, given the height that each could use.
pub fn LetterSize.rooms(self, needs: [Int]) -> List<Size> {
  weeks = min(needs.size, @weeks_on_a_sheet())
  var rooms = List<Size>()
  for sheet in needs.chunks(weeks) {
    rooms += share(@room_for_entries(weeks) * sheet.size / weeks, sheet)
  }

  rooms
}

// The height that's left for entries, after the title, the weekdays and each week's dates.
fn LetterSize.room_for_entries(self, weeks: Size) -> Size {
  headings = @line_height() * 5 / 2 + headings_gap
  sheet_height - headings - weeks * (@line_height() + week_gap)
}

// Shares out a height evenly, except that a busy week may have what a quiet one doesn't need.
fn share(total: Size, needs: [Int]) -> List<Size> {
  require not needs.is_empty()

  // The weeks never add up to more than the sheet.
  claim result.size == needs.size and result.sum() == total

  var rooms = List.filled(needs.size, Size(0))
  for _ in 0..total { rooms[neediest(rooms, needs)] += 1 }

  rooms
}

fn neediest(rooms: [Size], needs: [Int]) -> Int {
  weeks = List.filled_by(rooms.size, week => week)
  weeks.min_by(week => (rooms[week] >= needs[week], rooms[week])) else panic("a month has weeks")
}

expect share(90, [10, 10, 20]) == [30, 30, 30]
expect share(90, [10, 60, 10]) == [15, 60, 15]
expect share(90, [10, 99, 70]) == [10, 40, 40]

test "even six weeks have room for a line each" (size: LetterSize) {
  expect size.room_for_entries(6) >= 6 * size.entry_height(1)
}
