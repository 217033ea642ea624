// The measurements of the printed sheet, in CSS pixels. views/month.css draws to the same ones.
import ./lettering

pub table LetterSize | points: Int {
  pt16               | 16
  pt18               | 18
  pt20               | 20
  pt24               | 24
  pt28               | 28
}

// This much of a sheet on its side can be printed on, whether it's A4 or US Letter.
pub const sheet_width = 990
const sheet_height = 728

// What borders and padding take from an entry's width, and add to each height.
const entry_sides = 11
const entry_gap = 3
const week_gap = 5
const headings_gap = 14
const chart_day_sides = 8

// In letter sizes, which is enough for "September 2029" in bold.
const least_name_letters = 9

// A line is 1.125 times the letter size, and a point is 4/3 of a pixel.
fn LetterSize.line_height(self) -> Size { @points * 3 / 2 }

pub fn LetterSize.entry_height(self, lines: Size) -> Size { lines * @line_height() + entry_gap }

// In thousandths of the letter size, as lettering.stet measures.
pub fn LetterSize.entry_width(self) -> Int { (sheet_width / 7 - entry_sides) * 750 / @points }

// A day of the tick chart is as wide as the widest word that it may have.
pub fn LetterSize.chart_day_width(self, has_moves: Bool) -> Int {
  word = if has_moves { "moved" } else { "Wed" }
  (lettering.width(word) * @points).ceil_div(750) + chart_day_sides
}

// On paper, the days leave room beside them for the names.
pub fn LetterSize.width_for_chart_days(self) -> Int {
  sheet_width - least_name_letters * @points * 4 / 3
}

// The largest letters would leave a box only one line, so their month takes two sheets.
pub fn LetterSize.weeks_on_a_sheet(self) -> Size {
  if @points >= 24 { 3 } else { 6 }
}

// Whether weeks with these heights for entries go on one sheet, with their dates and the headings.
spec fn LetterSize.fits_a_sheet(self, rooms: [Size]) -> Bool {
  headings = @line_height() * 5 / 2 + headings_gap
  headings + rooms.size * (@line_height() + week_gap) + rooms.sum() <= sheet_height
}

// Whether a month's weeks go on one sheet, or from 24 point up, three to a sheet on two.
pub spec fn LetterSize.fits_the_paper(self, rooms: [Size]) -> Bool {
  opaque
  if @points < 24 { return @fits_a_sheet(rooms) }
  3 < rooms.size <= 6 and @fits_a_sheet(rooms[..3]) and @fits_a_sheet(rooms[3..])
}

// Each week's height for entries, given the height that each could use.
pub fn LetterSize.rooms(self, needs: [Int]) -> List<Size> {
  require 4 <= needs.size <= 6
  claim result.size == needs.size and @fits_the_paper(result)

  // However busy the other weeks are, one that needs a line gets it.
  claim every week, room in result { room >= min(needs[week], @entry_height(1)) }

  weeks = min(needs.size, @weeks_on_a_sheet())
  room = @room_for_entries(weeks)
  first_sheet = share(room, needs[..weeks])
  if weeks == needs.size { return first_sheet }
  first_sheet + share(room * (needs.size - weeks) / weeks, needs[weeks..])
}

// The height that's left for entries, after the title, the weekdays and each week's dates.
fn LetterSize.room_for_entries(self, weeks: Size) -> Size {
  headings = @line_height() * 5 / 2 + headings_gap
  sheet_height - headings - weeks * (@line_height() + week_gap)
}

// Shares out a height evenly, except that a busy week may have what a quiet one doesn't need.
fn share(total: Size, needs: [Int]) -> List<Size> {
  require not needs.is_empty()

  // The weeks never add up to more than the sheet.
  claim result.size == needs.size and result.sum() == total

  // No week goes short while another has more than it needs, or more than an even share.
  claim every short, room in result {
    if room < needs[short] {
      every other in 0..needs.size { result[other] <= min(max(needs[other], 0), room + 1) }
    }
  }

  claim every week, room in result { room >= min(needs[week], total / needs.size) }

  var rooms = List.filled(needs.size, Size(0))
  for _ in 0..total {
    invariant every short, room in rooms {
      if room < needs[short] {
        every other in 0..needs.size { rooms[other] <= min(max(needs[other], 0), room + 1) }
      }
    }

    rooms[neediest(rooms, needs)] += 1
  }

  rooms
}

fn neediest(rooms: [Size], needs: [Int]) -> Int {
  weeks = List.filled_by(rooms.size, week => week)
  weeks.min_by(week => (rooms[week] >= needs[week], rooms[week])) else panic("a month has weeks")
}

expect share(90, [10, 10, 20]) == [30, 30, 30]
expect share(90, [10, 60, 10]) == [15, 60, 15]
expect share(90, [10, 99, 70]) == [10, 40, 40]

test "even six weeks have room for a line each" (size: LetterSize) {
  expect size.room_for_entries(6) >= 6 * size.entry_height(1)
}
