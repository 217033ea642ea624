import ./samples { plans_of }

fn laid_out(
  lines: [Str],
  month: time.Month,
  size: LetterSize,
  first: Weekday = :sunday,
) -> List<Week> {
  lay_out(
    plans_of(lines, chose_chart: false),
    Holidays {},
    YearMonth { year: 2027, month },
    first,
    size,
  )
}

fn described(box: DayBox) -> Text {
  "{box.shown.map(it => "{it.text()}").join(", ")} | {box.continued.map(it => "{it.text()}").join(", ")}"
}

test "weeks start on the day that she likes" {
  expect laid_out([], 5, :pt18).map(week => week.boxes.size) == [1, 7, 7, 7, 7, 2]
  expect laid_out([], 2, :pt18, first: :monday).map(week => week.boxes.size) == [7, 7, 7, 7]
}

test "larger letters send more of a day to the list" {
  lines = ["pills daily", "cat daily", "post daily", "bins on Mondays"]
  expect described(laid_out(lines, 3, :pt16)[1].boxes[1]) == "Pills, Cat, Post | Bins"
  expect described(laid_out(lines, 3, :pt20)[1].boxes[1]) == "Pills, Cat | Post, Bins"
}

test "the largest letters have two sheets" {
  lines = ["pills daily", "cat daily", "post daily", "bins on Mondays"]
  expect described(laid_out(lines, 5, :pt28)[5].boxes[1]) == "Pills, Cat, Post | Bins, Memorial Day"
}

test "a busy week borrows room from the quiet ones" {
  weeks = laid_out(["tea tomorrow"; 6], 3, :pt18)
  expect described(weeks[0].boxes[1]) == "Tea, Tea, Tea, Tea, Tea, Tea | "
}

test "every day of the month has a box, with all of its entries" (
  month: time.Month,
  size: LetterSize,
  first: Weekday,
) {
  lines = ["pills daily", "physiotherapy on Mondays", "walk around the park every 3 days at 9"]
  boxes = laid_out(lines, month, size, first: first).flat_map(week => week.boxes)
  expect boxes.map(box => Int(days.date_of(box.day).day))
    == List.filled_by(time.days_in_month(2027, month), at => at + 1)
  plans = plans_of(lines, chose_chart: false)
  for box in boxes {
    found = (box.shown + box.continued).filter(item => item is :reminder(_))
    expect found == entries.entries_on(plans, box.day).map(entry => Item.reminder(entry))
  }
}
