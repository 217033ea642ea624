# Large Print Reminder Calendar

A web page that turns everyday sentences into a large-print month for the refrigerator door. It has no server, and keeps everything in the browser. It's written in Stet, whose pages are experimental, and has only been tried in Chromium.

## Using it

Type a line, such as `bins every other Tuesday, a day later after a holiday` or `lunch with my niece on the last Friday except in August`. The page says it back and shows its next dates before you add it. **What can I write?** has more to borrow.

- **Touch an entry** to find its sentence. There you can move or skip that one date, or change the words.
- **Several times a day** go in one line, as in `pills every day at 8am and 8pm` or `eye drops three times a day`. Touch one to skip it alone.
- **A course** ends after so many dates, as in `physio on Mondays for 6 sessions` or `physio for 6 Mondays`. The page says which is the last.
- **Daily routines** go on a tick chart after the calendar, with a square to tick by pen for each. Any line's **On the tick chart** puts it there, or takes it off.
- **A− and A+** set the letters of the page and the printout, from 16 to 28 point.
- **Print** on A4 or US Letter, on its side and at 100%. The month takes one sheet, or two from 24 point up. The list for crowded days follows it, and the tick chart starts a new sheet.
- **A leaf and a pale blue** mark six or more days in a row with no visit or outing.
- **Settings** has that number, the first day of the week, the holidays, and a spare copy to save or bring back.

To run it, you need Stet and Node 22.15 or later. The tests also need Chromium.

    stet run --watch                  # serves the page
    stet prove --thorough
    stet test --thorough --scripts
    stet release                      # writes the site to site/dist

## The rules that it keeps

The proofs are about calls that return, and dates from 1970 to 2199. They don't show that nothing panics. They take a date's weekday and month, and which days are holidays, from code that's only tested. What the views draw is only tested too.

**No proof says that a line begins or ends on the day that she meant.** Two things are only tested: the year of a date that has none, and the day that a length or a course with no start is counted from. [Limits](#limits) has cases where each goes wrong.

**Changing some of a line's words never changes what the rest of its dates mean, and an end or exception that she adds is read from that day.**
- Proved: when words are looked up among the dates that a line has kept, a start, an end or an exception never gets its day from one of the other two, and words that stay in their role get a day that they had in it.
- Proved: when a line's weeks are carried on, each weekday that she keeps stays in the week that it was in.
- Only tested: which role words have, saving their dates, the years of a run, when a count is carried on, months, added days, and taking out a start. In calendar/, roles.tests, runs.tests and beats.tests draw rewordings on later days. [Changing the words](#changing-the-words) has the rules, and where they stop.

**A line that isn't fully understood is flagged, and never partly applied.**
- Proved: a flagged line gives the calendar nothing, and any other gives it the whole of the rule that was read.
- Proved: a line is only accepted if each word is in the name, is in a clause that was taken, or is a dash. No clause takes the place of an earlier one, and the rule has every exception and shift that was taken.
- Proved: outside quotation marks, no word that's read as the name is "except", "unless", "not", "skip" or another of those in names.stet's `never_in_a_name`. Seeing past a mark at either end of a word is only tested, and a mark that joins two words, as in `Ann+not`, hides both.
- Only tested: splitting a line into words, what each clause means, the rest of what's flagged, and saying it back. A reader that flagged every line would pass these proofs, and so would one that took Tuesday for Friday. So calendar/phrases.tests draws a meaning, words it in one of many ways, and expects it to be accepted with just the days that a diary gives. That only covers the wordings that it knows.
- A reminder's name can be any words, so a condition that the rules under [Names](#names) don't catch is taken as part of the name. It's then printed in full on each entry, and isn't applied.

**No word or number that she typed is lost.** It's applied, printed in the name, or flagged, unless it only joins the others.
- Proved: no word is passed by, as above. That would still hold if a clause took a number that belongs to the name.
- Only tested: where the name ends and the dates begin, that a clause uses each of its words, printing the name, and the other rules under [Names](#names). reading/clauses.tests puts clauses together, and expects a change to any number, day or month to change what's said back. reading/edges.tests expects a name that begins with a number to read as it does in quotation marks, or to be flagged.

**The calendar never shows a time that she didn't give as a time.**
- Proved: a line with no "at", "from", "am", "pm", "noon", "midday", "o'clock" or colon is given no time by the clock. Outside a list, figures are taken only by a mark of their own. An entry shows a time only if its line has it.
- Proved: each time in a list that's accepted is a part of the day, or an hour with its am or pm. A line has from one to six entries a date, with no time or label twice. They have every time of its list, and are as many as any count from "twice" up.
- Only tested: that the hour and minute are the ones she typed, which half of the day they're in, where a list begins and ends, that parts of the day at the end of a name become one, which of its figures are marked, and that marked figures are accepted. [Times of day](#times-of-day) says what gives a time, and where that rule stops.

**Moving one occurrence never shifts the later ones.**
- Proved: moving, skipping or putting back one date leaves every other date of that line where it was. Her moves stay saved when she rewords the line.
- Proved: adding a line keeps her other lines, though not an example that she has only moved or ticked.
- Proved: a moved entry stays where she put it, even when the line's exceptions, start, end or months rule out the day that it came from. It goes just when they rule out its new day too, or when the repeat no longer has its usual day. Which days the repeat has is only tested.

**Skipping one time changes no other time or date.**
- Proved: a time is due on its date's day, wherever that has been moved, unless she has skipped that time of that date. Skipping it or putting it back leaves every other time and date of the line as it was. Rewording keeps her skips.
- Proved: a date with every time skipped is off the line's schedule, which is what quiet days go by.
- Only tested: that the buttons skip the entry that she touched, and that the next dates use that same schedule.

**A coming entry that she moved never leaves the calendar without her being told.**
- Proved: given the calendar before a change and after it, the page finds just the moved entries, dated today or later, that were on it and no longer are. Each has its own name and date.
- Only tested: that it compares them at every change and every Undo, and the notice that names what it found.
- This goes by dates. A moved date that loses one of its times and keeps another hasn't gone.
- A move that new words or holidays take off is still saved. Its line says that it has gone until that day is over, and it comes back if a later change allows it.
- Putting an entry back on a day that's ruled out takes it off the calendar. So does moving it to another such day, once the day that it came from is ruled out.

**Exceptions are applied, and a holiday shift never loses a date unless one of them names it.**
- Proved: a line's start, end and months go by the usual day alone. A date within them is kept and shifted, even to a day outside them, and a date outside them is never shifted in.
- Proved: an exception cancels a date whether it names the usual day or the shifted one, and a date within the limits is lost for no other reason. She can still move one by hand to a day that's ruled out.
- Proved: a date is shifted just when a holiday falls where her words say, and by just her number of days.
- Only tested: reading the limits, working out an end, where a repeat is counted from, which days a pattern or "the first Monday" covers, and which days are holidays.

**A line with a length has no date outside it, unless a holiday shifts it there or she moves it there.**
- Proved: a length of days or weeks gives a line a start and an end that take in just that many days. The rules above for a start and an end then apply.
- Only tested: reading the length, and how many days a length of months or years has.

**A course that she adds has just as many dates as she asked for.**
- Proved: while its line has no moves or skips, an accepted course has just as many entries on the calendar as the number that was read, whatever her holidays are. That counts any that are already over, and a holiday shift can put two on one day.
- Proved: they're the line's first dates, from the day that it begins. A course only gives its line an end, so the rules above for exceptions, shifts and moves apply.
- Proved: the page always finds that many dates, unless there are too few by the end of 2199, or a holiday shifts one outside the years 1970 to 2199.
- Only tested: which words are read as a course, its number and its day of the week, the year of a session that she has missed, and the number and last date that are said back.

**The next dates agree with the calendar.**
- Proved: each is on the calendar on that day, and they're in order, once each. None in the next ten years is left out, unless the list is full of dates that are no later.

**Everything that's due is shown just once, and nothing is shrunk below her chosen size.**
- Proved: a day's entries are all that's due on it, once each, and nothing else. Each has its line's name and its own time or label, and says "(moved)" just when it isn't on its usual day. Those with no time come first, and the rest are in order of time.
- Proved: each day of the month has one box, under its weekday. The box and the list below have the day's holidays between them, and just those of its entries whose lines aren't on the chart, in order.
- Proved: everything that's due in the month for a line on the chart has one square, in the row for its time or label, and nothing else has any. No row is empty or there twice, and they're in order of time.
- Proved: each day is in just one part of the chart, and no part has more days than the page works out there's room for.
- Proved: her choice of the chart wins, and rewording keeps it. Until she chooses, a line is on it just if it's daily and isn't a visit. Which lines are daily is only tested.
- Proved: going by the heights that the page works out, no box overflows, and a day's list only begins with something that wouldn't have fitted. The weeks fit on their sheets, and each has room for at least a line.
- Only tested: those heights and the sheet's measurements, how much more room a busy week asks for, and the size of the letters. test/printing.mjs prints to PDF at each size on both papers, counts the sheets and checks that nothing was shrunk. The browser's own date picker and print dialog keep the browser's size.
- Only tested: that the chart is never cut off or shrunk. The browser breaks it across sheets and repeats its headings. test/printing_chart.mjs prints 48 rows at each size on both papers, and reads back each sheet's month, days, names and squares.
- Only tested: the guess that puts a time with no am or pm in order, and that entries and rows at the same time keep the order of her lines.

**Long stretches with no visit or outing are marked.**
- Proved: a day is marked just when it lies in a long enough run of days with no visit on the calendar, counting those in the months on either side. The day of a visit is never marked, wherever it has been moved. The stretches named below the calendar are just the marked days.
- Only tested: what counts as a visit, which is guessed from its name, and that an empty calendar has no marks. Each line has a tick box to correct the guess, and it's proved that her choice wins.

Saving, Undo and using two tabs are only tested.

## Times of day

Figures are a time of day only when she marks them as one:
- after "at", or as a range after "from": `at 14.30`, `from 14 to 16`.
- with a colon: `14:30`.
- with "am" or "pm": `2pm`. "Noon" and "midday" are 12 pm.

One mark serves both ends of a range, as in `2 to 4pm` and `10-11:30`, and [a list's "at"](#several-times-a-day) can serve its later times. A marked time may be on the 24-hour clock. "O'clock" is enough of a mark for 0 and 13 to 23, but `3 o'clock` needs its "at". `At ten to three`, `at five to three` and `at 20 to 3` are flagged, since they may mean just before the hour, but `at 10 to 3` is a range. Of minutes in words, only "half past" is read.

An hour from 01 to 09, written with its zero, is in the morning, so `06:30` is 6:30 am, while `6:30` is printed as it's typed. Her words can say otherwise: `06:30 in the evening` is 6:30 pm. The zero is also passed over if a "pm" can serve both ends of a range, as in `02:00 to 4pm`, or if the line has a word for later in the day, as in `evening pills daily at 06:30` and `pills nightly at 09:00`. Those are printed with no am or pm. Other words, such as "supper", say nothing about it.

Any other figures are a day of the month (`dentist 19 March`), part of the name (`20 mg statin every day`), or flagged (`physio 15 Mondays`). Where they're flagged after the dates and could be a time, as in `club on Mondays 14.30`, the flag says to put "at" before them, or "from" before a range.

Saved lines are read by this rule too, and keep their words and their moves.

**Where this rule stops.** It goes by the marks, and not by the sense, so read what the page says back:
- A time with no mark, where a name can be, is printed in the name: `club 14.30 on Mondays` is "Club 14.30", and so is `Mondays club 14.30`. It doesn't count in putting a day's entries in order.
- Marked figures are a time even if she meant something else: `kids club ages from 5 to 15 on Fridays`, or `read John 3:16 on Sundays`. Quotation marks keep them in the name.
- A dash with spaces around it can join a range, or just set a time off from the name. Straight after a name, `suite 20 - 10:30` keeps its 20, and `suite 20 - 10am` and `club 10 - 11:30` are flagged. But `club 2 - 4pm` is a range, and so is `room 6 - 2pm`. A comma in place of the dash keeps the two apart, and "from" makes them a range.
- A marked range after a date is a time, as in `March 3, 2-4pm`. So is `March 3, 10 - 4pm`. But `March 1, 8, 15 - 4pm` and `June 3 - 7 - 4pm` are flagged, since the number before the last dash may well be a day.
- Other figures beside a date may be read as a day: `dentist March 3, 14` is on March 3 and March 14, and `doctor in room 6, 19 March` is on March 6 and March 19. "On" or quotation marks keep the number in the name. Out of order, as in `suite 20, 3 March`, they're flagged.

## Several times a day

A line may list up to six times, with commas or "and": `at 8am, 2pm and 8pm`, or `every morning and evening`. Each is a part of the day, or a clock time that's known to be am or pm without help from the others. A range, the same time again, or anything else in a list is flagged with advice.

A count, from `twice a day` to `6 times daily`, means every day unless the line has another repeat. Its entries have no time, and are labelled "1 of 3" and so on. If she lists times too, they're used, and a count that disagrees is flagged.

Apart from [parts of the day that end a name](#parts-of-the-day-that-end-a-name), a line that can be read with one time, or none, is read that way. So `morning and evening pills every day` keeps those words in its name, and `pills every morning, at 8am` has one time.

- Each time in a list needs its mark, so `at 8am and 20` is flagged. The list's "at" serves figures that are written like its first, as in `at 08.00 and 20.00`. It also serves those with their own part of the day, as in `at 8am and 6 in the evening`, though not the 1 to 4 of `at 8am and 2 at night`, which may be a dose.
- A part of the day, a comma, and an hour in that part might be one time or two. So `every morning and evening, at 8am and 8pm` is flagged. With "and", as in `every evening and at 10pm`, they're two.
- "Bedtime", "midnight", "with breakfast" and the like are flagged among several times. Other words aren't known as times, so `pills at dawn, noon and 8pm daily` is "Pills at dawn", twice.
- "Once a day" disagrees with a list. `every 8 hours`, `2 - 3 times a day` and `at least twice a day` are flagged.

**Skipping one time.** Moves, skips, exceptions and holiday shifts take a date with all its times. She can also skip one time alone, and put it back. That skip follows its date if the date moves, and counts whenever the line has that time or label. A date with every time skipped counts as skipped, for the next dates and for quiet days.

### Parts of the day that end a name

If the part of a name before the dates would end with two or more parts of the day, joined by commas or "and", they're the line's list of times, with their "in the" or "at". So `metformin morning and evening every day` is "Metformin", twice. A part that's there twice is flagged, and so is any other time in the line, even in `pills morning and evening at 8pm daily`. So is a name that's left hanging, as in `pills for morning and evening daily` and `pills mid-morning and evening daily`.

Saved lines are read by this rule too, and keep their words, moves, skips and tick boxes.

**Where this rule stops.** In these the words stay in the name, and give no extra entry or square, so read what the page says back:
- They're in quotation marks, or are the whole name, as in `morning and evening every day`.
- More of the name follows them straight away: `pills morning and evening with food daily`, or `pills morning, evening and bedtime daily`.
- No dates follow the name, as in `daily pills morning and evening`, or they're in the part that goes on after the dates, as in `pills daily with food morning and evening`. A start, an end or an exception counts as dates.
- There's just one: `metformin in the morning every day`.
- Something else is between them: `in the morning and the evening`, `2 in the morning and 1 at night`, `morning and late evening`, a bracket or a semicolon.

It goes by the words, and not by the sense. With no comma, `pills morning afternoon and evening daily` is "Pills morning", twice, while `quiz night, afternoon and evening on Fridays` is "Quiz", three times.

## Courses

A repeating line may have `for 6 sessions` or `for 6 visits` wherever it could have a length. `For 6 Mondays`, with any of the seven days, means `on Mondays for 6 sessions`. The number is from 2 to 99 in figures, or up to twelve in words.

- The course is the line's first so many dates. They're counted from its start, or else from the day that it was first given a course or a length. Rewording doesn't restart it.
- A date that its exceptions or its months leave out doesn't count, so the course runs on. A date that a holiday shifts counts once, even if it lands on another of them, or before the start. The course is counted again if she changes her holidays.
- An exception with no year means the one that has just gone, if the course had begun by then and the next one would be after its last date. A run of days goes back whole, if the course had begun by its end. The year is then kept, whatever becomes of the course or her holidays. A saved course whose exception went to the next year is read this way too.
- The page says back the number and the last date, before she adds the line and afterwards.
- A number out of range is flagged with advice. So is a course with an end, a length, named dates or several times a day, and one that can't have all its dates by the end of 2199, as in `for 6 Mondays except Mondays`. With no repeat, she's asked when it is.

**Moving and skipping.** These never change another date, so one that she skips by hand isn't made up. To make it up, she can move it, or name it after "except". It only needs its year if the course runs on to the same date next year. An entry that she moved stays even if new words leave out the day that it came from, and is then an extra one. If her changes alter the number or the last date, the line says what they are now.

**Where this rule stops.**
- Other wordings aren't courses. `6 times`, `for 20 doses`, `for 6 weekdays`, `for 6 Monday mornings`, `for 6 Mondays and Thursdays` and `table for 2, Fridays` are flagged. `physio, 6 sessions, on Mondays` and `physio for the next 6 sessions on Mondays` keep those words in the name, and never end.
- It goes by the words, and not by the sense, so `dinner for 2 Fridays` is "Dinner", twice. Quotation marks keep the words in the name.

## Changing the words

**Dates.** Words that stay in the same role, as a start, an end, an exception or a named date, keep their date. Words that she newly uses in a role are read from that day, whatever the line said elsewhere.
- Either end of a run keeps its year when she adds, changes or removes the other, in an exception too. A named date counts as the same date when it becomes an end of a run, or is left over from one.
- A new end with no year is the next one, and is flagged if that's a year or more after the start. The end of an exception or of named days may also be up to 60 days back, so on January 26, `except January 18` can become `except January 18 to 25`.
- A new first day with no year is the last one before the run's end. But if that end has gone by, a first day that's after it and within 60 days of today is flagged.
- A year after days that share a month serves both, as in `June 3 to 7, 2028`. Otherwise it's only its own date's, so to move a whole run to another year she gives both their year.
- A flagged line keeps the day that it was typed on, unless she gives it a new date, or a new use for an old one. Then the dates that could be read in it are kept, and the rest are read from that day, as are a course's exceptions that name a month. A date with no "starting", "until" or "except" that could be read isn't counted as having a new use, since that word may be the slip.

**The count.** While the gap stays the same and she types no new start, the days that she keeps stay on their beat, and added days join those weeks or months.
- A week is from Monday on, but a Sunday stays with the days that she names beside it, as in `Saturday and Sunday` or `Sunday and Monday`.
- The line is counted afresh if she keeps none of its days and its start is one of the new ones, or if all the months that she names are off its beat.
- Taking out a start that's today or earlier changes no coming date. A length or a course is still counted from it, and `haircut every 6 weeks` keeps the day that it took from it. Any other line then fills earlier days too, and a holiday could shift one of those to a coming day. With no repeat left, she's asked when it is.
- If the start was still to come, the line is counted as if it had never had one, and a length or a course begins on the day of the change.

Saved lines keep their words, moves, skips, tick boxes and dates, though one whose exception had swallowed its end now has that end. A date or a count that an earlier rewording put wrong stays as it was saved, until she gives its year or a start.

## The tick chart

A line starts on the chart if it repeats every day, whatever its limits and exceptions, unless it's a visit or outing. Named dates start in the boxes, even as `every day June 3-7`, and so does a bare `from June 3 to June 7`. `every day from June 3 to June 7` starts on the chart. Her own choice wins, and lasts through rewording. Choices and skips are saved, go in the spare copy, and can be undone.

- A line on the chart leaves the boxes and the list. Its dates stay the same, and a visit still counts as one.
- There's a row for each time or label of each line, in the order of a day's entries. A row with nothing due that month is left out, and with no rows there's no chart.
- Each entry that's due is an empty square under its weekday and date, and a moved one says so. Touching it is like touching an entry. The page doesn't record doses taken.
- The month is split into runs of days, to fit the paper or a phone. Each part has its own names and day headings, and each sheet names the month. A month with a moved square has wider days, and may take more parts.
- The calendar says "See tick chart" beside its title, or from 24 point up, at the foot of its second sheet.
- A row that's taller than a sheet, from a very long name or many dates moved to one day, runs on to the next. That sheet has the headings, but doesn't repeat the name.

## Names

A line's name is whatever isn't read as a date, a time, an exception or a limit. Outside quotation marks, a line is flagged if its name would hold:
- "skip", "skipping", "through", "thru", "during", "since", "beginning" or "ending".
- a season after "this", "next" or "all", with or without "the". The seasons are spring, summer, autumn, fall and winter, and also Christmas, Easter and term.
- a count, in figures or words, straight after "for" or straight before a day of the week, as in `pills for 20 doses daily` or `club 1 and 3 Mondays`. "Weekdays" and "weekends" are days of the week too.
- a comma, in the part of a name that goes on after the dates with "with" or "at", as in `club on Thursdays at the hall, no meeting on Thanksgiving`.

The flag marks the words, says what to write instead, and has a button to put them in quotation marks, which keep any words in a name. Words that can be applied still are, as in `choir on Thursdays at the hall, skip March 11`, `physio on Mondays for 6 weeks`, `physio for 6 Mondays` and `swim at 9 Mondays`. A saved line that these rules catch keeps its words and its moves, and is flagged like any other.

**Where these rules stop.** The page can't know every condition in English. These lines are accepted, with the condition printed and not applied, so read what the page says back:
- Other words: `fish in Lent on Fridays`, `swim alt Tuesdays`, `swim no Sundays`, or `swim on Mondays at the lido this June`.
- A count anywhere else: `physio, 6 sessions, on Mondays`, or `injection 3 monthly on the 1st`. That's what lets `take 2 pills every day` and `bridge in room 6, Mondays` through.
- Another mark in place of the comma: `club on Thursdays at the hall (no meeting on Thanksgiving)`, or the same with a semicolon.
- A comma in the first part of a name, or before any dates: `club, no meeting on Thanksgiving, on Thursdays`. That's what lets `lunch with Ann, Joan and Tom on Fridays` through.

**Where a name meets its dates.** A word that could belong to either is flagged:
- A number that a comma or a spaced dash sets off from a date or a time, with the name straight after it: `at 9pm - 20 mg statin`, or `tomorrow, 2 pills`.
- A word whose second half would be read as the dates: `twenty-first of March`, `3-monthly`, or `bins-Tuesdays`.
- Minutes beside an hour: `quarter past 8pm`, or `at 8 30 pills`.
- A length straight after the name that leaves no time for a second turn: `fill the pill box for a week every Sunday`.

**"Is" and "are".** As the last word of a name, outside quotation marks, these are left out, so `bins are every Tuesday` is "Bins". Anywhere else they stay: `lunch is on Fridays with Ann` is "Lunch is with Ann".

**Birthdays.** A name that then ends in "birthday" or "anniversary", in quotation marks or not, comes every year if it has one date and no year. `Tom's birthday is on March 3` does, but `Joan's birthday party is on May 4` and `birthday of Tom on March 3` come once.

**Points.** A number that begins a name keeps its point, as in `.25 mg digoxin every day`.

**Brackets.** A bracket that opens and closes around words of the name keeps both ends, as in "Dentist (Dr Patel)", and an "is" that it closes on stays in. Brackets around the dates go with the dates, and one with no partner isn't given one.

## Limits

The owner has accepted these. Each can put a wrong day on the door, or take a right one off, with no flag, so read what the page says back.

- After an exception, "until", "till" or "through" only gives the line's end if it follows a comma, a semicolon or a closing bracket, as in `pills every day, except January 18, until March 1`. With no such mark, or straight after the first date of an "except from", it ends the run that's left out. So `except January 18 until March 1` and `except from January 18, until March 1` both leave out six weeks, and the line never ends.
- `except December 25` is only the next one, and not every year.
- `club 2 - 4pm` is a range and `club 14, 21 June` is two days, so `room 6 - 2pm` and `room 6, 19 March` lose their room.
- `swim no Sundays` is on every Sunday. [Names](#names) has other conditions that are printed and not applied.
- `away Friday to Monday` comes every week, and `every other weekday` is all five days of every other week.
- An example becomes hers only by rewording. One that she has only moved or ticked goes with her first line, and Undo brings it back.

These are from [REVIEWS.md](REVIEWS.md), and the owner has left them as they are. Each can put a wrong day or too few squares on the door, with no flag.

| If she writes | She gets | This works |
|-|-|-|
| `for 7 days` or `for 6 sessions`, in a flagged line whose name already had "for" | a count from the day of the flagged line | add `starting today` |
| a new length in an old line, for a new prescription | a count from the old first day | add `starting today` |
| `from February 1 to January 31`, in January | the year that's just ending | `starting February 1 until January 31` |
| `except in August 12-2pm` | only August 12 left out, and a time of 2 pm | `except in August, 12-2pm` |
| `from June 3 to June 7 every year` | June 3, once | `from June 3 to June 7`, in a new line each year |
| `from January 15 for 5 days every month` | January 15, once | `on the 15th, 16th, 17th, 18th and 19th of every month` |
| `from Saturday until Saturday` | one day | `from January 9 until January 16` |
| `for 3 visits each day`, or `for 2 sessions each week` | a course of that many in all | `3 times a day`, or just the days of the week |
| `pills 3x daily` or `pills thrice daily` | one square a day | `pills 3 times daily` |
| `daily pills morning and evening`, or `pills morning and evening with food daily` | one square a day | `pills with food every morning and evening` |
| `on Fridays except the last of the month` | the month's last day left out | `except the last Friday` |
| `except the first Saturday and Sunday` | every Sunday left out | `except the first Saturday and the first Sunday` |
| `on March 7, 2028, 14 and 21` | the 14th and 21st of the next March | each date with its month and year |
| `Tom's birthday March 3 1985` | one day in 1985 | `Tom's birthday March 3` |
| a course on Mondays and Tuesdays, `a day later if it's a holiday` | two sessions on one day | `except holidays` |
| a new weekday for a course that has begun | earlier days counted as had | a new start, and the number that are left |

The printout doesn't say that a flagged line was left off, so mend any before printing.

## Where the brief was silent

The owner has settled these:
- "A day later after a holiday" is read as bin collections work: a holiday on that day, or earlier in its week from Monday on. "If it's a holiday" and "if the day before is a holiday" are narrower. A date is shifted once, even onto another holiday.
- A quiet stretch is six days, unless she changes it.
- From 24 point up, the month takes two sheets.
- A session that she skips by hand isn't made up, one that she moves can stay as an extra, and a course is counted again when the holidays change.
- "Quarterly" or "every 6 months", with its months named, counts from its first day in one of them, on or after its start or else the day that it's written. A named month that's off that beat has no date.

The rest are the page's own choices:
- "Every other Tuesday" counts from the first one on or after the day that it's written, and a button counts from a week later. With no start, length or course, a line fills earlier days too, even if it has an end.
- A line with a length and no start begins on the day that the length was first typed, and both ends are said back. That day doesn't set the beat of "every other" or "quarterly", and it doesn't say which days, so `haircut every 6 weeks for a year` is asked for its first date. Saved lines are read this way too. A saved move from before that day only shows if its new day is one that the line allows. If a coming one doesn't, its line says that it has gone.
- "Tomorrow" and "March 3" are fixed when they're typed, and [keep that meaning](#changing-the-words) when the line is reworded or mended. With no year, a date is the next one, though a start may be up to 60 days back. An end or an exception is the next one once the line has begun, apart from [a missed session](#courses), and an exception may also name the days before that to which a holiday could shift it. An end that would then be a year or more after the start is flagged.
- The 31st falls on the last day of a shorter month.
- A line that could only be applied in part is flagged: a named date with an end (`trip on June 3 for 2 weeks`), "every" with a weekday and one date (`every Tuesday, March 2`), "except from" with no end, and a run whose bare last number is earlier in the month than its start (`tomorrow until 5`, typed on the 8th).
- "For" gives a length with a count, or as in "for a week" and "for the next month". So `order pills for 3 months on the first Monday` ends after three months, but "for morning" and "for the next day" stay in the name.
- A day with no month of its own, between a date with its month first and one with its day first, is flagged, in an exception too. For `June 3-7 and 12 July`, there's a button for June 7 and one for 7 July. `2027-06-03` has its month first, but "tomorrow" doesn't, so `tomorrow until 12 and 20 July` runs to July 12.
- Words with two meanings, such as "next Friday", "on the 15th" and "every second Tuesday", are flagged, with a button for each meaning. Quotation marks keep words in the name, as in “Sunday roast”.
- Dates that are named one by one, or as in `June 3-7`, are a line's repeat, so a moved entry goes if its own is no longer named. The May of "the last Monday in May" is a limit, like any other months.
- The holidays of the United States, of England and Wales, and of Canada are built in, by today's rules. The first choice is guessed from the browser's language. She can leave any out, and add her own.
- The examples go when she adds her first line. On a narrow screen the days become a list.

## The code

In site/src, rules/ has dates, holidays and moves, and reading/ turns a line into a rule and back into words. calendar/ has the notebook and lays out the sheet and the chart. Those three have no vars or views, and hold all the claims. state/ has the vars, and views/ draws them.

The page uses Stet's look, icons, dialog, toasts and undo. It leaves out extra/data_table, since the month and the chart are measured for paper and have no records to sort or filter.
