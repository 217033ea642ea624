# Large Print Reminder Calendar

This web page is for someone who likes her month on the refrigerator door. She types her chores, visits and medicines as everyday sentences. The page says each one back, and fills a large-print calendar that she can print. It has no server, and keeps everything in her browser.

## Run it

You need Stet, and Node 22.15 or later. Run this, and open the address that it prints:

    stet run --watch

To put the page on a web host, run `stet release`, which writes it to site/dist. Stet's pages are experimental, and this one has only been tried in Chromium.

## Add a line

Type a sentence under **What would you like to remember, and when?** Suppose that it's Friday, January 8, 2027, and the page has the holidays of the United States. You type:

    bins every Tuesday, a day later after a holiday

The page says back:

    Bins
    Every Tuesday.
    It comes a day later if there’s a holiday on that day or earlier in its week, from Monday on.
    Next dates
    Tuesday, January 12
    Wednesday, January 20 (a day later for M. L. King Day)
    Tuesday, January 26
    Tuesday, February 2

If that's what you meant, touch **Add**. The line goes on the calendar, in place of the examples. If the page doesn't understand a line, it flags the words at fault, and none of the line goes on the calendar. **What can I write?** has more lines to borrow.

Touch any entry to find its sentence. There you can move or skip that one date, or change the words. **Settings** has the holidays, the first day of the week, and a spare copy to save or bring back.

## Print the month

Turn to the month with **Earlier** or **Later**, and choose letters from 16 to 28 point with **A−** and **A+**. Touch **Print**, and use A4 or US Letter, on its side and at 100%.

The month takes one sheet, or two from 24 point up. A crowded day continues in a list after it. Daily routines, such as pills, start a new sheet, as a chart with squares to tick by pen.

## What is proved, and what is only tested

The proofs are about calls that return, and dates from 1970 to 2199. They don't show that nothing panics. They take a date's weekday and month, and which days are holidays, from code that's only tested. What the page draws is only tested too, as are saving, Undo and using two tabs.

**No proof says that a line means what she meant,** so read what the page says back. A reader that flagged every line would pass the proofs, and so would one that took Tuesday for Friday. The tests draw a meaning, word it in one of many ways, and expect just the days that a diary gives, but that only covers the wordings that they know.

**Reading a line**
- Proved: a flagged line gives the calendar nothing, and any other gives it the whole of the rule that was read.
- Proved: a line is only accepted if each word is in the name, is in a clause that was taken, or is a dash. No clause takes the place of an earlier one, and the rule has every exception and shift that was taken.
- Proved: outside quotation marks, no word of a name is "except", "unless", "not", "skip" or another of those in names.stet's `never_in_a_name`.
- Only tested: splitting a line into words, seeing past a mark at either end of one, where the name ends, what each clause means and that it uses all its words, the rest of what's flagged, printing the name, and saying the line back.

**What a line remembers**
- Proved: when a start, an end, an exception or a named date is given its day, that day goes into what the line is to remember, and adding it takes the place of no earlier one. So does the first day of a length or a course with no start.
- Proved: when words are looked up there, a start, an end or an exception never gets its day from one of the other two, and words that stay in their role get a day that they had in it.
- Proved: when a line's weeks are carried on, each weekday that she keeps stays in the week that it was in.
- Only tested: the year of a date that has none, the day that a length or a course is counted from, which role words have, that what's to be remembered reaches the save, when a count is carried on, its months and added days, taking out a start, and older saves.

**Times of day**
- Proved: a line with no "at", "from", "am", "pm", "noon", "midday", "o'clock" or colon is given no time by the clock. Outside a list, figures are taken only by a mark of their own. An entry shows a time only if its line has it.
- Proved: each time in a list is a part of the day, or an hour with its am or pm. A line has from one to six entries a date, with no time or label twice. They have every time of its list, and are as many as any count from "twice" up.
- Only tested: that the hour, the minute and the half of the day are the ones she typed, where a list begins and ends, that parts of the day at the end of a name become one, which of its figures are marked, and that marked figures are accepted.

**Moving and skipping**
- Proved: moving, skipping or putting back one date, or one time of it, leaves every other date and time of the line as it was. A time that isn't skipped is due wherever its date is, and a date with every time skipped is off the line's schedule.
- Proved: a moved entry stays where she put it, even when the line's exceptions, start, end or months rule out the day that it came from. It goes just when they rule out its new day too, or when the repeat no longer has its usual day.
- Proved: given the calendar before a change and after it, the page finds just the moved entries, dated today or later, that have gone. Each has its own name and date.
- Proved: rewording keeps her moves and skips. Adding a line keeps her other lines, though not the examples.
- Only tested: that the buttons skip the entry that she touched, that the next dates use the same schedule, that the calendars are compared at every change and every Undo, and the notice of what has gone.

**Starts, ends, exceptions and holidays**
- Proved: a line's start, end and months go by the usual day alone. A date within them is kept and shifted, even to a day outside them, and a date outside them is never shifted in.
- Proved: an exception cancels a date whether it names the usual day or the shifted one, and a date within the limits is lost for no other reason.
- Proved: a date is shifted just when a holiday falls where her words say, and by just her number of days.
- Proved: a length of days or weeks gives a start and an end that take in just that many days.
- Only tested: reading limits and lengths, working out an end, the days in a length of months or years, where a repeat is counted from, and which days it or "the first Monday" covers.

**Courses**
- Proved: while its line has no moves or skips, an accepted course has just as many entries as the number that was read, whatever her holidays are. That counts any that are over, and two may share a day.
- Proved: they're the line's first dates, and a course only gives its line an end. They're always found, unless there are too few by the end of 2199, or a holiday shifts one outside the years 1970 to 2199.
- Only tested: which words are a course, its number and its weekday, the year of a missed session, and the number and last date that are said back.

**The calendar and the chart**
- Proved: each of a line's next dates is on the calendar, and they're in order, once each. None in the next ten years is left out, unless the list is full of dates that are no later.
- Proved: a day's entries are just what's due on it, once each. Each has its line's name and its own time or label, and says "(moved)" just when it isn't on its usual day. Those with no time come first, and the rest are in order of time.
- Proved: each day of the month has one box, under its weekday. Between them, the box and the list below have the day's holidays, and just those of its entries that aren't on the chart, in order.
- Proved: everything that's due in the month for a line on the chart has one square, in the row for its time or label, and nothing else has any. No row is empty or there twice, and they're in order of time. Each day is in just one part of the chart.
- Proved: her choice of the chart wins, and rewording keeps it. Until she chooses, a line is on it just if it's daily and isn't a visit.
- Proved: going by the sizes that the page works out, no box overflows, no part of the chart has too many days, and a day's list only begins with something that wouldn't have fitted. The weeks fit on their sheets, each with room for at least a line.
- Only tested: those sizes, the extra room for a busy week, which lines are daily, and the order of entries at the same time or with no am or pm. So is that nothing is cut off or shrunk, for which the scripts in test/ print the month and the chart at each size on both papers.

**Quiet days**
- Proved: a day is marked just when it lies in a long enough run of days with no visit, counting the months on either side. The day of a visit is never marked, wherever it has been moved. The stretches named below the calendar are just the marked days. Her choice of what's a visit wins.
- Only tested: guessing a visit from its name, and that an empty calendar has no marks.

## The rules that must always hold

1. A line that isn't fully understood is flagged, and never partly applied.
2. No word or number that she typed is lost. It's applied, printed in the name, or flagged, unless it only joins the others.
3. Changing some of a line's words never changes what the rest of its dates mean, and an end or exception that she adds is read from that day.
4. The calendar never shows a time that she didn't give as a time.
5. Moving one occurrence never shifts the later ones, and skipping one time changes no other time or date.
6. A coming entry that she moved never leaves the calendar without her being told.
7. Exceptions are applied, and a holiday shift never loses a date unless one of them names it.
8. A line with a length has no date outside it, unless a holiday shifts it there or she moves it there.
9. A course that she adds has just as many dates as she asked for.
10. The next dates agree with the calendar.
11. Everything that's due is shown just once, and nothing is shrunk below her chosen size.
12. Long stretches with no visit or outing are marked.

[Limits](#limits) has the known cases in which the page falls short.

## The other rules

### Names

A line's name is whatever isn't read as a date, a time, an exception or a limit. Quotation marks keep any words in it, as in “Sunday roast”. Outside them, a line is flagged, with advice and a button to add them, if its name would hold:
- "skip", "skipping", "through", "thru", "during", "since", "beginning" or "ending".
- spring, summer, autumn, fall, winter, Christmas, Easter or term after "this", "next" or "all", with or without "the".
- a count, in figures or words, straight after "for" or straight before a day of the week, "weekdays" or "weekends": `pills for 20 doses daily`, or `club 1 and 3 Mondays`.
- a comma, in a part that goes on after the dates with "with" or "at": `club on Thursdays at the hall, no meeting on Thanksgiving`.

A word that could belong to either the name or the dates is flagged too:
- A number that a comma or a spaced dash sets off from a date or a time, with the name straight after it: `at 9pm - 20 mg statin`.
- A word whose second half would be read as the dates: `twenty-first of March`, or `3-monthly`.
- Minutes beside an hour: `quarter past 8pm`, or `at 8 30 pills`.
- A length straight after the name that leaves no time for a second turn: `fill the pill box for a week every Sunday`.

A name's last word is left out if it's "is" or "are", unless quotation marks or brackets close on it. A number that begins a name keeps its point, as in `.25 mg digoxin`. Brackets around words of the name keep both ends, those around the dates go with the dates, and one with no partner isn't given one.

A name that ends in "birthday" or "anniversary", in quotation marks or not, comes every year if it has one date and no year.

### Dates and their years

"Tomorrow" and "March 3" are fixed when they're typed. Through any rewording, they keep their date while they stay in the same role: a start, an end, an exception or a named date. Words that she newly uses in a role are read from that day.

A date with no year is the next one, with these differences:
- A start may be up to 60 days back, and a run is the one that ends next.
- An end or an exception is the next one once the line has begun. An exception may also name the days before that to which a holiday could shift it. An end that would be a year or more after the start is flagged.
- In a course, an exception is the one that has just gone, if the course had begun by then and the next would be after its last date. A run goes back whole, if the course had begun by its end. That year is kept, whatever becomes of the course or her holidays.

Either end of a run keeps its year when she adds, changes or removes the other. So does a named date that becomes an end of a run, or is left over from one.
- A new end of an exception or of named days may be up to 60 days back, so on January 26, `except January 18` can become `except January 18 to 25`.
- A new first day is the last one before the run's end. But if that end has gone by, a first day that's after it and within 60 days of today is flagged.
- A year after days that share a month serves both, as in `June 3 to 7, 2028`. Otherwise it's only its own date's.

A flagged line keeps the day that it was typed on, unless she gives it a new date, or a new use for an old one. Then the dates that could be read in it are kept, and the rest are read from that day, as are a course's exceptions that name a month. A date with no "starting", "until" or "except" that could be read isn't counted as having a new use, since that word may be the slip.

These are flagged:
- Words with two meanings, such as "next Friday", "on the 15th" and "every second Tuesday". There's a button for each meaning.
- A day with no month of its own, between a date with its month first and one with its day first: `June 3-7 and 12 July`. There's a button for each month. `2027-06-03` has its month first, but "tomorrow" doesn't.
- A line that could only be applied in part: a named date with an end (`trip on June 3 for 2 weeks`), "every" with a weekday and one date (`every Tuesday, March 2`), "except from" with no end, and a run whose bare last number is earlier in the month than its start (`tomorrow until 5`, typed on the 8th).

### Repeats

- "Every other Tuesday" counts from the first one on or after the day that it's written, and a button counts from a week later.
- "Quarterly" or "every 6 months", with its months named, counts from its first day in one of them, on or after its start or else the day that it's written. A named month that's off that beat has no date.
- With no start, length or course, a line fills earlier days too, even if it has an end.
- The 31st falls on the last day of a shorter month.
- After an exception, "until", "till" or "through" gives the line's end if it follows a comma, a semicolon or a closing bracket, and "thru" is flagged there. With no such mark, or straight after the first date of an "except from", it ends the run that's left out.

When she rewords a line with the same gap and no new start, the days that she keeps stay on their beat, and added days join those weeks or months.
- A week is from Monday on, but a Sunday stays with the days that she names beside it.
- The line is counted afresh if she keeps none of its days and its start is one of the new ones, or if all the months that she names are off its beat.
- Taking out a start that's today or earlier changes no coming date. A length or a course is still counted from it, and `haircut every 6 weeks` keeps the day that it took from it. With no repeat left, she's asked when it is.
- If the start was still to come, the line is counted as if it had never had one, and a length or a course begins on the day of the change.

### Lengths and courses

"For" gives a length with a count, or as in "for a week" and "for the next month". So `order pills for 3 months on the first Monday` ends after three months, but "for morning" and "for the next day" stay in the name.

In place of a length, a repeating line may have a course: `for 6 sessions`, `for 6 visits`, or `for 6 Mondays` with any of the seven days. A course is the line's first so many dates. The number is from 2 to 99 in figures, or up to twelve in words.

- With no start, either begins on the day that the line was first given one of them. That day doesn't set the beat of "every other", or say which days, so `haircut every 6 weeks for a year` is asked for its first date.
- The page says back both ends of a length, and a course's number and last date. If her moves or skips alter those two, it says what they are now.
- A date that a course's exceptions or months leave out doesn't count, so the course runs on. One that a holiday shifts counts once, even if it lands on another, or before the start. The course is counted again if she changes her holidays.
- A session that she skips by hand isn't made up. To make it up, she moves it, or names it after "except". One that she moved is an extra if new words leave out the day that it came from.
- A course is flagged if its number is out of range, if it has an end, a length, named dates or several times a day, or if it can't have all its dates by the end of 2199. With no repeat, she's asked when it is.

### Times of day

Figures are a time only after "at", as a range after "from", with a colon, or with "am" or "pm". "Noon" and "midday" are 12 pm. Any other figures are a day of the month, part of the name, or flagged. If they could be a time, as in `club on Mondays 14.30`, the flag says to put "at" or "from" before them.

- One mark serves both ends of a range, as in `2 to 4pm`. A marked time may be on the 24-hour clock.
- "O'clock" is enough of a mark for 0 and 13 to 23, but `3 o'clock` needs its "at".
- `At ten to three` and `at 20 to 3` are flagged, but `at 10 to 3` is a range. Of minutes in words, only "half past" is read.
- A spaced dash may join a range, as in `club 2 - 4pm`, or set a time off, as in `suite 20 - 10:30`. `suite 20 - 10am` and `club 10 - 11:30` are flagged.
- A marked range after a date is a time, as in `March 3, 10 - 4pm`. But `March 1, 8, 15 - 4pm` and `June 3 - 7 - 4pm` are flagged, since the number before the last dash may be a day.
- An hour from 01 to 09, with its zero, is in the morning, unless she says otherwise, as in `06:30 in the evening`. Like a plain `6:30`, it has no am or pm if a "pm" can serve both ends of its range, or if the line has a word for later in the day, such as "evening" or "nightly". "Supper" isn't one.

### Several times a day

A line may list up to six times, with commas or "and": `at 8am, 2pm and 8pm`, or `every morning and evening`. Each is a part of the day, or a clock time that's known to be am or pm without help from the others. A range, the same time again, "bedtime", "midnight", "with breakfast" and the like are flagged in a list.

- Each time needs its mark, so `at 8am and 20` is flagged. The list's "at" serves figures that are written like its first, as in `at 08.00 and 20.00`, and those with their own part of the day, though not the 1 to 4 of `at 8am and 2 at night`, which may be a dose.
- A part of the day, a comma, and an hour in that part might be one time or two, so `every morning and evening, at 8am and 8pm` is flagged. With "and", they're two.
- A count, from `twice a day` to `6 times daily`, means every day unless the line has another repeat. Its entries are labelled "1 of 3" and so on, unless she lists their times. A count that disagrees with its list is flagged, even "once a day". So are `every 8 hours`, `2 - 3 times a day` and `at least twice a day`.
- Two or more parts of the day, joined by commas or "and", that would end a name before its dates are the line's times, so `metformin morning and evening every day` is "Metformin", twice. Any other time in that line is flagged, and so is a name that's left hanging, as in `pills for morning and evening daily`.
- Otherwise, a line that can be read with one time, or none, is read that way. So `morning and evening pills every day` keeps its whole name, and `pills every morning, at 8am` has one time.

### Moves, skips and holidays

- Moves, skips, exceptions and holiday shifts take a date with all its times. She can also skip one time alone. That skip follows its date, and counts whenever the line has that time or label. A date with every time skipped counts as skipped, for the next dates and for quiet days.
- She can move an entry to a day that her words rule out. But if they rule out the day that it came from too, it leaves the calendar, as it does if she puts it back there.
- Dates that are named one by one, or as in `June 3-7`, are a line's repeat, so a moved entry goes if its own is no longer named. The May of "the last Monday in May" is a limit, like any other months.
- A move that new words or holidays take off is still saved. Its line says that it has gone until that day is over, and it comes back if a later change allows it. A moved date that keeps any of its times hasn't gone.
- "A day later after a holiday" means a holiday on that day, or earlier in its week from Monday on. "If it's a holiday" and "if the day before is a holiday" are narrower. A date is shifted once, even onto another holiday.
- The holidays of the United States, of England and Wales, and of Canada are built in, by today's rules. The first choice is guessed from the browser's language. She can leave any out, and add her own.

### The calendar and the tick chart

A leaf and a pale blue mark six or more days in a row with no visit or outing. She can change that number in Settings, and each line has a tick box to say whether it's a visit. On a narrow screen the days become a list.

A line starts on the chart if it repeats every day, whatever its limits and exceptions, unless it's a visit. Named dates start in the boxes, even as `every day June 3-7`, and so does a bare `from June 3 to June 7`. Each line's **On the tick chart** overrules this.

- A line on the chart leaves the boxes and the list. Its dates stay the same, and a visit still counts as one.
- There's a row for each time or label that has something due that month, and with no rows there's no chart.
- Each entry is an empty square, and a moved one says so. Touching it is like touching an entry.
- The month is split into runs of days, to fit the paper or a phone. Each has its own names and day headings, and each sheet names the month. A moved square makes the days wider.
- The calendar says "See tick chart" beside its title, or at the foot of its second sheet if it has one.

### Saved lines

Her lines, moves, skips, tick boxes and holidays are saved in the browser and go in the spare copy, and a change to any of them can be undone.

A line from an older save or spare copy keeps its words, moves, skips, tick boxes and dates, and is read by today's rules. So it may now be flagged, or understood. It gets back an end that its exception had swallowed, or a missed session that had gone to the next year. A date or a count that an earlier rewording put wrong stays as it was saved, until she gives its year or a start.

## Limits

Each of these can put a wrong day, name or time on the door, or too few squares, with no flag.

| If she writes | She gets | This works |
|-|-|-|
| `except December 25` | only the next one left out | each date with its year |
| `except January 18 until March 1`, or `except from January 18, until March 1` | six weeks left out, and no end | `except January 18, until March 1` |
| `except in August 12-2pm` | only August 12 left out, and a time of 2 pm | `except in August, 12-2pm` |
| `on Fridays except the last of the month` | the month's last day left out | `except the last Friday` |
| `except the first Saturday and Sunday` | every Sunday left out | `except the first Saturday and the first Sunday` |
| `from February 1 to January 31`, in January | the year that's just ending | `starting February 1 until January 31` |
| `from June 3 to June 7 every year` | June 3, once | `from June 3 to June 7`, in a new line each year |
| `from January 15 for 5 days every month` | January 15, once | `on the 15th, 16th, 17th, 18th and 19th of every month` |
| `from Saturday until Saturday` | one day | `from January 9 until January 16` |
| `away Friday to Monday` | those days of every week | `away January 15 to 18` |
| `every other weekday` | all five days of every other week | the days by name |
| `on March 7, 2028, 14 and 21` | the 14th and 21st of the next March | each date with its month and year |
| `Tom's birthday March 3 1985`, or `birthday of Tom on March 3` | one day only | `Tom's birthday March 3` |
| `Good Friday March 26` | the name "Good" | `“Good Friday” March 26` |
| `room 6, 19 March`, or `dentist March 3, 14` | two days of March | `room 6 on 19 March`, or `March 3 at 14` |
| `room 6 - 2pm` | a time from 6 to 2 | `room 6, 2pm` |
| `ages from 5 to 15`, or `read John 3:16` | a time of day | quotation marks |
| `club 14.30 on Mondays` | the name "Club 14.30", put in order as if it had no time | `club at 14.30 on Mondays` |
| `pills at dawn, noon and 8pm daily` | "Pills at dawn", twice | each time by the clock |
| `pills 3x daily`, or `pills thrice daily` | one square a day | `pills 3 times daily` |
| `pills morning afternoon and evening daily` | "Pills morning", twice | a comma after "morning" |
| `quiz night, afternoon and evening on Fridays` | "Quiz", three times | `“quiz night”` |
| `dinner for 2 Fridays` | "Dinner", twice | `dinner “for 2” Fridays` |
| `for 3 visits each day`, or `for 2 sessions each week` | a course of that many in all | `3 times a day`, or just the days of the week |
| a course on Mondays and Tuesdays, `a day later if it's a holiday` | two sessions on one day | `except holidays` |
| a new weekday for a course that has begun | earlier days counted as had | a new start, and the number that are left |
| a new length in an old line, for a new prescription | a count from the old first day | `starting today` |
| a length or a course, in a flagged line whose name already had "for" | a count from the day of the flagged line | `starting today` |

**Some conditions are printed in the name, and not applied,** since the page can't know every one in English:
- Other words: `fish in Lent on Fridays`, `swim alt Tuesdays`, `swim on Mondays at the lido this June`, or `swim no Sundays`, which is on every Sunday.
- A word that a mark joins to another: `Ann+not`.
- A count that isn't straight after "for" or before a weekday: `injection 3 monthly on the 1st`. `physio, 6 sessions, on Mondays` and `physio for the next 6 sessions on Mondays` never end.
- A condition that's set off by a bracket or a semicolon, or by a comma in the first part of a name or before any dates: `club, no meeting on Thanksgiving, on Thursdays`.

**Parts of the day stay in the name, and give no extra entry,** in these cases. `pills with food every morning and evening` works.
- They're the whole name, or there's just one: `metformin in the morning every day`.
- More of the name follows them: `pills morning and evening with food daily`, or `pills morning, evening and bedtime daily`.
- No dates, start, end or exception follow them, as in `daily pills morning and evening`, or they're in the part of a name that goes on after the dates.
- Something else is between them: `in the morning and the evening`, `2 in the morning and 1 at night`, a bracket or a semicolon.

**There are other limits too:**
- `6 times`, `for 20 doses`, `for 6 weekdays`, `for 6 Monday mornings`, `for 6 Mondays and Thursdays` and `table for 2, Fridays` aren't courses, and are flagged. So are days out of order, as in `suite 20, 3 March`.
- If she takes out a start that has gone by, a line with no length or course fills earlier days too, and a holiday can shift one of those to a coming day.
- A double click on Undo takes back two changes, and there's no Redo.
- If she moves an entry, and then rewords its line to that same day, she's told that it has gone, though the day has its entry.
- An example becomes hers only by rewording. One that she has only moved or ticked goes with her first line, and Undo brings it back.
- The printout doesn't say that a flagged line was left off, so mend any before printing.
- The calendar's second sheet doesn't name its month. A row of the chart that's taller than a sheet runs on to the next, which doesn't repeat its name.
- The page doesn't record doses taken.
- The browser's own date picker and print dialog keep the browser's size.

## The code

In site/src, rules/ has days, holidays and moves, and reading/ turns a line into a rule and back into words. calendar/ has the notebook, and lays out the sheet and the chart. Those three have no vars or views, and hold all the claims. state/ has the vars, and views/ draws them.

In reading/, begin at sentence.stet. passes.stet says how often a line is read and why, kept.stet has what a line remembers, and older_saves.stet has all that's known about older saves.

A change has to pass both of these. The tests need Chromium.

    stet prove --thorough
    stet test --thorough --scripts

The page uses Stet's look, icons, dialog, toasts and undo. It leaves out extra/data_table, since the month and the chart are measured for paper and have no records to sort or filter.
