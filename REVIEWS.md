# Reviews

## January 8, 2027, at 966af5b

I read about 250 lines by hand, a third of them courses, and 200,000 random ones for panics, of which there were none. I added lines and reworded them on later days in Chromium, and tried moving, skipping and putting back, double clicks, two tabs, changing the holidays, a spare copy whole and cut short, and a damaged save. I printed names of 150 letters on both papers at four sizes. A newly added course always had the number of dates asked for.

### Bugs, worst first

Each was seen on the built page in Chromium. The first wording is typed on Friday, January 8, 2027, with the holidays of the United States. In each case the page says the wrong dates back, but flags nothing.

**1. Rewording a run of dates moves a date that she didn't touch to the next year.**

| She adds | On | She changes it to | It should be | It is |
|-|-|-|-|-|
| `pills every day from January 11` | October 4 | `pills every day from January 11 until March 1` | January 11, 2027 to March 1, 2028 | January 11 to March 1, 2028 |
| `pills every day from January 11 to June 30` | May 3 | `pills every day from January 11` | from January 11, 2027 | from January 11, 2028 |
| `pills every day from January 11 to December 20` | December 1 | `pills every day from January 11 to March 31` | January 11, 2027 to March 31, 2028 | January 11 to March 31, 2028 |
| `physio on Mondays for 6 sessions except January 18` | January 26 | `physio on Mondays for 6 sessions except January 18 to 25` | not on January 18 or 25, 2027, ending March 1 | on both, ending February 15 |

README.md says that "March 3" is fixed when it's typed, and keeps that meaning when the line is reworded. In the first three, her daily pills leave the tick chart at once, until January 2028. In the last, the exception goes to January 2028, and the session that was left out comes back.

**2. A length or a course is backdated if the flagged line already had "for" in its name.**
- Type `antibiotics for my chest`, and touch **Keep it to fix later**. On January 20, change it to `antibiotics for my chest twice a day for 7 days`.
- It should be on January 20 to 26, since README.md says that a length begins on the day that it was first typed. The same steps with just `antibiotics` give those days.
- It's on January 8 to 14, so she has no square left to tick, and no next dates.
- Likewise, `physio for my knee on Monday`, changed on January 27 to `physio for my knee on Mondays for 6 sessions`, should be on February 1 to March 8. It's on January 11 to February 15, with only three still to come.

**3. Taking out a start that has gone by restarts a course or a length.**
- Add `physio on Mondays starting January 11 for 6 sessions`. On January 27, after three of them, change it to `physio on Mondays for 6 sessions`.
- It should still end on February 15. The ticket says "Rewording doesn't restart it", and README.md counts a course with no start from the day that it was first given one, which was January 8.
- It has six new dates, from February 1 to March 8, and January's three are gone.
- Likewise, add `antibiotics twice a day starting tomorrow for 7 days`, which ends on January 15. On January 13, take out the stale "starting tomorrow". It now runs to January 19.

**4. A run that starts in a few weeks can be put in last year.**
- Add `pills every day from February 1 to January 31`.
- It should be February 1, 2027 to January 31, 2028, as `pills every day starting February 1 until January 31` is. README.md says that a date with no year is the next one, though a start may be up to 60 days back.
- It's February 1, 2026 to January 31, 2027. So all of this January has squares, and February has none.

### For the owner to decide

I tried each of these. They follow README.md or aren't ruled out by it, but could hurt her.

- **A rate is read as a course.** `carer for 3 visits each day` is once a day on January 8, 9 and 10, and then stops. `physio for 2 sessions each week on Mondays and Thursdays` stops on January 14. Should a count straight before "each day" or "each week" be flagged?
- **Naming a missed session after "except" does nothing without its year.** On January 27, adding `except January 25` to `physio on Mondays for 6 sessions` leaves out January 25, 2028, long after the course, and she gets no extra date. A new line does the same, as in `physio on Mondays starting December 7 for 10 sessions except December 28`. The last ticket accepts this. Should an exception that falls after a line's end be flagged?
- **Two sessions can land on one day.** `physio on Mondays and Tuesdays for 6 sessions, a day later if it's a holiday` has two on January 19, so its "6 dates" are five days. The last ticket accepts this too.
- **An old line can't be reused for a new prescription.** On June 1, changing January's `antibiotics twice a day for 7 days` to 10 days gives January 8 to 17. She has to add a start, and isn't told so.
- **A birthday with its year never comes.** `Tom's birthday March 3 1985` and `wedding anniversary June 3, 1975` are accepted as once, in the past.
- **Two doses can get one square.** `daily pills morning and evening` and `pills morning and evening with food daily` each have one a day, as README.md says.
- **A double click on Undo takes back two changes, and there's no Redo.** After adding three lines, it removes two of them. A double click on Remove removes just one.

The lines under Limits in README.md still read as it says, and the owner has accepted them.

## January 8, 2027, at aa4be13

This second review looked where the first didn't, and doesn't repeat its findings. All of it was on the built page in Chromium.

I read about 220 lines, most with an exception or a limit beside another clause, and made about 35 rewordings, most on a later day. These all held:
- 180 random moves and skips in 30 notebooks. Each changed only the date or time that was touched, the quiet days matched a separate count, and Undo restored every notebook.
- The holidays of all three countries in 2027 and 2028, four time zones near midnight, and a page left open into a new month.
- Full storage, which is reported, and 300 lines, which load in about a second.
- Printing from a phone's width.

I saw no proved rule broken.

### Bugs, worst first

The first wording is typed on Friday, January 8, 2027, with the holidays of the United States. In each case the page says back what it will do, but flags nothing.

**1. An end that follows a one-date exception is read as part of the exception.**
- Add `pills every day, except January 18, until March 1`.
- It should be every day up to March 1, but for January 18. The commas set the exception off, and the same line with "ending March 1" or "except holidays" does get its end.
- It has no squares from January 18 to March 1, and then starts again on March 2 and never ends. She misses six weeks of pills, and is told to take them once she should have stopped.
- It's the same with brackets, as in `pills every day (except January 18) until March 1`, and with "through". Adding `, until March 1` to a saved `physio on Mondays, except January 18` leaves her no physio from January 18 until March 8.

**2. A newly typed "tomorrow" or "Monday" takes the date of an old one in the same line.**

| She adds | On January 20, she changes it to | It should | It does |
|-|-|-|-|
| `warfarin every day starting tomorrow` | `warfarin every day except tomorrow` | leave out January 21 | leave out January 9, and keep January 21's square |
| `eye drops every day starting Monday` | `eye drops every day until Monday` | end on January 25 | end on January 11, with no next dates |
| `carer on weekdays starting Monday` | `carer on weekdays starting Monday except this Monday` | leave out January 25 | leave out January 11, and keep January 25 |

README.md says that "tomorrow" is fixed when it's typed, and she typed this exception or end on January 20. Adding "until Friday" on that day rightly gives January 22. The first two go wrong whether or not she keeps the old start.

**3. Rewording can put "every other" on the opposite weeks, for a day that she didn't touch.**

| She adds | On | She changes it to | Next should be | Next is |
|-|-|-|-|-|
| `nurse every other Tuesday and Friday` | January 20 | `nurse every other Tuesday` | February 2 and 16 | January 26 and February 9 |
| `bins every other Tuesday` | January 20 | `bins every other Tuesday and Friday` | Tuesdays January 26 and February 9 | Tuesdays February 2 and 16 |
| `pay water every 3 months on the 5th` | February 20 | `pay water every 3 months on the 5th and 20th` | the 5th of May | the 5th of April |
| `bins every other Tuesday starting January 19` | February 10 | `bins every other Tuesday` | February 16 | February 23 |

Adding or dropping one day shouldn't move every date of another, and notebook.stet says that a reworded line "keeps its beat". **Count from a week later** can mend the weekly ones, if she notices, but the water bill has no such button. The last row has the steps of the first review's bug 3, but needs no course or length.

**4. A time straight after an excepted month cancels the exception.**
- Add `lunch on the last Friday except in August 12-2pm`.
- It should be from 12 to 2 pm, and not in August. `except in August, 2-4pm` and `except in August 10am-12pm` are both read that way.
- It's "at 2 pm" and "Not on August 12, 2027". So lunch is on August 27, and every lunch is printed with the time that it ends.

**5. A run of days that repeats is cut to a single day.**
- Add `Tom staying from June 3 to June 7 every year`.
- It should be on those five days each year, or be flagged, as `Tom staying June 3 to June 7 every year` is. SPEC.md says that a line is never partly applied.
- It's on June 3, 2027 alone. June 4 to 7 are empty, and so is June 2028.
- Likewise, `patch from January 15 for 5 days every month` is only on January 15, though `patch for 7 days every month starting January 15` is flagged.

**6. A week from one Saturday to the next is one day.**
- Add `Tom staying from Saturday until Saturday`.
- It should be January 9 to 16, or be flagged, as it is with "to". Nobody writes that for one day.
- It's just once, on January 9. `antibiotics twice a day from Monday until Monday` is only on January 11.

### For the owner to decide

I tried each of these. They follow README.md or aren't ruled out by it, but could hurt her.

- **"Except the last of the month" doesn't mean the last Friday.** `lunch on Fridays except the last of the month` leaves out the month's last day, so January 29 stays. `choir on Thursdays except the third of the month` leaves out the 3rd. Should these be flagged as having two meanings?
- **Changing a course's day can cost her a session.** `physio on Mondays for 6 sessions`, changed to Fridays on January 23, counts January 8, 15 and 22 as had. She has had two, and gets three more.
- **A year isn't shared along a list.** `class on March 7, 2028, 14 and 21` puts the 14th and 21st in 2027. With the year at the end, such a list is flagged.
- **"Except the first Saturday and Sunday" leaves out every Sunday.** Outside an exception, `market on the last Saturday and Sunday` is flagged.
- **`pills 3x daily` and `pills thrice daily` have one square a day.** The count is only printed in the name.
- **She can be told that an appointment has gone when it hasn't.** Move `dentist January 20` a day later, and then correct its words to January 21. It's on January 21, but the notice and its line both say that the entry moved to that day "has gone from the calendar".
- **The printout can mislead once it's on the door.** It doesn't say that a flagged line was left off. At 24 point, the calendar's second sheet doesn't name its month.
- **A feast loses its weekday.** `Good Friday March 26` is printed as "Good", and `Ash Wednesday February 10` as "Ash".
