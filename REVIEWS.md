# Reviews

## January 8, 2027, at 966af5b

I read about 250 lines by hand, a third of them courses, and 200,000 random ones for panics, of which there were none. I added lines and reworded them on later days in Chromium, and tried moving, skipping and putting back, double clicks, two tabs, changing the holidays, a spare copy whole and cut short, and a damaged save. I printed names of 150 letters on both papers at four sizes. A newly added course always had the number of dates asked for.

### Bugs, worst first

Each was seen on the built page in Chromium. The first wording is typed on Friday, January 8, 2027, with the holidays of the United States. In each case the page says the wrong dates back, but flags nothing.

**1. Rewording a run of dates moves a date that she didn't touch to the next year.**

| She adds | On | She changes it to | It should be | It is |
|-|-|-|-|-|
| `pills every day from January 11` | October 4 | `pills every day from January 11 until March 1` | January 11, 2027 to March 1, 2028 | January 11 to March 1, 2028 |
| `pills every day from January 11 to June 30` | May 3 | `pills every day from January 11` | from January 11, 2027 | from January 11, 2028 |
| `pills every day from January 11 to December 20` | December 1 | `pills every day from January 11 to March 31` | January 11, 2027 to March 31, 2028 | January 11 to March 31, 2028 |
| `physio on Mondays for 6 sessions except January 18` | January 26 | `physio on Mondays for 6 sessions except January 18 to 25` | not on January 18 or 25, 2027, ending March 1 | on both, ending February 15 |

README.md says that "March 3" is fixed when it's typed, and keeps that meaning when the line is reworded. In the first three, her daily pills leave the tick chart at once, until January 2028. In the last, the exception goes to January 2028, and the session that was left out comes back.

**2. A length or a course is backdated if the flagged line already had "for" in its name.**
- Type `antibiotics for my chest`, and touch **Keep it to fix later**. On January 20, change it to `antibiotics for my chest twice a day for 7 days`.
- It should be on January 20 to 26, since README.md says that a length begins on the day that it was first typed. The same steps with just `antibiotics` give those days.
- It's on January 8 to 14, so she has no square left to tick, and no next dates.
- Likewise, `physio for my knee on Monday`, changed on January 27 to `physio for my knee on Mondays for 6 sessions`, should be on February 1 to March 8. It's on January 11 to February 15, with only three still to come.

**3. Taking out a start that has gone by restarts a course or a length.**
- Add `physio on Mondays starting January 11 for 6 sessions`. On January 27, after three of them, change it to `physio on Mondays for 6 sessions`.
- It should still end on February 15. The ticket says "Rewording doesn't restart it", and README.md counts a course with no start from the day that it was first given one, which was January 8.
- It has six new dates, from February 1 to March 8, and January's three are gone.
- Likewise, add `antibiotics twice a day starting tomorrow for 7 days`, which ends on January 15. On January 13, take out the stale "starting tomorrow". It now runs to January 19.

**4. A run that starts in a few weeks can be put in last year.**
- Add `pills every day from February 1 to January 31`.
- It should be February 1, 2027 to January 31, 2028, as `pills every day starting February 1 until January 31` is. README.md says that a date with no year is the next one, though a start may be up to 60 days back.
- It's February 1, 2026 to January 31, 2027. So all of this January has squares, and February has none.

### For the owner to decide

I tried each of these. They follow README.md or aren't ruled out by it, but could hurt her.

- **A rate is read as a course.** `carer for 3 visits each day` is once a day on January 8, 9 and 10, and then stops. `physio for 2 sessions each week on Mondays and Thursdays` stops on January 14. Should a count straight before "each day" or "each week" be flagged?
- **Naming a missed session after "except" does nothing without its year.** On January 27, adding `except January 25` to `physio on Mondays for 6 sessions` leaves out January 25, 2028, long after the course, and she gets no extra date. A new line does the same, as in `physio on Mondays starting December 7 for 10 sessions except December 28`. The last ticket accepts this. Should an exception that falls after a line's end be flagged?
- **Two sessions can land on one day.** `physio on Mondays and Tuesdays for 6 sessions, a day later if it's a holiday` has two on January 19, so its "6 dates" are five days. The last ticket accepts this too.
- **An old line can't be reused for a new prescription.** On June 1, changing January's `antibiotics twice a day for 7 days` to 10 days gives January 8 to 17. She has to add a start, and isn't told so.
- **A birthday with its year never comes.** `Tom's birthday March 3 1985` and `wedding anniversary June 3, 1975` are accepted as once, in the past.
- **Two doses can get one square.** `daily pills morning and evening` and `pills morning and evening with food daily` each have one a day, as README.md says.
- **A double click on Undo takes back two changes, and there's no Redo.** After adding three lines, it removes two of them. A double click on Remove removes just one.

The lines under Limits in README.md still read as it says, and the owner has accepted them.
