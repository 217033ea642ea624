// Today's date, which keeps up if the page is left open overnight.
import locale
import ../rules/days { CalendarDay }

pub var today = read_today()

task follow_the_date {
  loop {
    await sleep(1m)
    now = read_today()
    if now != @today { @today = now }
  }
}

fn read_today() -> CalendarDay {
  (locale.local_date(Clock.now()) else panic("the browser knows its own time zone")).day_number()
}
