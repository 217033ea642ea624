// Moving or skipping a single date, and putting it back.
import icons { Icon }
import time
import ../reading/restating
import ../rules/days { CalendarDay, Day }
import ../rules/schedule { Schedule }
import ../state/book
import ../state/clock
import ../state/place

// The entry that she touched.
pub view OneDate(id: u32, schedule: Schedule, usual: Day) {
  day = schedule.day_for(usual) else return

  <div class="one-date">
    <p class="which">
      <b>{days.seen_from(clock.today, day)}</b>
      if restating.reason(schedule, usual) is some(reason) { " ({reason})" }
    </p>
    <button class="back" on.click={place.go_to_day(day)}>
      <Icon name={icons.arrow_up}/>"Back to the calendar"
    </button>
    if CalendarDay.of(usual) is some(known) {
      <MoveForm key={day} id={id} schedule={schedule} usual={known} day={day}/>
    }
  </div>
}

view MoveForm(id: u32, schedule: Schedule, usual: CalendarDay, day: Day) {
  var chosen: time.Date? = days.date_of(day)
  var is_refused = false

  live new_day = CalendarDay.of(@chosen?.day_number() else day)

  fn move_to(wanted: Day) {
    target = CalendarDay.of(wanted) else return
    is_back = schedule.rule.home_day(schedule.holidays, usual) == wanted
    book.change_one(id, usual, if is_back { none } else { :moved(target) })
    place.go_to_day(target)
  }

  fn submit() {
    if @new_day is some(target) and target != day { move_to(target) } else { @is_refused = true }
  }

  fn skip_it() {
    book.change_one(id, usual, :skipped)
    place.go_to_day(day)
  }

  <div class="row">
    "Just this once:"
    <button on.click={move_to(day - 1)}>"A day earlier"</button>
    <button on.click={move_to(day + 1)}>"A day later"</button>
    <button on.click={skip_it()}>"Skip it"</button>
  </div>
  <form class="row" novalidate on.submit={submit()}>
    <label for="new-date">"Or pick a date:"</label>
    <input id="new-date" type="date" value={edit @chosen} on.input={@is_refused = false}/>
    <button>"Move it"</button>
    if @is_refused {
      <p class="flag" role="alert">"Pick a different date first, and check its year."</p>
    }
  </form>
}

// Changes that are over aren't listed, unless she has turned back to their month.
pub view ChangedDates(id: u32, schedule: Schedule) {
  earliest = min(Int(clock.today), Int(place.month.first_day().day_number()))

  for usual in schedule.changes.keys().sorted() {
    home = schedule.rule.home_day(schedule.holidays, usual)
    moved_to = schedule.day_for(usual)
    if moved_to is none and schedule.change_to(usual) is some(:moved(day)) {
      if day >= clock.today {
        <div class="changed">
          <p>
            "The entry moved from {days.short(home)} to {days.seen_from(clock.today, day)} "
            "has gone from the calendar."
          </p>
        </div>
      }
      continue
    }
    last = moved_to else schedule.rule.planned_day(schedule.holidays, usual) else continue
    if max(home, last) < earliest { continue }
    <div class="changed row">
      <p>
        {days.seen_from(clock.today, home)}
        if moved_to is some(day) {
          " is moved to {days.seen_from(clock.today, day)}."
        } else {
          " is skipped."
        }
      </p>
      <button on.click={book.change_one(id, usual, none)}>"Put back {days.short(home)}"</button>
    </div>
  }
}
