// Moving or skipping a single date, and putting it back.
import icons { Icon }
import time
import ../calendar/entries { Plan }
import ../calendar/skips { Skip, Skips }
import ../reading/restating
import ../reading/slots { Slot }
import ../rules/days { CalendarDay, Day }
import ../rules/schedule { Schedule }
import ../state/book
import ../state/clock
import ../state/place

// The entry that she touched.
pub view OneDate(plan: Plan, usual: Day, slot: Slot) {
  (id, schedule) = (plan.line_id, plan.schedule)
  day = schedule.day_for(usual) else return

  <div class="one-date">
    <p class="which">
      <b>{days.seen_from(clock.today, day)}</b>
      if restating.reason(schedule, usual) is some(reason) { " ({reason})" }
    </p>
    <button class="back" on.click={place.go_to_day(day)}>
      <Icon name={icons.arrow_up}/>"Back to the calendar"
    </button>
    if CalendarDay.of(usual) is some(known) {
      has_several = plan.slots.size > 1
      if has_several and plan.slots.has(slot) and not skips.has(plan.skips, usual, slot) {
        <SkipOneTime id={id} skip={Skip { usual: known, slot }} day={day}/>
      }
      <MoveForm
        key={day}
        id={id}
        schedule={schedule}
        usual={known}
        day={day}
        has_several={has_several}
      />
    }
  </div>
}

view SkipOneTime(id: u32, skip: Skip, day: Day) {
  fn skip_it() {
    book.set_skipped(id, skip, true)
    place.go_to_day(day)
  }

  label = skip.slot.label() else return

  <div class="row">
    "Just this time:"
    <button on.click={skip_it()}>"Skip {label} alone"</button>
  </div>
}

view MoveForm(id: u32, schedule: Schedule, usual: CalendarDay, day: Day, has_several: Bool) {
  var chosen: time.Date? = days.date_of(day)
  var is_refused = false

  live new_day = CalendarDay.of(@chosen?.day_number() else day)

  fn move_to(wanted: Day) {
    target = CalendarDay.of(wanted) else return
    is_back = schedule.rule.home_day(schedule.holidays, usual) == wanted
    book.change_one(id, usual, if is_back { none } else { :moved(target) })
    place.go_to_day(target)
  }

  fn submit() {
    if @new_day is some(target) and target != day { move_to(target) } else { @is_refused = true }
  }

  fn skip_it() {
    book.change_one(id, usual, :skipped)
    place.go_to_day(day)
  }

  <div class="row">
    if has_several { "This date, with all its times:" } else { "Just this once:" }
    <button on.click={move_to(day - 1)}>"A day earlier"</button>
    <button on.click={move_to(day + 1)}>"A day later"</button>
    <button on.click={skip_it()}>"Skip it"</button>
  </div>
  <form class="row" novalidate on.submit={submit()}>
    <label for="new-date">"Or pick a date:"</label>
    <input id="new-date" type="date" value={edit @chosen} on.input={@is_refused = false}/>
    <button>"Move it"</button>
    if @is_refused {
      <p class="flag" role="alert">"Pick a different date first, and check its year."</p>
    }
  </form>
}

// Changes that are over aren't listed, unless she has turned back to their month.
live earliest = min(Int(clock.today), Int(place.month.first_day().day_number()))

pub view ChangedDates(id: u32, schedule: Schedule) {
  for usual in schedule.changes.keys().sorted() {
    home = schedule.rule.home_day(schedule.holidays, usual)
    moved_to = schedule.day_for(usual)
    if moved_to is none and schedule.change_to(usual) is some(:moved(day)) {
      if day >= clock.today {
        <div class="changed">
          <p>
            "The entry moved from {days.short(home)} to {days.seen_from(clock.today, day)} "
            "has gone from the calendar."
          </p>
        </div>
      }
      continue
    }
    last = moved_to else schedule.rule.planned_day(schedule.holidays, usual) else continue
    if max(home, last) < @earliest { continue }
    <div class="changed row">
      <p>
        {days.seen_from(clock.today, home)}
        if moved_to is some(day) {
          " is moved to {days.seen_from(clock.today, day)}."
        } else {
          " is skipped."
        }
      </p>
      <button on.click={book.change_one(id, usual, none)}>"Put back {days.short(home)}"</button>
    </div>
  }
}

// A skip isn't listed while the line doesn't have its time, or its date.
pub view SkippedTimes(id: u32, schedule: Schedule, slots: [Slot], skipped: Skips) {
  for skip in skipped.keys().sorted_by(it => (it.usual, slots.find(it.slot) else 0)) key skip {
    day = schedule.day_for(skip.usual) else continue
    label = skip.slot.label() else continue
    if day < @earliest or not slots.has(skip.slot) { continue }
    <div class="changed row">
      <p>"{days.seen_from(clock.today, day)} ({label}) is skipped."</p>
      <button on.click={book.set_skipped(id, skip, false)}>
        "Put back {days.short(day)} ({label})"
      </button>
    </div>
  }
}
