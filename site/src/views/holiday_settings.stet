// Choosing which days count as holidays.
import time
import ../rules/days { CalendarDay }
import ../rules/holidays { Country, OwnHoliday }
import ../state/book

pub view HolidaySettings() {
  live chosen = book.current.holidays

  <section>
    <h3>"Holidays"</h3>
    <p>"These are written on the calendar, and they’re what a line means by “a holiday”."</p>
    <label class="choice">
      "Where you live"
      <select value={@chosen.country} on.change={book.change_holidays(it => it.country = value)}>
        for country in Country.all { <option value={country.name}>{country.label}</option> }
      </select>
    </label>
    if @chosen.country != :elsewhere {
      <div class="holiday-names">
        for name in @chosen.country.holiday_names() {
          <label class="tick">
            <input
              type="checkbox"
              checked={not @chosen.left_out.has(name)}
              on.change={book.change_holidays(it => it.set_counted(name, checked))}
            />
            {name}
          </label>
        }
      </div>
      <label class="tick">
        <input
          type="checkbox"
          checked={@chosen.counts_days_off}
          on.change={book.change_holidays(it => it.counts_days_off = checked)}
        />
        "If one falls on a weekend, count its weekday off too"
      </label>
    }
  </section>
  <section>
    <h3>"Holidays of your own"</h3>
    for at, own in @chosen.own key at { <OwnHolidayRow own={own}/> }
    <NewHoliday/>
  </section>
}

view OwnHolidayRow(own: OwnHoliday) {
  date = if own.is_yearly { "every {days.short(own.day)}" } else { days.with_year(own.day) }

  <div class="own-holiday row">
    <p>"{own.name}, {date}"</p>
    <button
      class="end"
      aria-label="Remove {own.name}"
      on.click={book.change_holidays(it => it.own.retain(other => other != own))}
    >
      "Remove"
    </button>
  </div>
}

view NewHoliday() {
  var name = ""
  var date: time.Date? = none
  var is_yearly = true
  var is_refused = false

  fn add() {
    day = CalendarDay.of(@date?.day_number() else -1)
    @is_refused = @name.is_blank() or day is none
    if @is_refused { return }
    own = OwnHoliday { name: @name.trim(), day: day else return, is_yearly: @is_yearly }
    book.change_holidays(it => if not it.own.has(own) { it.own.push(own) })
    (@name, @date) = ("", none)
  }

  <form class="row" novalidate on.submit={add()}>
    <label class="choice">"Its name" <input value={edit @name}/></label>
    <label class="choice">"Its date" <input type="date" value={edit @date}/></label>
    <label class="tick"><input type="checkbox" checked={edit @is_yearly}/>"Every year"</label>
    <button>"Add the holiday"</button>
  </form>
  if @is_refused {
    <p class="flag" role="alert">"A holiday needs a name and a full date."</p>
  }
}
