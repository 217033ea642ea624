// The sheet that goes on the refrigerator door.
import browser
import icons { Icon }
import ../calendar/chart
import ../calendar/quiet
import ../calendar/sheet { DayBox, Item }
import ../rules/days { Weekday }
import ../state/book
import ../state/clock
import ../state/place
import ../state/settings
import ./double_clicks { ignore_second_clicks }
import ./notices { QuietNote }
import ./tick_chart { TickChart }

pub view Month() {
  live weeks = sheet.lay_out(
    book.plans, book.current.holidays, place.month, settings.first_weekday, settings.size,
  )
  live crowded = @weeks.flat_map(week => week.boxes.filter(box => not box.continued.is_empty()))
  live span = sheet.days_in(place.month)
  live name = days.month_of(@span.first).label
  live title = "{@name} {place.month.year}"
  live rows = chart.rows_in(book.plans, @span)

  // The largest letters leave no room beside the title, but there's a line to spare on their second
  // sheet.
  live has_two_sheets = @weeks.size > settings.size.weeks_on_a_sheet()

  // A calendar with nothing on it yet says nothing about her life.
  live quiet_days = if settings.marks_quiet and not book.plans.is_empty() {
    quiet.quiet_days(book.plans, @span, settings.quiet_after)
  } else {
    []
  }

  <section id="month" class="month" aria-label="Calendar">
    <Turner/>
    <div class="paper" on.mount={ignore_second_clicks(element)}>
      <div class="calendar">
        <header>
          <h2 aria-live="polite">{@title}</h2>
          <p class="key">
            <span class="item visit">"Visit or outing"</span>
            if not @quiet_days.is_empty() {
              <span class="item quiet"><Icon name={icons.leaf}/>" Quiet days"</span>
            }
            if not @rows.is_empty() and not @has_two_sheets { <ToChart/> }
          </p>
        </header>
        for at, week in @weeks {
          if at % settings.size.weeks_on_a_sheet() == 0 { <Weekdays starts_second_sheet={at > 0}/> }
          <div class="week" style.--room="{week.room}px">
            for box in week.boxes {
              <Day box={box} column={box.day - week.start + 1} is_quiet={@quiet_days.has(box.day)}/>
            }
          </div>
        }
        if not @rows.is_empty() and @has_two_sheets { <footer><ToChart/></footer> }
      </div>
      if not @crowded.is_empty() { <Continued month_name={@name} boxes={@crowded}/> }
      if not @rows.is_empty() { <TickChart rows={@rows} month={@span} title={@title}/> }
    </div>
    if not @quiet_days.is_empty() { <QuietNote stretches={quiet.runs(@quiet_days)}/> }
  </section>
}

view Turner() {
  <div class="turner row screen-only">
    <button on.click={place.turn_by(-1)}><Icon name={icons.chevron_left}/>"Earlier"</button>
    <button on.click={place.turn_by(1)}>"Later"<Icon name={icons.chevron_right}/></button>
    <button disabled={place.is_this_month} on.click={place.turn_to_today()}>"This month"</button>
    <button class="primary end" on.click={Window.print()}>
      <Icon name={icons.printer}/>"Print"
    </button>
  </div>
}

view ToChart() {
  <button class="to-chart plain" on.click={place.go_to_chart()}>"See tick chart↓"</button>
}

view Weekdays(starts_second_sheet: Bool) {
  <div class="weekdays" class.second-sheet={starts_second_sheet} aria-hidden="true">
    for column in 0..7 {
      label = Weekday.all[(Int(settings.first_weekday) + column) % 7].label
      <span>
        {if settings.size.points <= 18 { label } else { label[..3] }}
      </span>
    }
  </div>
}

view Day(box: DayBox, column: Int, is_quiet: Bool) {
  number = days.date_of(box.day).day

  <div
    id="day-{box.day}"
    class="day"
    tabindex="-1"
    role="group"
    aria-label={days.with_weekday(box.day)}
    data-day={number}
    class.quiet={is_quiet}
    class.today={box.day == clock.today}
    style.--column="{column}"
  >
    <div class="date">
      <b>{number}</b>
      <span class="in-list">{days.weekday_of(box.day).label}</span>
      if not box.continued.is_empty() {
        <More box={box}/>
      } else if is_quiet {
        <span class="leaf"><Icon name={icons.leaf}/></span>
      }
    </div>
    for at, item in box.shown key at {
      <DayItem item={item} text={item.text_in_box(settings.size)}/>
    }
    if box.shown.is_empty() and not box.continued.is_empty() {
      <p class="see-list in-grid">"See list"</p>
    }
    // On a narrow screen the days run down the page, where each has all the room that it needs.
    <div class="in-list">
      for at, item in box.continued key at { <DayItem item={item} text={item.text()}/> }
    </div>
  </div>
}

view More(box: DayBox) {
  count = box.continued.size

  <button
    class="more plain in-grid"
    aria-label="{count} more on {days.short(box.day)}, in the list below"
    on.click={Window.focus("continued-{box.day}")}
  >
    // Anything that stuck out of a box would make the browser shrink the whole sheet.
    if settings.size.points <= 18 and count < 10 { "{count} more↓" } else { "+{count}↓" }
  </button>
}

view Continued(month_name: Str, boxes: [DayBox]) {
  <section class="continued">
    <h3>"↓ {month_name}, continued"</h3>
    for box in boxes {
      <div id="continued-{box.day}" class="continued-day" tabindex="-1">
        <h4>{days.with_weekday(box.day)}</h4>
        <div>
          for at, item in box.continued key at { <DayItem item={item} text={item.text()}/> }
        </div>
      </div>
    }
  </section>
}

view DayItem(item: Item, text: Str) {
  match item {
    :holiday(_) => <p class="item holiday">{text}</p>
    :reminder(entry) => <button
      class="item plain {entry.kind.name}"
      on.click={place.touch(entry.line_id, entry.usual, entry.slot)}
    >
      {text}
    </button>
  }
}
