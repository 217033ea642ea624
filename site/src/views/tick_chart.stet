// The tick chart, which follows the calendar and its list.
import ../calendar/chart { Row }
import ../calendar/paper
import ../rules/days { Day, Span }
import ../rules/schedule { Occurrence }
import ../state/clock
import ../state/place
import ../state/screen
import ../state/settings

// What the page's margins and a scroll bar take from a narrow window.
const window_sides = 80

pub view TickChart(rows: [Row], month: Span, title: Str) {
  live day_width = settings.size.chart_day_width(chart.has_moves(rows))
  live on_paper = chart.parts(month, settings.size.width_for_chart_days() / @day_width)
  live name_width = paper.sheet_width - (@on_paper[0].last + 1 - month.first) * @day_width

  <section id="chart" class="chart" tabindex="-1" aria-label="Tick chart">
    // A phone has to be able to print too, so this is always there.
    <div class.paper-only={screen.is_narrow} style.--name-width="{@name_width}px">
      for part in @on_paper key part.first {
        <Part rows={rows} part={part} title={title} is_on_screen={not screen.is_narrow}/>
      }
    </div>
    if screen.is_narrow {
      <div class="stacked screen-only">
        for part in chart.parts(month, max((screen.width - window_sides) / @day_width, 1))
            key part.first {
          <Part rows={rows} part={part} title={title} is_on_screen={true}/>
        }
      </div>
    }
  </section>
}

// The browser repeats a table's head on each sheet that it runs on to, so the month is named there.
view Part(rows: [Row], part: Span, title: Str, is_on_screen: Bool) {
  <table style.--days="{part.last + 1 - part.first}">
    <thead>
      <tr>
        <th class="name title" scope="col"><span>"Tick chart "</span><span>{title}</span></th>
        for day in part.first..=part.last { <Heading day={day} is_on_screen={is_on_screen}/> }
      </tr>
    </thead>
    <tbody>
      for row in rows key (row.line_id, row.slot) {
        <tr>
          <th class="name" scope="row"><RowName row={row}/></th>
          for day in part.first..=part.last {
            <td>
              for square in row.squares.filter(it => it.day == day) key square.usual {
                <Square row={row} square={square}/>
              }
            </td>
          }
        </tr>
      }
    </tbody>
  </table>
}

// The label is what tells a line's rows apart, so "1 of 3" is kept in one piece.
view RowName(row: Row) {
  label = row.slot.label() else ""

  {row.name.strip_suffix(label) else panic("a row's name ends with its label")}
  <span class="label">{label}</span>
}

view Heading(day: Day, is_on_screen: Bool) {
  <th
    id="{if is_on_screen { "chart" } else { "printed" }}-day-{day}"
    class="when"
    class.today={day == clock.today}
    scope="col"
    tabindex="-1"
  >
    <span>"{days.weekday_of(day).label[..3]} "</span>
    <b>{days.date_of(day).day}</b>
  </th>
}

view Square(row: Row, square: Occurrence) {
  is_moved = square.day != square.usual

  <button
    class="square plain"
    aria-label="{row.name}{if is_moved { " (moved)" } else { "" }}, {days.with_weekday(square.day)}"
    on.click={place.touch(row.line_id, square.usual, row.slot, is_square: true)}
  ></button>
  if is_moved { <p class="moved" aria-hidden="true">"moved"</p> }
}
