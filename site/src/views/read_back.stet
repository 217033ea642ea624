// What the page made of a line.
import icons { Icon }
import ../calendar/notebook { Line }
import ../reading/reader { Problem }
import ../reading/restating
import ../reading/sentence { Reminder }
import ../rules/days
import ../rules/schedule { years_searched }
import ../state/book
import ../state/clock

const dates_shown = 4

pub view ReadBack(line: Line, reminder: Reminder) {
  live schedule = line.schedule_left(reminder, book.current.holidays)
  live upcoming = @schedule.upcoming(clock.today, dates_shown)

  <div class="read-back">
    <div class="meaning">
      <p><b>{reminder.name}</b></p>
      for at, sentence in restating.restate(reminder) key at { <p>{sentence}</p> }
      if restating.course_as_changed(reminder, @schedule) is some(sentence) { <p>{sentence}</p> }
    </div>
    <div>
      <p><b>"Next dates"</b></p>
      if @upcoming.is_empty() { <p>"There are none in the next {years_searched} years."</p> }
      <ul class="next">
        for next in @upcoming key next.usual {
          <li>
            {days.seen_from(clock.today, next.day)}
            if restating.reason(@schedule, next.usual) is some(reason) { <i>" ({reason})"</i> }
          </li>
        }
      </ul>
    </div>
  </div>
}

pub view Flag(text: Str, problem: Problem, on.fix: Text) {
  <div class="flag">
    <p><Icon name={icons.flag}/><b>"None of this goes on the calendar yet."</b></p>
    if problem.from < problem.to {
      <p>{text[..problem.from]}<mark>{text[problem.from..problem.to]}</mark>{text[problem.to..]}</p>
    }
    <p>{problem.message}</p>
    if not problem.fixes.is_empty() {
      <div class="row">
        for at, fix in problem.fixes key at {
          <button type="button" on.click={on.fix(problem.mended(text, fix))}>"Write: {fix}"</button>
        }
      </div>
    }
  </div>
}
