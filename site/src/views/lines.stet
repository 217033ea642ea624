// Her lines, each with what the page made of it.
import browser
import icons { Icon }
import ../calendar/notebook { Line }
import ../reading/sentence { Reminder }
import ../state/book
import ../state/place
import ./double_clicks { ignore_second_clicks }
import ./one_date { ChangedDates, OneDate, SkippedTimes }
import ./read_back { Flag, ReadBack }
import ./writing { LineForm }

pub view Lines() {
  <section
    class="lines screen-only"
    aria-labelledby="lines"
    on.mount={ignore_second_clicks(element)}
    tabindex="-1"
  >
    <h2 id="lines">"Your lines"</h2>
    if book.current.lines.is_empty() {
      <p>"There are none yet. Write your first at the top of the page."</p>
    }
    for id, line in book.current.lines key id { <LineCard id={id} line={line}/> }
  </section>
}

view LineCard(id: u32, line: Line) {
  var is_editing = false
  var draft = ""

  live reading = line.reading(book.current.holidays)
  live touched = if place.touched?.line_id == id { place.touched } else { none }

  fn start_editing() {
    (@is_editing, @draft) = (true, line.text)
    Window.focus("wording-{id}")
  }

  fn stop_editing() {
    @is_editing = false
    Window.focus("line-{id}")
  }

  fn save(reworded: Line) {
    book.reword(id, reworded.text)
    stop_editing()
  }

  <article
    id="line-{id}"
    class="line panel"
    class.found={@touched is not none}
    tabindex="-1"
    aria-label={line.text}
  >
    if @is_editing {
      <LineForm
        id="wording-{id}"
        label="Change the words"
        button="Save"
        text={edit @draft}
        before={line}
        on.save={save(value)}
      >
        <button type="button" on.click={stop_editing()}>"Leave it as it was"</button>
      </LineForm>
    } else {
      <h3>
        {line.text} if line.is_example { <span class="example">" (an example)"</span> }
      </h3>
      match @reading {
        :understood(reminder) => {
          schedule = line.schedule(reminder.rule, book.current.holidays)
          if @touched is some(entry)
              and book.plans.first_where(it => it.line_id == id) is some(plan) {
            <OneDate key={entry.usual} plan={plan} usual={entry.usual} slot={entry.slot}/>
          }
          <ReadBack line={line} reminder={reminder}/>
          <ChangedDates id={id} schedule={schedule}/>
          <SkippedTimes id={id} schedule={schedule} slots={reminder.slots} skipped={line.skips}/>
        }
        :flagged(problem) => <Flag
          text={line.text}
          problem={problem}
          on.fix={book.mend(id, value)}
        />
      }
      <div class="row">
        if @reading is :understood(reminder) { <Choices id={id} line={line} reminder={reminder}/> }
        <button on.click={start_editing()}><Icon name={icons.pencil}/>"Change"</button>
        <button on.click={book.remove(id)}><Icon name={icons.trash_2}/>"Remove"</button>
      </div>
    }
  </article>
}

// These are the things that a sentence may leave the page to guess.
view Choices(id: u32, line: Line, reminder: Reminder) {
  <label class="tick kind">
    <input
      type="checkbox"
      checked={line.kind_for(reminder) == :visit}
      on.change={book.set_kind(id, if checked { :visit } else { :chore })}
    />
    "A visit or outing"
  </label>
  <label class="tick on-chart">
    <input
      type="checkbox"
      checked={line.is_on_chart(reminder)}
      on.change={book.set_on_chart(id, checked)}
    />
    "On the tick chart"
  </label>
  if reminder.rule.pattern is :weekly(_, interval, _)
      and interval > 1
      and not reminder.names_start {
    <button on.click={book.count_from_a_week_later(id)}>"Count from a week later"</button>
  }
}
