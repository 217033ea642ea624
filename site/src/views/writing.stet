// The field in which a line is written, and read back as she goes.
import ../calendar/notebook { Line }
import ../state/book
import ../state/clock
import ./phrasebook { Phrasebook }
import ./read_back { Flag, ReadBack }

const pause_in_typing = 1500ms

pub view NewLine() {
  var text = ""
  var shows_phrasebook = false

  fn borrow(phrase: Str) {
    (@text, @shows_phrasebook) = (phrase, false)
    Window.focus("new-line")
  }

  fn add(line: Line) {
    book.add(line)
    @text = ""
    Window.focus("new-line")
  }

  <section class="panel screen-only">
    <LineForm
      id="new-line"
      label="What would you like to remember, and when?"
      button="Add"
      text={edit @text}
      before={Line("", clock.today, book.current.holidays)}
      on.save={add(value)}
    >
      <button type="button" on.click={@shows_phrasebook = true}>"What can I write?"</button>
    </LineForm>
  </section>
  if @shows_phrasebook {
    <Phrasebook on.pick={borrow(value)} on.close={@shows_phrasebook = false}/>
  }
}

// `before` is the line as it was before this wording. The children are any further buttons.
pub view LineForm(
  id: HtmlName,
  label: Str,
  button: Str,
  edit text: Text,
  before: Line,
  on.save: Line,
  children: view(),
) {
  // A half-typed line is nearly always wrong, so it isn't flagged until she pauses or submits it.
  var paused_at = @text

  live line = before.reworded(@text.trim(), clock.today, book.current.holidays)
  live reading = @line.reading(book.current.holidays)

  task notice_a_pause {
    restart on @text

    await sleep(pause_in_typing)
    @paused_at = @text
  }

  fn submit() {
    @paused_at = @text
    if @reading is :understood(_) { on.save(@line) } else { Window.focus(id) }
  }

  fn use_fix(mended: Str) {
    @text = mended
    @paused_at = mended
    Window.focus(id)
  }

  <form on.submit={submit()}>
    <label for={id}>{label}</label>
    <div class="field row">
      <textarea
        id={id}
        rows="1"
        placeholder="bins every other Tuesday"
        enterkeyhint="done"
        value={edit @text}
        on.keydown.enter.prevent={submit()}
      ></textarea>
      <button class="primary">{button}</button>
      children()
    </div>
    <div class="answer" aria-live="polite">
      match @reading {
        :understood(reminder) => <ReadBack line={@line} reminder={reminder}/>
        :flagged(problem) => if @paused_at == @text and not @text.is_blank() {
          <Flag text={@line.text} problem={problem} on.fix={use_fix(value)}/>
          <button type="button" on.click={on.save(@line)}>"Keep it to fix later"</button>
        }
      }
    </div>
  </form>
}
