// The few things that the page says unasked.
import icons { Icon }
import ../rules/days { Span }
import ../state/book
import ../state/place
import ../state/settings

// These stand above the calendar, where she'll see them before she prints it.
pub view Notices() {
  live flagged =
    book.current.lines.keys().filter(id => not book.plans.any(plan => plan.line_id == id))

  if book.is_unsaved {
    <p class="flag screen-only" role="alert">
      "This browser couldn’t save your last change. It will be lost when you close the page."
    </p>
  }
  if book.is_unreadable {
    <p class="flag screen-only" role="alert">
      "The lines that were saved in this browser couldn’t be read."
    </p>
  }
  if @flagged.first() is some(first) {
    <div class="notice flag row screen-only">
      <p>
        <Icon name={icons.flag}/>
        "{@flagged.size.with_noun("line is", "lines are")} not on the calendar yet."
      </p>
      <button on.click={place.go_to_line(first)}>"Show me"</button>
    </div>
  }
  if book.current.has_examples() {
    <div class="notice row screen-only">
      <p>"These are examples, until you add a line. Touch one to see its sentence."</p>
      <button on.click={book.remove_examples()}>"Clear the examples"</button>
    </div>
  }
}

pub view QuietNote(stretches: [Span]) {
  <aside class="quiet-note screen-only">
    <p><b>"Quiet days: {stretches.map(described).join(", ")}."</b></p>
    <p>
      "These are part of {settings.quiet_after} or more days in a row with no visit or outing. "
      "There’s room there for one, if you feel like it."
    </p>
  </aside>
}

fn described(stretch: Span) -> Text {
  if stretch.first == stretch.last { return days.short(stretch.first) }
  "{days.short(stretch.first)} to {days.date_of(stretch.last).day}"
}
