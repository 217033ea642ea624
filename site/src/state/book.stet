// Her notebook, as it's saved in this browser.
import browser
import storage
import widgets/toasts
import ../calendar/entries
import ../calendar/notebook { Line, Notebook }
import ../rules/holidays { Holidays }
import ./clock

var first_notebook = notebook.with_examples(clock.today, Holidays {
  country: holidays.country_for(navigator.language),
})

live saved = storage.slot("notebook", @first_notebook)

pub live current = @saved.value
pub live plans = entries.plans_in(@current)

const time_to_read = 20s

pub fn add(line: Line) {
  had_examples = @current.has_examples()
  _ = @saved.change(it => it.add(line))
  news = match line.reading() {
    :understood(reminder) => "Added “{reminder.name}”."
    :flagged(_) => "Kept to fix later."
  }

  toasts.show(
    if had_examples { "{news} The examples have gone." } else { news },
    duration: time_to_read,
  )
}
