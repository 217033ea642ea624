// Her notebook, as it's saved in this browser.
import browser
import storage
import ../calendar/entries
import ../calendar/notebook { Notebook }
import ../rules/holidays { Holidays }
import ./clock

var first_notebook = notebook.with_examples(clock.today, Holidays {
  country: holidays.country_for(navigator.language),
})

live saved = storage.slot("notebook", @first_notebook)

pub live current = @saved.value
pub live plans = entries.plans_in(@current)
