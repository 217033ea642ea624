// The top of the page.
import icons { Icon }
import ../calendar/paper { LetterSize }
import ../state/book
import ../state/settings
import ./preferences { Preferences }

pub view Masthead() {
  var shows_settings = false

  <header class="masthead row screen-only">
    <h1>"Large Print Calendar"</h1>
    <div class="row">
      <SizePicker/>
      <button disabled={not book.can_undo} on.click={book.undo_last()}>
        <Icon name={icons.undo_2}/>"Undo"
      </button>
      <button on.click={@shows_settings = true}><Icon name={icons.settings}/>"Settings"</button>
    </div>
  </header>
  if @shows_settings { <Preferences on.close={@shows_settings = false}/> }
}

view SizePicker() {
  live smaller = LetterSize.all.get(Int(settings.size) - 1)
  live larger = LetterSize.all.get(Int(settings.size) + 1)

  <div class="row" role="group" aria-label="Letter size">
    <button
      aria-label="Smaller letters"
      disabled={@smaller is none}
      on.click={settings.set_size(@smaller else return)}
    >
      "A−"
    </button>
    <output>"{settings.size.points} point"</output>
    <button
      aria-label="Larger letters"
      disabled={@larger is none}
      on.click={settings.set_size(@larger else return)}
    >
      "A+"
    </button>
  </div>
}
