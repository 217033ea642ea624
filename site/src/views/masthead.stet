// The top of the page.
import ../calendar/paper { LetterSize }
import ../state/settings

pub view Masthead() {
  <header class="masthead row screen-only">
    <h1>"Large Print Calendar"</h1>
    <SizePicker/>
  </header>
}

view SizePicker() {
  live smaller = LetterSize.all.get(Int(settings.size) - 1)
  live larger = LetterSize.all.get(Int(settings.size) + 1)

  <div class="row end" role="group" aria-label="Letter size">
    <button
      aria-label="Smaller letters"
      disabled={@smaller is none}
      on.click={settings.set_size(@smaller else return)}
    >
      "A−"
    </button>
    <output>"{settings.size.points} point"</output>
    <button
      aria-label="Larger letters"
      disabled={@larger is none}
      on.click={settings.set_size(@larger else return)}
    >
      "A+"
    </button>
  </div>
}
