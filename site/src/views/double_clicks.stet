// Many people double-click everything. Where the first click moves the page or removes a line, the
// second would land on some other button, such as the next line's Remove.
import browser

pub fn ignore_second_clicks(area: HTMLElement) {
  area.on_click(click => {
    if click.detail > 1 {
      click.stop_propagation()
      click.prevent_default()
    }
  }, capture: true)
}
