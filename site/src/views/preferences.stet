// The settings dialog.
import widgets/dialog
import ../state/settings
import ./holiday_settings { HolidaySettings }
import ./spare_copy { SpareCopy }

pub view Preferences(on.close) {
  <dialog.Dialog aria-label="Settings" on.close={on.close()}>
    <div class="stack">
      <div class="row">
        <h2>"Settings"</h2>
        <button class="primary end" on.click={on.close()}>"Done"</button>
      </div>
      <CalendarSettings/>
      <HolidaySettings/>
      <SpareCopy/>
    </div>
  </dialog.Dialog>
}

view CalendarSettings() {
  <section>
    <label class="choice">
      "Weeks begin on"
      <select value={settings.first_weekday} on.change={settings.set_first_weekday(value)}>
        <option value="sunday">"Sunday"</option>
        <option value="monday">"Monday"</option>
      </select>
    </label>
    <label class="tick">
      <input
        type="checkbox"
        checked={settings.marks_quiet}
        on.change={settings.set_marks_quiet(checked)}
      />
      "Mark long stretches with no visit or outing"
    </label>
    if settings.marks_quiet {
      <label class="choice">
        "A long stretch is at least"
        <select value={settings.quiet_after} on.change={settings.set_quiet_after(value)}>
          for length in [3, 4, 5, 6, 7, 10, 14] {
            <option value="{length}">"{length} days"</option>
          }
        </select>
      </label>
    }
  </section>
}
