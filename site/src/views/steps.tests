// What the page tests have in common. Their clock starts on Monday, March 1, 2027.
import clock { FakeClock }
import test_tabs { BrowserTab, css, open_blank_tab }
import ../reading/older_saves { OlderLine, Version, older_save }

pub const new_years_eve = 20_818

pub fn clock_on_january_8() -> FakeClock { FakeClock { ms: 1_799_409_600_000 } }

pub fn open(language: Str = "en-US") -> BrowserTab {
  tab = open_blank_tab()
  tab.resize(1280, 900)
  tab.set_language(language)
  tab.visit("/")
  tab
}

pub fn in_box(tab: BrowserTab, day: Int) -> List<Text> {
  tab.texts(css(".day[data-day='{day}'] > .item"))
    .map(text => text.replace("\u{ad}", "").replace("\u{a0}", " "))
}

pub fn days_with(tab: BrowserTab, text: Str) -> List<Int> {
  List.filled_by(31, at => at + 1).filter(day => in_box(tab, day).any(it => it.starts_with(text)))
}

// Its days in December, January, February and March. January is shown before and after.
pub fn days_by_month(tab: BrowserTab, name: Str) -> List<List<Int>> {
  var found = List<List<Int>>()
  for turn in ["Earlier", "Later", "Later", "Later"] {
    tab.click(turn)
    found.push(days_with(tab, name))
  }

  tab.click("This month")
  found
}

pub fn month_shown(tab: BrowserTab) -> Text { tab.texts(css(".calendar h2")).join("") }

pub const new_line = "What would you like to remember, and when?"

pub fn add(tab: BrowserTab, line: Str) {
  tab.paste(new_line, line)
  tab.press_in(new_line, "enter")
}

pub fn open_with(lines: [Str]) -> BrowserTab {
  tab = open()
  for line in lines { add(tab, line) }
  tab
}

// Tries an older save both as what the browser kept, and as a spare copy.
pub fn open_saved(version: Version, lines: [OlderLine]) -> BrowserTab {
  (tab, saved) = (open(), older_save(version, lines))
  if each(true, false) {
    tab.store(:local, "notebook", saved)
    tab.reload()
  } else {
    tab.add_file("copy.json", "application/json", saved.bytes)
    tab.click("Settings")
    tab.type("Replace them with a copy", "copy.json")
    tab.click("Done")
  }

  tab
}

pub fn touch(tab: BrowserTab, day: Int) { tab.click(css(".day[data-day='{day}'] > button.item")) }

// The page has to have just one line.
pub fn reword(tab: BrowserTab, line: Str) {
  tab.click("Change")
  tab.type("Change the words", "")
  tab.paste("Change the words", line)
  tab.click("Save")
}

// What's in a day's box in January 2027, and then in the list below.
pub fn in_january(tab: BrowserTab, day: Int) -> List<Text> {
  in_box(tab, day) + tab.texts(css("#continued-{new_years_eve + day} .item"))
}

// The page has to have just one line that's on the chart.
pub fn take_off_chart(tab: BrowserTab) { tab.click(css(".on-chart input:checked")) }
