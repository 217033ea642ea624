// Her notebook, as it's saved in this browser, and every change that she can make to it.
import browser
import storage
import extra/undo
import widgets/toasts
import ../calendar/entries
import ../calendar/kinds { Kind }
import ../calendar/losses
import ../calendar/notebook { Line, Notebook }
import ../calendar/skips { Skip }
import ../rules/days { CalendarDay, Day }
import ../rules/holidays { Holidays }
import ../rules/schedule { Change, Schedule }
import ./clock

const time_to_read = 15s

var history = undo.History<Notebook>.new(max_steps: 100)

var first_notebook = notebook.with_examples(clock.today, Holidays {
  country: holidays.country_for(navigator.language),
})

live saved = storage.slot(
  "notebook",
  @first_notebook,
  shows_notice: false,
  on.outside_change: forget_history(),
)

pub live current = @saved.value
pub live plans = entries.plans_in(@current)
pub live is_unreadable = @saved.is_unreadable
pub live is_unsaved = @saved.has_failed
pub live can_undo = @history.can_undo()

pub fn add(line: Line) {
  news = match line.reading(@current.holidays) {
    :understood(_) => "The line has been added."
    :flagged(_) => "Kept to fix later."
  }

  aside = if @current.has_examples() { " The examples have gone." } else { "" }
  change(news + aside, it => { _ = it.add(line) })
}

pub fn reword(id: u32, text: Str) {
  (today, her_holidays) = (clock.today, copy @current.holidays)
  change_line(
    id,
    "The line has been changed.",
    line => line = line.reworded(text, today, her_holidays),
  )
}

// A flag's buttons are worked out from the day that its line was typed.
pub fn mend(id: u32, text: Str) {
  her_holidays = copy @current.holidays
  change_line(
    id,
    "The line has been changed.",
    line => line = line.reworded(text, line.context.today, her_holidays),
  )
}

pub fn remove(id: u32) {
  change("The line has been removed.", it => it.lines.retain((other, _) => other != id))
}

pub fn remove_examples() {
  change("The examples have gone.", it => it.remove_examples())
}

pub fn set_kind(id: u32, kind: Kind) {
  news = if kind == :visit { "It counts as a visit or outing." } else { "It’s just a reminder." }
  change_line(id, news, line => line.kind = kind)
}

pub fn set_on_chart(id: u32, is_on_chart: Bool) {
  news = if is_on_chart { "It’s on the tick chart." } else { "It’s in the calendar’s boxes." }
  change_line(id, news, line => line.chose_chart = is_on_chart)
}

pub fn count_from_a_week_later(id: u32) {
  change_line(id, "It now counts from a week later.", line => line.count_from_a_week_later())
}

pub fn change_one(id: u32, usual: CalendarDay, made: Change?) {
  var changed = copy (@current.lines.get(id) else return)
  changed.change_one(usual, made)
  :understood(reminder) = changed.reading(@current.holidays) else return
  news = news_of_one(changed.schedule(reminder.rule, @current.holidays), usual)
  change_line(id, news, line => line.change_one(usual, made))
}

pub fn set_skipped(id: u32, skip: Skip, is_skipped: Bool) {
  news = if is_skipped { "That one time is skipped. The others stay put." } else { "It’s back." }
  change_line(id, news, line => line.set_skipped(skip, is_skipped))
}

fn news_of_one(schedule: Schedule, usual: Day) -> Text {
  made = schedule.change_to(usual)
  if made is some(:skipped) { return "Skipped. The others stay put." }
  day = if made is some(:moved(to)) {
    Int(to)
  } else {
    schedule.rule.home_day(schedule.holidays, usual)
  }

  date = days.seen_from(clock.today, day)
  if schedule.day_for(usual) is none { return "It can’t be on {date}, which your words rule out." }
  if made is none { "It’s back where it was." } else { "Moved to {date}. The others stay put." }
}

pub fn change_holidays(make_change: pure fn(edit Holidays)) {
  change("The holidays have been changed.", it => make_change(edit it.holidays))
}

pub fn replace_with(spare: Notebook) {
  change("The copy has taken the place of your lines.", it => it = copy spare)
}

pub fn undo_last() {
  var earlier = copy @current
  planned = copy @plans
  if @history.undo(edit earlier) { @saved.set(earlier) }
  offer_undo.stop()
  gone = losses.news(planned, @plans, clock.today)
  if not gone.is_empty() { toasts.show(gone.join(" "), duration: time_to_read) }
}

fn change_line(id: u32, news: Str, make_change: pure fn(edit Line)) {
  change(news, it => if edit it.lines.get(id) is some(line) { make_change(edit line) })
}

fn change(news: Str, make_change: pure fn(edit Notebook)) {
  before = copy @current
  planned = copy @plans
  @saved.change(make_change)
  if @current == before { return }
  @history.record(before)
  offer_undo("{news} {losses.news(planned, @plans, clock.today).join(" ")}".trim())
}

action offer_undo(news: Text) {
  restart if running

  if await toasts.show_with_button(news, "Undo that", duration: time_to_read) { undo_last() }
}

// Otherwise Undo would wipe out what she has done in another tab.
fn forget_history() {
  @history.clear()
  offer_undo.stop()
}
