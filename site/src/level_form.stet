// The form in which an officer enters or corrects one day's level.
import calls { Edit }
import editing { Draft }
import form_state
import locale
import time
import widgets/dialog
import widgets/toasts
import ../../share/measures { Level, Meters, meters, signed_meters }
import ../../src/levels { GaugeDay }
import ./layout { Field }
import ./low_report_notices { look_for_low_reports }

// A slip of one digit would move every depth on the river, so a larger jump has to be confirmed.
const usual_jump: Meters = 0.50

pub view LevelForm(entry: GaugeDay, is_focused: Bool = false, on.saved) {
  var draft = Draft.of(entry.level)

  <form
    class="field-row"
    edits={edit @draft}
    key={entry.day}
    on.submit={if await save(entry.day, form) { on.saved() }}
  >
    <Field
      label="Level on {locale.date(entry.day, :month_and_day)} (m)"
      value={edit @draft}
      required={entry.level is none}
      autocomplete="off"
      autofocus={is_focused}
    />
    <button class="primary">"Save level"</button>
  </form>
}

// Returns false if the officer says no. The form is read once, so that the level that's saved is
// the one that was checked, even if its field changes meanwhile.
fn save(day: time.Date, change: Edit<Level?>) -> Bool {
  typed = form_state.typed(change)
  if not await is_meant(day, typed) { return false }
  _ = await Server.levels.enter(day, change)
  look_for_low_reports(day, typed)
  toasts.show("The level for {locale.date(day, :month_and_day)} is saved.", kind: :success)
  true
}

// This asks the server for the last level, which may be older than any on the screen, or newer.
fn is_meant(day: time.Date, typed: Level?) -> Bool {
  level = typed else return true
  last = (await Server.levels.latest(day)) else return true
  if (level - last).abs() <= usual_jump { return true }
  await dialog.confirm(
    "Is the level really {meters(level)}?",
    "That's a change of {signed_meters(level - last)} from the last one entered, {meters(last)}.",
    accept: "Yes, save it",
  )
}
