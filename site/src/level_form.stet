// The form in which an officer enters or corrects one day's level.
import editing { Draft }
import locale
import time
import widgets/dialog
import widgets/toasts
import ../../share/measures { Level, Meters, meters, signed_meters }
import ../../src/levels { GaugeDay }
import ./layout { Field }
import ./low_report_notices { look_for_low_reports }

// A slip of one digit would move every depth on the river, so a larger jump has to be confirmed.
const usual_jump: Meters = 0.50

pub view LevelForm(entry: GaugeDay, is_focused: Bool = false, on.saved) {
  var draft = Draft.of(entry.level)

  <form
    class="field-row"
    edits={edit @draft}
    key={entry.day}
    on.submit={
      (day, typed) = (entry.day, @draft.value())
      if await is_meant(day, typed) {
        await Server.levels.enter(day, form)
        look_for_low_reports(day, typed)
        toasts.show("The level for {locale.date(day, :month_and_day)} is saved.", kind: :success)
        on.saved()
      }
    }
  >
    <Field
      label="Level on {locale.date(entry.day, :month_and_day)} (m)"
      value={edit @draft}
      required={entry.level is none}
      autocomplete="off"
      autofocus={is_focused}
    />
    <button class="primary">"Save level"</button>
  </form>
}

// This asks the server for the last level, which may be older than any on the screen, or newer.
fn is_meant(day: time.Date, typed: Level?) -> Bool {
  level = typed else return true
  last = (await Server.levels.latest(day)) else return true
  if (level - last).abs() <= usual_jump { return true }
  await dialog.confirm(
    "Is the level really {meters(level)}?",
    "That's a change of {signed_meters(level - last)} from the last one entered, {meters(last)}.",
    accept: "Yes, save it",
  )
}
