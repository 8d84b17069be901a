// The form in which an officer enters or corrects one day's level.
import editing { Draft }
import locale
import time
import widgets/dialog
import widgets/toasts
import ../../share/measures { Level, Meters, meters, signed_meters }
import ../../src/levels { Gauge, GaugeDay }
import ./layout { Field }

// A slip of one digit would move every depth on the river, so a larger jump has to be confirmed.
const usual_jump: Meters = 0.50

pub view LevelForm(gauge: Gauge, entry: GaugeDay, is_focused: Bool = false, on.saved) {
  var draft = Draft.of(entry.level)

  <form
    class="field-row"
    edits={edit @draft}
    key={entry.day}
    on.submit={
      (day, compared) = (entry.day, level_to_compare(gauge, entry.day))
      if await is_meant(@draft.value(), compared) {
        await Server.levels.enter(day, form)
        toasts.show("The level for {locale.date(day, :month_and_day)} is saved.", kind: :success)
        on.saved()
      }
    }
  >
    <Field
      label="Level on {locale.date(entry.day, :month_and_day)} (m)"
      value={edit @draft}
      required={entry.level is none}
      autocomplete="off"
      autofocus={is_focused}
    />
    <button class="primary">"Save level"</button>
  </form>
}

// The latest level up to that day, which is the day's own if it's being corrected.
fn level_to_compare(gauge: Gauge, day: time.Date) -> Level? {
  gauge.days.first_where(entry => entry.day <= day and entry.level is not none)?.level
}

fn is_meant(typed: Level?, compared: Level?) -> Bool {
  (some(level), some(last)) = (typed, compared) else return true
  if (level - last).abs() <= usual_jump { return true }
  await dialog.confirm(
    "Is the level really {meters(level)}?",
    "That's a change of {signed_meters(level - last)} from the last one entered, {meters(last)}.",
    accept: "Yes, save it",
  )
}
