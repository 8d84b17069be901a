// The fields of a report, for the form that sends one and the form that corrects one.
import editing { Draft }
import locale
import time
import ../../share/measures { Level, is_doubtful, meters }
import ../../src/levels { Gauge, GaugeDay }
import ../../src/reports { NewReport }
import ../../src/spots { Spot }
import ./layout { Field }

// `children` has any options that come before the listed spots. `gauge` is none until it has come.
pub view ReportFields(
  edit draft: Draft<NewReport>,
  listed: List<Spot>,
  gauge: read Gauge?,
  first_day: time.Date? = none,
  last_day: time.Date? = none,
  note_placeholder: Str,
  is_focused: Bool = false,
  children: view(),
) {
  live official = gauge?.days.first_where(entry => entry.day == @draft.measured_on.value())

  <label>
    "Spot"
    <select value={edit @draft.spot_id} required>
      children()
      for spot in listed {
        <option value={spot.id}>"{spot.details.name}, km {spot.details.km}"</option>
      }
    </select>
  </label>
  <div class="field-row">
    <Field
      label="Depth (m)"
      value={edit @draft.depth}
      inputmode="decimal"
      required
      autofocus={is_focused}
    />
    <Field
      label="Day measured"
      type="date"
      value={edit @draft.measured_on}
      min={first_day.map(day => "{day}")}
      max={last_day.map(day => "{day}")}
      required
    />
  </div>
  <Field
    label="Level at {gauge?.name else "the gauge"} at the time (m)"
    value={edit @draft.gauge}
    required
  />
  if @official is some(entry) { <GaugeHint official={entry} typed={edit @draft.gauge}/> }
  <Field label="Note" value={edit @draft.note} placeholder={note_placeholder}/>
}

// The officer's level is offered and not filled in, since the skipper's own reading is the better.
view GaugeHint(official: GaugeDay, edit typed: Draft<Level>) {
  level = official.level else return
  date = locale.date(official.day, :month_and_day)

  if @typed.value() is some(reading) and is_doubtful(reading, level) {
    <p class="alert warning" role="status">
      "Check the level. It's {meters((reading - level).abs())} from the officer's for {date}."
    </p>
  }
  <button type="button" class="link hint" on.click={@typed.set(level)}>
    "Use the officer's level for {date}, {meters(level)}"
  </button>
}
