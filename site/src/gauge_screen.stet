// The last month's levels and the forecasts, which an officer enters and corrects here.
import icons { Icon }
import locale
import time
import extra/data_table
import extra/data_table { actions_column, column }
import widgets/dialog
import ../../share/measures { meters, signed_meters }
import ../../src/account
import ../../src/levels { Gauge, GaugeDay }
import ./forecast_form { ForecastDialog }
import ./forecast_table { ForecastTable }
import ./layout { Shell }
import ./level_chart { LevelChart }
import ./level_form { LevelForm }

view GaugeScreen() at "/gauge" in Shell {
  live gauge = await Server.levels.last_month()
  live is_officer = await Server.account.is_officer()
  live today = @gauge.days[0]

  <title>"Gauge"</title>
  <hgroup>
    <h1>{@gauge.name}</h1>
    <p>"The daily level, from which every depth is worked out."</p>
  </hgroup>
  if @today.level is none { <MissingLevel gauge={@gauge} is_officer={@is_officer}/> }
  <LevelChart days={@gauge.days} forecasts={@gauge.forecasts}/>
  <Forecasts gauge={@gauge} is_officer={@is_officer}/>
  <section>
    <h2>"Readings"</h2>
    <LevelTable gauge={@gauge} is_officer={@is_officer}/>
  </section>
}

view Forecasts(gauge: Gauge, is_officer: Bool) {
  var is_editing = false

  <section>
    <header>
      <hgroup>
        <h2>"Forecasts"</h2>
        <p>
          "Each is current on the day it's entered and the two days after. Then it lapses, and isn't used."
        </p>
      </hgroup>
      if is_officer {
        <button on.click={@is_editing = true}>"Enter or confirm forecasts"</button>
      }
    </header>
    if @is_editing {
      <ForecastDialog gauge={gauge} on.close={@is_editing = false}/>
    }
    if gauge.forecasts.is_empty() {
      <p class="muted">"There are none for the days ahead."</p>
    } else {
      <ForecastTable forecasts={gauge.forecasts}/>
    }
  </section>
}

// An officer can put it right on the spot.
pub view MissingLevel(gauge: Gauge, is_officer: Bool) {
  <div class="no-depths">
    <div>
      <strong>"Today's level hasn't been entered."</strong>
      <p>"Until it is, no depth or limit can be given."</p>
    </div>
    if is_officer {
      <LevelForm entry={gauge.days[0]} key={gauge.days[0].day}/>
    }
  </div>
}

view LevelTable(gauge: Gauge, is_officer: Bool) {
  live columns = [
    column("day", "Day"),
    column("level", "Level"),
    column("change", "Rise or fall"),
    column("entered_by", "Entered by", cell_class: "wide-only"),
    actions_column("Changes", width: 110),
  ].filter(it => is_officer or not it.is_actions)
  live table = data_table.table(gauge.days, entry => "{entry.day}", @columns, is_paged: false)
  var edited_day: time.Date? = none

  <data_table.Table table={@table} label="Daily levels">
    view cell(entry, field) {
      date = locale.date(entry.day, :month_and_day)
      match field {
        "day" => "{date}"
        "level" => "{entry.level.map(level => meters(level)) else "Missing"}"
        "change" => "{entry.change.map(change => signed_meters(change)) else ""}"
        "entered_by" => "{entry.entered_by}"
        else => {
          verb = if entry.level is none { "Enter" } else { "Correct" }
          <button class="small" aria-label="{verb} {date}" on.click={@edited_day = entry.day}>
            {verb}
          </button>
        }
      }
    }
  </data_table.Table>
  if gauge.days.first_where(entry => entry.day == @edited_day) is some(entry) {
    <LevelDialog gauge={gauge} entry={entry} on.close={@edited_day = none}/>
  }
}

view LevelDialog(gauge: Gauge, entry: GaugeDay, on.close) {
  <dialog.Dialog aria-label="The day's level" on.close={on.close()}>
    <div class="stack">
      <div class="row">
        <h2>{gauge.name}</h2>
        <button class="ghost icon end" aria-label="Close" on.click={on.close()}>
          <Icon name={icons.x}/>
        </button>
      </div>
      <LevelForm entry={entry} key={entry.day} is_focused={true} on.saved={on.close()}/>
      if entry.level is not none {
        <p class="muted">"To take this level back, clear it and save."</p>
      }
    </div>
  </dialog.Dialog>
}
