// The form in which an officer enters, corrects, confirms and takes back forecasts.
import editing { Draft }
import locale
import time
import widgets/dialog
import widgets/toasts
import ../../share/days_ahead { forecast_days }
import ../../src/forecasts { ForecastDay, Line }
import ../../src/levels { Gauge }

pub view ForecastDialog(gauge: Gauge, on.close) {
  live days = forecast_days(gauge.days[0].day)
  live saved = @days.map(day => {
    Line { day, level: gauge.forecasts.first_where(entry => entry.day == day)?.level }
  })

  var draft = Draft.of(@saved)
  var dropped = Set<time.Date>()

  // The ten days move at midnight, or with the time zone. A line that was edited then stays in the
  // draft, where it would have every save refused.
  task drop_other_days {
    restart on @draft.map(line => line.day.value())

    for line in @draft {
      day = line.day.value() else continue
      if not @days.has(day) and not line.level.text().is_blank() { @dropped.add(day) }
    }

    @draft.retain(line => line.day.value() is some(day) and @days.has(day))
  }

  <dialog.Dialog aria-label="Forecasts" on.close={on.close()}>
    <form
      class="forecast-form"
      edits={edit @draft}
      key={1}
      on.submit={
        is_untouched = @draft.value() == @saved
        await Server.forecasts.enter(form)
        if is_untouched {
          toasts.show("Nothing was changed. To renew a forecast, tick Confirm.")
        } else {
          toasts.show("The forecasts are saved.", kind: :success)
        }

        on.close()
      }
    >
      <h2>"Forecasts for {gauge.name}"</h2>
      <p class="muted">
        "Levels are in meters. Clear one to take it back, or tick Confirm to renew it unchanged."
      </p>
      for i, line in @draft {
        <LineFields
          line={edit @draft[i]}
          saved={gauge.forecasts.first_where(entry => entry.day == line.day.value())}
        />
      }
      for day in @dropped {
        <p class="alert warning" role="alert">
          "The figure for {locale.date(day, :month_and_day)} can't be kept, since that's no longer one of the ten days ahead."
        </p>
      }
      <footer>
        <button class="primary">"Save forecasts"</button>
        <button
          type="button"
          on.click={
            form.reset()
            on.close()
          }
        >
          "Cancel"
        </button>
      </footer>
    </form>
  </dialog.Dialog>
}

view LineFields(edit line: Draft<Line>, saved: ForecastDay?) {
  day = @line.day.value() else return
  date = locale.date(day, :month_and_day)

  <div class="line">
    <label class="day">
      <span>{date}</span>
      <input aria-label="Forecast for {date} (m)" value={edit @line.level} autocomplete="off"/>
    </label>
    if saved is some(entry) {
      <label>
        <input type="checkbox" aria-label="Confirm {date}" checked={edit @line.is_confirmed}/>
        <span>
          "Confirm" if entry.is_lapsed { <small class="aside warning">"Lapsed"</small> }
        </span>
      </label>
    }
  </div>
}
