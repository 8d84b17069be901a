// A voyage's answer for each day on which it could leave.
import locale
import time
import ../../share/days_ahead { day_after, most_days_ahead }
import ../../share/limits
import ../../share/limits { Trip }
import ../../share/voyages
import ../../share/voyages { LeavingDay, Outlook, Timing, Voyage }
import ./verdict { figure }
import ./voyage_fields { day_label }

pub view Departures(
  outlook: Outlook,
  trip: Trip,
  timing: Timing,
  chosen: LeavingDay?,
  today: time.Date,
  on.choose: time.Date,
) {
  live todays = limits.of_trip(outlook.today, trip)

  <div class="departures" role="group" aria-labelledby="departures-title">
    <h2 id="departures-title">"Deepest draft by day of leaving"</h2>
    for leaving in 0..=most_days_ahead {
      day = day_after(today, leaving)
      plan = voyages.plan(outlook, Voyage { trip, timing, leaving })
      weekday = if leaving == 0 { "Today" } else { locale.date(day, :short_weekday) }
      <button class="plain" aria-pressed={chosen == leaving} on.click={on.choose(day)}>
        <small class="aside">"{weekday}, {day_label(today, leaving)}"</small>
        <strong class.muted={plan.limit is :unknown(_)}>{figure(plan.limit)}</strong>
        if plan.relies_on_rise(@todays) { <small class="aside warning">"Relies on a rise"</small> }
      </button>
    }
  </div>
}
