// A voyage's answer for each day on which it could leave.
import locale
import time
import ../../share/days_ahead { day_after }
import ../../share/voyages { Outlook }
import ./answers
import ./trip_choice { Choice }
import ./verdict { figure }
import ./voyage_fields { day_label }

pub view Departures(outlook: Outlook, choice: Choice, today: time.Date, on.choose: time.Date) {
  live by_day = match (choice.trip(), choice.timing()) {
    (some(trip), some(timing)) => answers.by_day_of_leaving(outlook, trip, timing)
    else => []
  }

  if @by_day.is_empty() { return }

  <div class="departures" role="group" aria-labelledby="departures-title">
    <h2 id="departures-title">"Deepest draft by day of leaving"</h2>
    for leaving, answer in @by_day key leaving {
      day = day_after(today, leaving)
      weekday = if leaving == 0 { "Today" } else { locale.date(day, :short_weekday) }
      <button
        class="plain"
        aria-pressed={choice.schedule?.leaving == leaving}
        on.click={on.choose(day)}
      >
        <small class="aside">"{weekday}, {day_label(today, leaving)}"</small>
        <strong class.muted={answer.limit() is :unknown(_)}>{figure(answer.limit())}</strong>
        if answer.relies_on_rise() { <small class="aside warning">"Relies on a rise"</small> }
      </button>
    }
  </div>
}
