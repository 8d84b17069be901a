// The fields that make a trip a voyage.
import locale
import time
import ../../share/days_ahead { day_after, most_days_ahead }

// At a very slow pace, a spot may be years away.
pub fn day_label(today: time.Date, days: Int) -> Text {
  locale.date(day_after(today, days), if days < 365 { :month_and_day } else { :medium })
}

pub view VoyageFields(
  today: time.Date,
  is_voyage: Bool,
  edit pace: Text,
  edit leaving: Text,
  edit spare: Text,
) {
  <div class="voyage-fields">
    <label>
      "Pace (km a day)"
      <input inputmode="numeric" autocomplete="off" placeholder="Optional" value={edit @pace}/>
    </label>
    if not is_voyage {
      <p class="muted">"For a voyage of several days, enter a pace to go by the forecast."</p>
    } else {
      <label>
        "Day of leaving"
        <select value={edit @leaving}>
          if not any days in 0..=most_days_ahead { "{day_after(today, days)}" == @leaving } {
            <option value={@leaving}>"Choose a day"</option>
          }
          for days in 0..=most_days_ahead {
            <option value="{day_after(today, days)}">
              if days == 0 { "Today, " }
              {day_label(today, days)}
            </option>
          }
        </select>
      </label>
      <label>
        "Spare days for delays"
        <select value={edit @spare}>
          if not any days in 0..=3 { "{days}" == @spare } {
            <option value={@spare}>"Choose"</option>
          }
          for days in 0..=3 { <option value="{days}">"{days}"</option> }
        </select>
      </label>
    }
  </div>
}
