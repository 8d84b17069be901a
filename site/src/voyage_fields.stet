// The fields that make a trip a voyage. Their values are texts, since an address can hold anything.
import locale
import time
import ../../share/days_ahead { day_after, most_days_ahead }
import ../../share/voyages { LeavingDay, Pace, SpareDays, Timing }

fn read_pace(typed: Str) -> Pace? { Pace.of(try typed.trim().to_int()) }

fn read_spare_days(typed: Str) -> SpareDays? { SpareDays.of(try typed.to_int()) }

pub fn read_timing(pace: Str, spare: Str) -> Timing? {
  Timing { pace: try read_pace(pace), spare_days: try read_spare_days(spare) }
}

// A blank is today.
pub fn read_leaving(typed: Str, today: time.Date) -> LeavingDay? {
  if typed.is_empty() { return 0 }
  LeavingDay.of(time.days_between(today, try time.Date.parse(typed)))
}

// What has to be corrected before there's a draft. Without a pace, the other two don't matter.
pub fn corrections(pace: Str, leaving: Str, spare: Str, today: time.Date) -> List<Text> {
  var found = List<Text>()
  if pace.is_blank() { return found }
  if read_pace(pace) is none {
    found.push("Enter a pace in whole kilometers a day, from 1 to 500.")
  }

  if read_leaving(leaving, today) is none {
    found.push("Choose a day of leaving, from today to ten days ahead.")
  }

  if read_spare_days(spare) is none { found.push("Choose from 0 to 3 spare days.") }
  found
}

// At a very slow pace, a spot may be years away.
pub fn day_label(today: time.Date, days: Int) -> Text {
  locale.date(day_after(today, days), if days < 365 { :month_and_day } else { :medium })
}

pub view VoyageFields(today: time.Date, edit pace: Text, edit leaving: Text, edit spare: Text) {
  // The address gets today's date too, or tomorrow it would stand for a different voyage.
  task date_the_voyage {
    run while not @pace.is_blank() and @leaving.is_empty()

    @leaving = "{today}"
  }

  <div class="voyage-fields">
    <label>
      "Pace (km a day)"
      <input inputmode="numeric" autocomplete="off" placeholder="Optional" value={edit @pace}/>
    </label>
    if @pace.is_blank() {
      <p class="muted">"For a voyage of several days, enter a pace to go by the forecast."</p>
    } else {
      <label>
        "Day of leaving"
        <select value={edit @leaving}>
          if not any days in 0..=most_days_ahead { "{day_after(today, days)}" == @leaving } {
            <option value={@leaving}>"Choose a day"</option>
          }
          for days in 0..=most_days_ahead {
            <option value="{day_after(today, days)}">
              if days == 0 { "Today, " }
              {day_label(today, days)}
            </option>
          }
        </select>
      </label>
      <label>
        "Spare days for delays"
        <select value={edit @spare}>
          if not any days in 0..=3 { "{days}" == @spare } {
            <option value={@spare}>"Choose"</option>
          }
          for days in 0..=3 { <option value="{days}">"{days}"</option> }
        </select>
      </label>
    }
  </div>
}
