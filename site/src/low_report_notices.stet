// Tells an officer of the reports that a level she has just saved leaves well below it.
import locale
import router
import time
import widgets/toasts
import ../../share/measures { Level, least_fall, meters }
import ../../src/levels { LowReports }

data Save { day: time.Date, level: Level, at: Moment }

// These outlast the form, which goes as soon as its level is saved.
var saves: List<Save> = []

// A day's notice gives way to the next for that day, or goes if its level is taken back.
pub fn look_for_low_reports(day: time.Date, saved: Level?) {
  @saves.retain(save => save.day != day)
  if saved is some(level) { @saves.push(Save { day, level, at: Clock.now() }) }
}

// Draw this once, in the layout.
pub view LowReportNotices() {
  task end_with_the_screen {
    restart on router.segments(), Server.session_ended

    @saves.clear()
  }

  for save in @saves key (save.day, save.at) {
    <Notice save={save} on.end={@saves.retain(other => other != save)}/>
  }
}

// The toast goes with this view. It keeps its first words, even if a report is corrected meanwhile.
view Notice(save: Save, on.end) {
  live low = Server.levels.reports_below(save.day, save.level)

  task tell {
    await until @low is not none
    if @low is some(found) and found.count > 0 {
      text = words(save, found)
      if await toasts.show_with_button(text, "See the reports", kind: :warning, duration: 0s) {
        router.push("/reports")
      }
    }

    on.end()
  }
}

// The spots come last, since there may be many.
fn words(save: Save, low: LowReports) -> Text {
  (give, they) = if low.count == 1 { ("gives", "it") } else { ("give", "they") }
  date = locale.date(save.day, :month_and_day)
  places = locale.list(low.spots.map(spot => spot.details.name))
  "{low.count.with_noun("report", "reports")} from {date} {give} a level {meters(least_fall)} or more below your {meters(save.level)}, so {they} may show too much water at {places}."
}
