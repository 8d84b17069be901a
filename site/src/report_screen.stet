// Where a skipper reports a depth.
import editing { Draft }
import router
import time
import widgets/toasts
import ../../share/measures { Depth, Level }
import ../../share/month
import ../../src/levels { Gauge }
import ../../src/reports { NewReport }
import ../../src/spots { Spot }
import ./layout { Shell }
import ./report_fields { ReportFields }
import ./until_midnight { FollowClock, UntilMidnight }
import ./working { Working }

// `spot` is the id of the spot to start with.
view ReportScreen(spot: Text? = none) at "/report" in Shell {
  live listed = await Server.spots.listed()
  live gauge = await Server.levels.last_month()

  <title>"Report a depth"</title>
  <hgroup>
    <h1>"Report a depth"</h1>
    <p>"Give the whole depth of water. If your sounder reads from the keel, add your draft."</p>
  </hgroup>
  if @listed.is_empty() {
    <p class="empty">"There's nowhere to report on until an officer lists the shallow spots."</p>
  } else {
    <ReportForm listed={@listed} gauge={@gauge} first_spot={spot}/>
  }
}

view ReportForm(listed: List<Spot>, gauge: Gauge, first_spot: Text?) {
  var now = Clock.now()

  // This is none from midnight until the new day's gauge has come.
  live today: time.Date? = if @now < gauge.ends_at { gauge.days[0].day } else { none }
  var draft = Draft<NewReport>.blank().preset((edit new) => {
    if @today is some(day) { new.measured_on.set(day) }
    if listed.first_where(spot => spot.id == first_spot) is some(spot) { new.spot_id.set(spot.id) }
  })

  // As the form's key, this keeps a reload from putting an earlier day's typing under today's date.
  var opened_on = gauge.days[0].day
  var last_today = @today

  // Once the day that was filled in is over, only the skipper knows which day they measured on.
  task ask_for_day {
    restart on @today

    await next_draw()  // by when an untouched form has moved on to the new day
    if @last_today != @today and @draft.measured_on.value() == @last_today {
      @draft.measured_on = Draft<time.Date>.blank()
    }

    @last_today = @today
  }

  <FollowClock now={edit @now}/>
  <div class="report">
    <form
      class="card"
      edits={edit @draft}
      key={@opened_on}
      on.submit={
        spot_id = @draft.spot_id.text()
        _ = await Server.reports.add(form)
        form.reset()
        toasts.show("Thank you. Your report now counts.", kind: :success)
        router.push("/spots/{spot_id}")
      }
    >
      <ReportFields
        draft={edit @draft}
        listed={listed}
        gauge={gauge}
        first_day={month.first_day(gauge.days[0].day)}
        last_day={@today}
        note_placeholder="Optional, such as where in the channel"
      >
        <option value="">"Choose a spot"</option>
      </ReportFields>
      <footer><button class="primary">"Send report"</button></footer>
    </form>
    <UntilMidnight ends_at={gauge.ends_at}>
      <Preview
        depth={@draft.depth.value()}
        gauge={@draft.gauge.value()}
        level={gauge.days[0].level}
      />
    </UntilMidnight>
  </div>
}

view Preview(depth: Depth?, gauge: Level?, level: Level?) {
  <aside class="stack" aria-label="What it means today">
    <h2>"What it means today"</h2>
    match (depth, gauge, level) {
      (_, _, none) => <p class="muted">"Your report will be adjusted once today's level is in."</p>
      (some(measured), some(then), some(now)) => <Working
        depth={measured}
        gauge={then}
        level={now}
      />
      else => <p>"Enter a depth and a level to see the depth there today."</p>
    }
    <p class="muted">
      "A report counts for {month.month_days} days. The shallowest one at a spot is the one that skippers load by."
    </p>
  </aside>
}
