// One spot: its depth today, the sum that gives it, and its reports.
import icons { Icon }
import locale
import ../../share/measures { meters }
import ../../share/month { month_days }
import ../../src/account
import ../../src/logbook { SpotLog }
import ./layout { Shell }
import ./report_log { ReportLog }
import ./take_out_dialogs { DredgingDialog, dredgeable }
import ./working { Working }

view SpotScreen(id: Text) at "/spots/{id}" in Shell {
  live log = await Server.logbook.at_spot(id)
  live is_officer = await Server.account.is_officer()
  live addresses = await Server.account.addresses()
  live spot = @log.spot.details

  <title>{@spot.name}</title>
  <header>
    <hgroup>
      <h1>{@spot.name}</h1>
      <p>
        "km {@spot.km}"
        if not @spot.note.is_blank() { " · {@spot.note}" }
      </p>
    </hgroup>
    if @log.spot.is_listed {
      <a class="button primary" href="/report?spot={id}">
        <Icon name={icons.plus}/>"Report a depth"
      </a>
    }
  </header>
  if not @log.spot.is_listed {
    <p class="alert warning">
      "An officer has taken this spot off the list, so it limits no trip."
    </p>
  }
  <ReportLog
    entries={@log.entries}
    ends_at={@log.ends_at}
    addresses={@addresses}
    is_one_spot={true}
  >
    view above() { <DepthToday log={@log}/> }
    view heading() { <LogHeading log={@log} is_officer={@is_officer}/> }
  </ReportLog>
}

view LogHeading(log: SpotLog, is_officer: Bool) {
  var is_dredging = false

  <header>
    <h2>"Reports from the last {log.days} days"</h2>
    if is_officer and not dredgeable(log.entries).is_empty() {
      <button on.click={@is_dredging = true}><Icon name={icons.shovel}/>"After dredging"</button>
    }
  </header>
  if @is_dredging {
    <DredgingDialog
      spot={log.spot.details.name}
      entries={log.entries}
      on.close={@is_dredging = false}
    />
  }
}

view DepthToday(log: SpotLog) {
  live governing = log.entries.first_where(entry => entry.standing is :governs)

  <div class="spot-today">
    <div class="verdict" class.has-limit={@governing?.depth_today is not none}>
      <h2>"Depth today"</h2>
      <p class="figure">{@governing?.depth_today.map(depth => meters(depth)) else "Not known"}</p>
      if log.level is none { <p class="reason">"Today's level is missing."</p> }
      match @governing {
        some(entry) => {
          <p class="detail">
            "The shallowest report is from {entry.author}, on {locale.date(entry.measured_on, :month_and_day)}."
          </p>
        }
        none => <p class="reason">"No report from the last {month_days} days counts here."</p>
      }
    </div>
    if @governing is some(entry) and log.level is some(level) {
      <Working depth={entry.depth} gauge={entry.gauge} level={level}/>
    }
  </div>
}
