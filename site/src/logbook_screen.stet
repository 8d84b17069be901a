// The whole river's reports from the last month.
import icons { Icon }
import ../../share/month { month_days }
import ../../src/account
import ../../src/logbook { Entry }
import ./correction_dialog { CorrectionDialog }
import ./layout { Shell }
import ./report_table { ReportTable }
import ./until_midnight { UntilMidnight }

view LogbookScreen() at "/reports" in Shell {
  live log = await Server.logbook.last_month()
  live addresses = await Server.account.addresses()
  var correcting: Entry? = none

  <title>"Reports"</title>
  <header>
    <hgroup>
      <h1>"Reports"</h1>
      <p>"All that skippers have measured in the last {month_days} days."</p>
    </hgroup>
    <a class="button primary" href="/report"><Icon name={icons.plus}/>"Report a depth"</a>
  </header>
  <UntilMidnight ends_at={@log.ends_at}>
    <ReportTable
      entries={@log.entries}
      addresses={@addresses}
      is_one_spot={false}
      on.correct={@correcting = value}
    />
  </UntilMidnight>
  if @correcting is some(entry) {
    <CorrectionDialog entry={entry} key={entry.id} on.close={@correcting = none}/>
  }
}
