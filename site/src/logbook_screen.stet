// The whole river's reports from the last month.
import icons { Icon }
import ../../share/month { month_days }
import ../../src/account
import ../../src/logbook
import ./layout { Shell }
import ./report_log { ReportLog }

view LogbookScreen() at "/reports" in Shell {
  live log = await Server.logbook.last_month()
  live addresses = await Server.account.addresses()

  <title>"Reports"</title>
  <header>
    <hgroup>
      <h1>"Reports"</h1>
      <p>"All that skippers have measured in the last {month_days} days."</p>
    </hgroup>
    <a class="button primary" href="/report"><Icon name={icons.plus}/>"Report a depth"</a>
  </header>
  <ReportLog entries={@log.entries} ends_at={@log.ends_at} addresses={@addresses}/>
}
