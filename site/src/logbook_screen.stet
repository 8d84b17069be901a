// The whole river's reports from the last month.
import icons { Icon }
import locale
import extra/data_table { DataTable, column }
import ../../share/measures { meters }
import ../../share/month { month_days }
import ../../src/logbook { Entry }
import ./layout { Shell }

view LogbookScreen() at "/reports" in Shell {
  live entries = await Server.logbook.last_month()

  <title>"Reports"</title>
  <header>
    <hgroup>
      <h1>"Reports"</h1>
      <p>"All that skippers have measured in the last {month_days} days."</p>
    </hgroup>
    <a class="button primary" href="/report"><Icon name={icons.plus}/>"Report a depth"</a>
  </header>
  <ReportTable entries={@entries}/>
}

view ReportTable(entries: List<Entry>) {
  live columns = [
    column("spot", "Spot", filter: true),
    column("measured_on", "Day"),
    column("depth", "Measured"),
    column("gauge", "Gauge then"),
    column("depth_today", "Today"),
    column("author", "By", filter: true, cell_class: "wrap", also_shows: ["note"]),
  ]
  live table = data_table.table(entries, entry => entry.id, @columns)

  <DataTable table={@table} label="Reports" empty="Nobody has reported a depth lately.">
    view cell(entry, field) { <ReportCell entry={entry} field={field}/> }
  </DataTable>
}

view ReportCell(entry: Entry, field: Str) {
  match field {
    "spot" => "{entry.spot}"
    "measured_on" => "{locale.date(entry.measured_on, :month_and_day)}"
    "depth" => "{meters(entry.depth)}"
    "gauge" => "{meters(entry.gauge)}"
    "depth_today" => <strong>{entry.depth_today.map(depth => meters(depth)) else "–"}</strong>
    else => {
      {entry.author}
      if not entry.note.is_blank() { <small class="aside">{entry.note}</small> }
    }
  }
}
