// The forecasts for the days ahead. They have a table to themselves, so that nobody takes one for a
// reading.
import locale
import extra/data_table
import extra/data_table { column }
import ../../share/measures { meters }
import ../../src/forecasts { ForecastDay }

pub view ForecastTable(forecasts: List<ForecastDay>) {
  live columns = [
    column("day", "Day"),
    column("level", "Forecast"),
    column("entered_by", "Entered by", cell_class: "wrap"),
    column("entered_on", "Entered on"),
  ]
  live table = data_table.table(forecasts, entry => "{entry.day}", @columns, is_paged: false)

  <data_table.Table table={@table} label="Forecasts" class="forecasts">
    view cell(entry, field) {
      match field {
        "day" => "{locale.date(entry.day, :month_and_day)}"
        "level" => {
          if entry.is_lapsed { <span class="badge warning">"Lapsed"</span> " " }
          <em>{meters(entry.level)}</em>
        }
        "entered_by" => "{entry.entered_by}"
        else => "{locale.date(entry.entered_on, :month_and_day)}"
      }
    }
  </data_table.Table>
}
