// The figures behind the profile, with how old and how many the reports are.
import locale
import time
import extra/data_table { column }
import ../../share/limits { Limit, Trip }
import ../../share/measures { meters }
import ../../share/profile { SpotDepth }

pub view SpotTable(spots: List<SpotDepth>, today: time.Date, trip: Trip?, limit: Limit?) {
  live columns = [
    column("name", "Spot", width: 340, cell_class: "wrap"),
    column("km", "Kilometer", cell_class: "wide-only"),
    column("depth", "Depth today"),
    column("under_keel", "Under your keel", numeric: true, has_data: false),
    column("measured_on", "Measured"),
    column("report_count", "Reports", cell_class: "wide-only"),
  ]
  live table = data_table.table(spots, spot => spot.id, @columns, is_paged: false)

  <data_table.Table table={@table} label="Spots">
    view cell(spot, field) {
      match field {
        "name" => {
          <a class="row-link" href="/spots/{spot.id}">{spot.name}</a>
          if limit?.is_set_by(spot.id) == true {
            <span class="badge danger">"Sets the limit"</span>
          }
          if not spot.note.is_blank() { <small class="aside">{spot.note}</small> }
        }
        "depth" => <strong>{spot.depth.map(depth => meters(depth)) else "Not known"}</strong>
        "under_keel" => "{under_keel(spot, trip, limit)}"
        "measured_on" => "{spot.measured_on.map(day => age(day, today)) else "None"}"
        else => "{@table.cell_text(spot, field)}"
      }
    }
  </data_table.Table>
}

// The water that's left under a barge that's loaded to the limit.
fn under_keel(spot: SpotDepth, trip: Trip?, limit: Limit?) -> Text {
  if trip?.passes(spot.km) == false { return "Not on trip" }
  (some(:up_to(draft, _)), some(depth)) = (limit, spot.depth) else return "–"
  meters(depth - draft)
}

// This stays in days, since "4 weeks ago" would hide how soon a report runs out.
fn age(day: time.Date, today: time.Date) -> Text {
  days = time.days_between(day, today)
  if days <= 1 { locale.relative_date(day, today) } else { "{days} days ago" }
}
