// The figures behind a voyage's draft: each spot in the order passed, on its lowest day.
import time
import extra/data_table { column }
import ../../share/measures { meters }
import ../../share/voyages { Passage, Plan }
import ./voyage_fields { day_label }

pub view VoyageTable(plan: Plan, today: time.Date) {
  live columns = [
    column("spot.name", "Spot", sortable: false, width: 340, cell_class: "wrap"),
    column("day", "Day", sortable: false, cell_class: "wrap", has_data: false),
    column("level", "Level", sortable: false, numeric: true, has_data: false),
    column("spot.depth", "Depth", sortable: false),
  ]
  live table = data_table.table(plan.passages, it => it.spot.id, @columns, is_paged: false)

  <data_table.Table table={@table} label="Spots on the voyage" class="voyage">
    view cell(passage, field) {
      (spot, low) = (passage.spot, passage.low)
      match field {
        "spot.name" => {
          <a class="row-link" href="/spots/{spot.id}">{spot.name}</a>
          if plan.limit.is_set_by(spot.id) { <span class="badge danger">"Sets the draft"</span> }
        }
        "day" => {
          {low.map(it => day_label(today, it.day)) else days_of(passage, today)}
          if low is not none and passage.latest > passage.due {
            <small class="aside">"Lowest of {days_of(passage, today)}"</small>
          }
        }
        "level" => {
          {low.map(it => meters(it.level)) else "Not known"}
          if low is some(known) {
            <small class="aside">
              if known.day == 0 { "Today's" } else { "Forecast" }
            </small>
          }
        }
        else => <strong>{spot.depth.map(depth => meters(depth)) else "Not known"}</strong>
      }
    }
  </data_table.Table>
}

// The days on which the spot may be passed.
fn days_of(passage: Passage, today: time.Date) -> Text {
  due = day_label(today, passage.due)
  if passage.latest == passage.due { due } else { "{due} to {day_label(today, passage.latest)}" }
}
