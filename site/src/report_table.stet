// A table of reports, for one spot or for the whole river.
import locale
import extra/data_table { DataTable, column }
import ../../share/measures { is_far_from, meters }
import ../../src/logbook { Entry, Standing }

pub view ReportTable(entries: List<Entry>, is_one_spot: Bool) {
  live columns = [
    column("spot", "Spot", filter: true),
    column("measured_on", "Day"),
    column("depth", "Measured"),
    column("gauge", "Gauge then"),
    column("depth_today", "Today"),
    column("author", "By", filter: true, cell_class: "wrap", also_shows: ["note"]),
    column("standing", "Status", options: standing_options(), cell_class: "wrap"),
  ].filter(it => not is_one_spot or it.field != "spot")
  live table = data_table.table(entries, entry => entry.id, @columns)

  <DataTable table={@table} label="Reports" empty="Nobody has reported a depth lately.">
    view cell(entry, field) { <ReportCell entry={entry} field={field}/> }
  </DataTable>
}

table standing_label(standing: Standing) -> Str {
  :governs   => "Governs"
  :counts    => "Counts"
  :too_old   => "Too old"
  :withdrawn => "Withdrawn"
  :discarded => "Discarded"
}

fn standing_options() -> List<data_table.FilterOption> {
  Standing.all.map(it => data_table.FilterOption { value: it.name, label: standing_label(it) })
}

view ReportCell(entry: Entry, field: Str) {
  match field {
    "spot" => <a href="/spots/{entry.spot_id}">{entry.spot}</a>
    "measured_on" => "{locale.date(entry.measured_on, :month_and_day)}"
    "depth" => "{meters(entry.depth)}"
    "gauge" => {
      {meters(entry.gauge)}
      if entry.officers_level is some(level) and is_far_from(entry.gauge, level) {
        <small class="aside warning">"Officer had {meters(level)}"</small>
      }
    }
    "depth_today" => <strong>{entry.depth_today.map(depth => meters(depth)) else "–"}</strong>
    "author" => {
      {entry.author}
      if not entry.note.is_blank() { <small class="aside">{entry.note}</small> }
    }
    else => <Status entry={entry}/>
  }
}

view Status(entry: Entry) {
  <span
    class="badge"
    class.primary={entry.standing is :governs}
    class.warning={entry.discard is not none}
  >
    {standing_label(entry.standing)}
  </span>
  if entry.discard is some(discard) {
    <small class="aside">
      "{discard.by}, {locale.date(discard.day, :month_and_day)}"
      if not discard.reason.is_blank() { ": {discard.reason}" }
    </small>
  }
}
