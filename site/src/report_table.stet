// A table of reports, for one spot or for the whole river.
import calls
import fields
import locale
import extra/data_table { DataTable, actions_column, column }
import widgets/toasts
import ../../share/measures { is_doubtful, meters }
import ../../share/standing { Standing }
import ../../src/logbook { Entry }
import ./take_out_dialogs { TakeOutDialog, offer_for, summary, take_out_verb }
import ../../src/discards

data Row { entry: Entry, email: Text }

Row is fields.Fields

pub view ReportTable(
  entries: List<Entry>,
  addresses: Map<Text, Text>,
  is_one_spot: Bool,
  on.correct: Entry,
) {
  live columns = [
    column("entry.spot", "Spot", filter: true),
    column("entry.measured_on", "Day"),
    column("entry.depth", "Measured"),
    column("entry.gauge", "Gauge then"),
    column("entry.depth_today", "Today"),
    column("entry.author", "By", filter: true, cell_class: "wrap", also_shows: ["entry.note"]),

    // This has its own column, since a skipper can put any address in their name or a note.
    column("email", "Email", filter: true, cell_class: "wrap"),
    column("entry.standing", "Status", options: standing_options(), cell_class: "wrap"),
    actions_column("Changes", width: 110),
  ].filter(it => match it.field {
    "entry.spot" => not is_one_spot
    "email" => not addresses.is_empty()
    else => true
  })

  live rows = entries.map(entry => Row { entry, email: address_of(entry, addresses) else "" })
  live table = data_table.table(@rows, row => row.entry.id, @columns)
  var taking_out: Text? = none

  <DataTable table={@table} label="Reports" empty="Nobody has reported a depth lately.">
    view cell(row, field) {
      entry = row.entry
      match field {
        "actions" => <div class="report-buttons">
          <Buttons
            entry={entry}
            key={entry.id}
            on.correct={on.correct(entry)}
            on.take_out={@taking_out = entry.id}
          />
        </div>
        "email" => <span class="address">{row.email}</span>
        else => <ReportCell entry={entry} field={field}/>
      }
    }
  </DataTable>
  if entries.first_where(entry => entry.id == @taking_out) is some(entry) {
    <TakeOutDialog entry={entry} entries={entries} key={entry.id} on.close={@taking_out = none}/>
  }
}

fn address_of(entry: Entry, addresses: Map<Text, Text>) -> Text? {
  addresses.get(try entry.author_id)
}

view Buttons(entry: Entry, on.correct, on.take_out) {
  live decision = calls.deciding_on(entry.discard)

  if entry.may_correct {
    <button class="small" aria-label="Correct {summary(entry)}" on.click={on.correct()}>
      "Correct"
    </button>
  }
  if offer_for(entry) is :in_logs | :in_logs_and_dredging {
    verb = take_out_verb(entry)
    <button class="small" aria-label="{verb} {summary(entry)}" on.click={on.take_out()}>
      {verb}
    </button>
  }
  if entry.may_restore {
    <button
      class="small"
      aria-label="Restore {summary(entry)}"
      on.click={
        is_still_withdrawn = await Server.discards.restore(entry.id, @decision.seen)
        if is_still_withdrawn {
          toasts.show("The discard has been undone. The report is still withdrawn.", kind: :success)
        } else {
          toasts.show("The report has been restored.", kind: :success)
        }
      }
    >
      "Restore"
    </button>
  }
}

table standing_label(standing: Standing) -> Str {
  :governs   => "Governs"
  :counts    => "Counts"
  :too_old   => "Too old"
  :withdrawn => "Withdrawn"
  :discarded => "Discarded"
  :replaced  => "Replaced"
}

fn standing_options() -> List<data_table.FilterOption> {
  Standing.all.map(it => data_table.FilterOption { value: it.name, label: standing_label(it) })
}

view ReportCell(entry: Entry, field: Str) {
  match field {
    "entry.spot" => <a href="/spots/{entry.spot_id}">{entry.spot}</a>
    "entry.measured_on" => "{locale.date(entry.measured_on, :month_and_day)}"
    "entry.depth" => "{meters(entry.depth)}"
    "entry.gauge" => {
      {meters(entry.gauge)}
      if entry.officers_level is some(level) and is_doubtful(entry.gauge, level) {
        <small class="aside warning">"Officer had {meters(level)}"</small>
      }
    }
    "entry.depth_today" => <strong>{entry.depth_today.map(depth => meters(depth)) else "–"}</strong>
    "entry.author" => {
      {entry.author}
      if not entry.note.is_blank() { <small class="aside">{entry.note}</small> }
    }
    else => <Status entry={entry}/>
  }
}

view Status(entry: Entry) {
  is_replaced = entry.standing is :replaced
  corrected_on = entry.corrected_on.map(day => locale.date(day, :month_and_day))

  <span
    class="badge"
    class.primary={entry.standing is :governs}
    class.warning={entry.standing is :withdrawn | :discarded}
  >
    {standing_label(entry.standing)}
  </span>
  if is_replaced and corrected_on is some(day) {
    <small class="aside">"By a correction on {day}"</small>
  }
  if entry.discard is some(take_out) {
    <small class="aside">
      if is_replaced { "Taken out by " }
      "{take_out.by}, {locale.date(take_out.day, :month_and_day)}"
      if not take_out.reason.is_blank() { ": {take_out.reason}" }
    </small>
  }
  if not is_replaced and corrected_on is some(day) {
    <small class="aside">"Corrected on {day}"</small>
  }
}
