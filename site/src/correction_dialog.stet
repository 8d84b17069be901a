// The form in which a person corrects a report of their own.
import editing { Draft }
import widgets/dialog
import widgets/toasts
import ../../src/levels
import ../../src/logbook { Entry }
import ../../src/reports { NewReport }
import ../../src/spots
import ./report_fields { ReportFields }

// `entry` is the report as it was when Correct was pressed. The server refuses its id if another
// screen has corrected it since.
pub view CorrectionDialog(entry: Entry, on.close) {
  live listed = Server.spots.listed()
  live gauge = Server.levels.last_month()

  // allow(unchecked-edit): the figures under one id never change, so the id is the check.
  var draft = Draft.of(figures_of(entry))

  <dialog.Dialog aria-label="Correct a report" on.close={on.close()}>
    <form
      class="correction"
      edits={edit @draft}
      key={entry.id}
      on.submit={
        if await Server.reports.correct(entry.id, form) is some(corrected) {
          outcome = if corrected.is_discarded { "but is still discarded" } else { "and counts" }
          toasts.show("Your report has been corrected, {outcome}.", kind: :success)
        }

        on.close()
      }
    >
      <h2>"Correct your report"</h2>
      if entry.standing is :discarded {
        <p class="alert warning">
          "An officer has discarded this report. Corrected or not, it won't count unless an officer restores it."
        </p>
      }
      if entry.standing is :withdrawn {
        <p class="alert">"You withdrew this report. Once it's corrected, it counts again."</p>
      }
      <ReportFields
        draft={edit @draft}
        listed={@listed else []}
        gauge={@gauge}
        note_placeholder="Optional"
        is_focused={true}
      >
        // The report's own spot may be off the list, or the list may not have come yet.
        if not (@listed else []).any(spot => spot.id == entry.spot_id) {
          <option value={entry.spot_id}>{entry.spot}</option>
        }
      </ReportFields>
      <footer>
        <button type="button" on.click={on.close()}>"Cancel"</button>
        <button class="primary">"Save correction"</button>
      </footer>
    </form>
  </dialog.Dialog>
}

fn figures_of(entry: Entry) -> NewReport {
  Entry { spot_id, measured_on, depth, gauge, note, .. } = entry
  NewReport { spot_id, measured_on, depth, gauge, note }
}
