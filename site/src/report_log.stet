// What the two logs share: today's table of reports, and the dialog that corrects one.
import ../../src/logbook { Entry }
import ./correction_dialog { CorrectionDialog }
import ./report_table { ReportTable }
import ./until_midnight { UntilMidnight }

// `addresses` has people's email addresses by their ids, and is empty for a skipper. A spot's log
// is a section with a `heading`. That and whatever is `above` go at midnight, as the table does.
pub view ReportLog(
  entries: List<Entry>,
  ends_at: Moment,
  addresses: Map<Text, Text>,
  is_one_spot: Bool = false,
  above: view(),
  heading: view(),
) {
  var correcting: Entry? = none

  <UntilMidnight ends_at={ends_at}>
    above()
    <LogSection is_one_spot={is_one_spot}>
      heading()
      <ReportTable
        entries={entries}
        addresses={addresses}
        is_one_spot={is_one_spot}
        on.correct={@correcting = value}
      />
    </LogSection>
  </UntilMidnight>

  // This is outside, so that it keeps what's typed at midnight.
  if @correcting is some(entry) {
    <CorrectionDialog entry={entry} key={entry.id} on.close={@correcting = none}/>
  }
}

// The whole river's log is all that its screen has, so it needs no section.
view LogSection(is_one_spot: Bool, children: view()) {
  if is_one_spot { <section>children()</section> } else { children() }
}
