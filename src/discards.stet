// Taking a report out of the reckoning, and putting it back. It stays on record either way.
import calls { Seen }
import server/backend { Tx, User }
import ./access
import ./logbook
import ./roles
import ./state { TakeOut, Note, Report, State }

// Withdraws the caller's own reports, and discards anyone else's. It takes out just those that are
// named, so one that has come in since the person looked isn't lost unseen. One that another
// officer has discarded meanwhile keeps their name and reason.
export mutation discard(_: User, edit db: State, edit tx: Tx, ids: List<Text>, reason: Note) {
  // A skipper can always withdraw their own, and an officer who gives a reason can discard
  // anyone's. Once one has been corrected, they have to name the correction.
  spec may_discard_any = roles.is_officer(old tx.role) and not reason.is_blank()
  claim succeeds
    == (not ids.is_empty() and every id in ids {
      (old db).reports.row(id) is some(report)
        and report.replaced_by is none
        and (may_discard_any or report.author_id == old tx.user_id)
    })

  // Each report that's named is then withdrawn if it's the caller's own, and otherwise under an
  // officer's discard, whatever it was before. No other is touched.
  claim if succeeds {
    every id in ids {
      db.reports.row(id) is some(report)
        and if report.author_id == old tx.user_id {
          report.withdrawal is not none
        } else {
          report.discard is not none
        }
    }
  }

  claim every id: Text {
    ids.has(id) or db.reports.row(id) == (old db).reports.row(id)
  }

  if ids.is_empty() { fail calls.invalid("Choose at least one report to discard.") }

  caller = access.writer(tx)
  record = TakeOut { by_id: caller.id, day: db.river.day_at(tx.now), reason }
  for id in ids {
    report = access.report(db, caller, id, :take_out)
    if report.author_id == caller.id {
      if report.withdrawal is none { db.reports.put(id, Report { ..report, withdrawal: record }) }
    } else if reason.is_blank() {
      fail calls.invalid("Say why, so that the skipper knows.", field: "reason")
    } else if report.discard is none {
      db.reports.put(id, Report { ..report, discard: record })
    }
  }
}

// Undoes an officer's discard, or if there's none, the author's withdrawal. `seen` is the one that
// the person means to undo. Returns whether the report is still withdrawn.
export mutation restore(
  _: User,
  edit db: State,
  edit tx: Tx,
  id: Text,
  seen: Seen<logbook.ShownTakeOut?>,
) -> Bool {
  claim if succeeds {
    db.reports.row(id) is some(report)
      and report.discard is none
      and (old db).reports.row(id) is some(was)
      and report.withdrawal == (if was.discard is none { none } else { was.withdrawal })
      and result == (report.withdrawal is not none)
      and db.reports.differs_only_at((old db).reports, id)
  }

  report = access.report(db, access.writer(tx), id, :restore)
  seen.check_unchanged(logbook.shown_take_out(db, report))
  withdrawal = if report.discard is none { none } else { report.withdrawal }
  db.reports.put(id, Report { ..report, withdrawal, discard: none })
  withdrawal is not none
}
