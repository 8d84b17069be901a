// Making a report of a depth, and correcting it.
import calls
import time
import server/backend { Tx, User }
import ../share/measures { Depth, Level }
import ../share/month { month_days }
import ./access
import ./roles
import ./state { Correction, Note, Report, State, most_daily_reports }
import ./survey { counts }

pub data NewReport {
  spot_id: Text,
  measured_on: time.Date,
  depth: Depth,
  gauge: Level,
  note: Note = "",
}

// Returns the report's id.
export mutation add(_: User, edit db: State, edit tx: Tx, report: NewReport) -> Text {
  // A report is taken just if its spot is listed, it would count and its sender has room for it.
  // It's saved as it was typed.
  claim succeeds == is_acceptable(old db, old tx, report)
  claim if succeeds {
    db.reports.row(result) is some(saved)
      and has_figures(saved, report)
      and saved.withdrawal is none
      and saved.discard is none
      and saved.replaced_by is none
  }

  accepted = checked(db, tx, report)
  id = tx.new_id()
  db.reports.insert(id, accepted)
  id
}

// `id` is the report's from now on.
pub data Corrected { id: Text, is_discarded: Bool }

// Replaces the report with one that has these figures. Returns none if they're the ones it has.
export mutation correct(
  _: User,
  edit db: State,
  edit tx: Tx,
  id: Text,
  report: NewReport,
) -> Corrected? {
  // Its author can correct a report from the last month to anything that they could report. An id
  // that's been replaced is refused, so neither an old form nor a repeated save gets through.
  spec day = (old db).river.day_at(old tx.now)
  claim succeeds
    == ((old db).reports.row(id) is some(slip)
      and slip.author_id == old tx.user_id
      and slip.replaced_by is none
      and (has_figures(slip, report)
        or (day.day_number() - slip.measured_on.day_number() <= 30
          and is_acceptable(old db, old tx, report))))

  // It's saved as it was typed, and counts unless an officer had discarded it.
  claim if succeeds {
    (old db).reports.row(id) is some(slip) and match result {
      none => has_figures(slip, report) and identical(db, old db)
      some(corrected) => not has_figures(slip, report)
        and db.reports.row(id) == Report { ..slip, replaced_by: corrected.id }
        and db.reports.row(corrected.id) is some(saved)
        and has_figures(saved, report)
        and saved.correction?.day == day
        and saved.discard == slip.discard
        and corrected.is_discarded == (slip.discard is not none)
        and counts(saved, day) == (slip.discard is none)
    }
  }

  // The old figures never count beside the new, and no other report is added, changed or lost.
  claim if succeeds and result is not none {
    db.reports.row(id) is some(slip) and every later: time.Date { not counts(slip, later) }
  }

  claim if succeeds and result is some(corrected) {
    (old db).reports.row(corrected.id) is none and every other: Text {
      other == id or other == corrected.id or db.reports.row(other) == (old db).reports.row(other)
    }
  }

  was = access.report(db, access.writer(tx), id, :correct)
  if report == figures_of(was) { return none }

  today = db.river.day_at(tx.now)
  if not month.is_recent(was.measured_on, today) {
    fail calls.invalid("A report that's over {month_days} days old can't be corrected.")
  }

  // Its author's withdrawal is left behind, but only an officer can undo a discard.
  correction = Correction { replaced_id: id, day: today }
  accepted = Report { ..checked(db, tx, report), correction, discard: was.discard }
  new_id = tx.new_id()
  db.reports.insert(new_id, accepted)
  db.reports.put(id, Report { ..was, replaced_by: new_id })
  Corrected { id: new_id, is_discarded: was.discard is not none }
}

fn figures_of(saved: Report) -> NewReport {
  Report { spot_id, measured_on, depth, gauge, note, .. } = saved
  NewReport { spot_id, measured_on, depth, gauge, note }
}

// Refuses what the caller may not report, and otherwise returns the row to save.
fn checked(db: State, tx: Tx, report: NewReport) -> Report {
  NewReport { spot_id, measured_on, depth, gauge, note } = report
  spot = access.spot(db, spot_id)
  if not spot.is_listed {
    fail calls.invalid("An officer has taken {spot.name} off the list.")
  }

  check_day(measured_on, db.river.day_at(tx.now))
  if not access.may_add_report(db, access.writer(tx), measured_on) {
    fail calls.invalid(
      "You've already sent {most_daily_reports} reports for that day, which is the most allowed."
    )
  }

  Report { spot_id, measured_on, depth, gauge, note, author_id: tx.user_id }
}

fn check_day(measured_on: time.Date, today: time.Date) {
  if measured_on > today {
    fail calls.invalid("That day hasn't come yet.", field: "measured_on")
  }

  if not month.is_recent(measured_on, today) {
    message = "A depth that's over {month_days} days old no longer counts."
    fail calls.invalid(message, field: "measured_on")
  }
}

// ## For the claims

spec fn is_acceptable(db: State, tx: Tx, report: NewReport) -> Bool {
  age = db.river.day_at(tx.now).day_number() - report.measured_on.day_number()
  has_room = roles.is_officer(tx.role) or db.reports_by(tx.user_id, report.measured_on) < 100
  db.spots.row(report.spot_id)?.is_listed == true and 0 <= age <= 30 and has_room
}

spec fn has_figures(saved: Report, report: NewReport) -> Bool {
  (saved.spot_id, saved.measured_on) == (report.spot_id, report.measured_on)
    and (saved.depth, saved.gauge, saved.note) == (report.depth, report.gauge, report.note)
}
