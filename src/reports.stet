// Making a report of a depth.
import calls
import time
import server/backend { Tx, User }
import ../share/measures { Depth, Level }
import ../share/month { month_days }
import ./access
import ./roles
import ./state { Note, Report, State, most_daily_reports }

pub data NewReport {
  spot_id: Text,
  measured_on: time.Date,
  depth: Depth,
  gauge: Level,
  note: Note = "",
}

// Returns the report's id.
export mutation add(_: User, edit db: State, edit tx: Tx, report: NewReport) -> Text {
  // A report is taken just if its spot is listed, it would count and its sender has room for it.
  // It's saved as it was typed.
  spec age = (old db).river.day_at(old tx.now).day_number() - report.measured_on.day_number()
  spec has_room =
    roles.is_officer(old tx.role) or (old db).reports_by(old tx.user_id, report.measured_on) < 100
  claim succeeds
    == ((old db).spots.row(report.spot_id)?.is_listed == true and 0 <= age <= 30 and has_room)
  claim if succeeds {
    db.reports.row(result) is some(saved)
      and (saved.spot_id, saved.measured_on) == (report.spot_id, report.measured_on)
      and (saved.depth, saved.gauge, saved.note) == (report.depth, report.gauge, report.note)
      and saved.withdrawal is none
      and saved.discard is none
  }

  NewReport { spot_id, measured_on, depth, gauge, note } = report
  spot = access.spot(db, spot_id)
  if not spot.is_listed {
    fail calls.invalid("An officer has taken {spot.name} off the list.")
  }

  check_day(measured_on, db.river.day_at(tx.now))
  if not access.may_add_report(db, access.writer(tx), measured_on) {
    fail calls.invalid(
      "You've already sent {most_daily_reports} reports for that day, which is the most allowed."
    )
  }

  id = tx.new_id()
  db.reports.insert(id, Report { spot_id, measured_on, depth, gauge, note, author_id: tx.user_id })
  id
}

fn check_day(measured_on: time.Date, today: time.Date) {
  if measured_on > today {
    fail calls.invalid("That day hasn't come yet.", field: "measured_on")
  }

  if not month.is_recent(measured_on, today) {
    message = "A depth that's over {month_days} days old no longer counts."
    fail calls.invalid(message, field: "measured_on")
  }
}
