// Making a report of a depth.
import calls
import time
import server/backend { Tx, User }
import ../share/measures { Depth, Level }
import ../share/month { month_days }
import ./access
import ./state { Note, Report, State }

pub data NewReport {
  spot_id: Text,
  measured_on: time.Date,
  depth: Depth,
  gauge: Level,
  note: Note = "",
}

// Returns the report's id.
export mutation add(_: User, edit db: State, edit tx: Tx, report: NewReport) -> Text {
  // A report is taken just if its spot is listed and it would count, and is saved as it was typed.
  spec age = (old db).river.day_at(old tx.now).day_number() - report.measured_on.day_number()
  claim succeeds == ((old db).spots.row(report.spot_id)?.is_listed == true and 0 <= age <= 30)
  claim if succeeds {
    db.reports.row(result) is some(saved)
      and (saved.spot_id, saved.measured_on) == (report.spot_id, report.measured_on)
      and (saved.depth, saved.gauge, saved.note) == (report.depth, report.gauge, report.note)
      and saved.discard is none
  }

  NewReport { spot_id, measured_on, depth, gauge, note } = report
  spot = access.spot(db, spot_id)
  if not spot.is_listed {
    fail calls.invalid("An officer has taken {spot.name} off the list.")
  }

  check_day(measured_on, db.river.day_at(tx.now))

  id = tx.new_id()
  db.reports.insert(id, Report { spot_id, measured_on, depth, gauge, note, author_id: tx.user_id })
  id
}

fn check_day(measured_on: time.Date, today: time.Date) {
  if measured_on > today {
    fail calls.invalid("That day hasn't come yet.", field: "measured_on")
  }

  if not month.is_recent(measured_on, today) {
    message = "A depth that's over {month_days} days old no longer counts."
    fail calls.invalid(message, field: "measured_on")
  }
}
