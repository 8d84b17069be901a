// Reading the reports.
import fields
import time
import server/backend { Now, User }
import ../share/measures { Depth, Level, Meters }
import ../share/month
import ./account
import ./state { Report, State }

pub data Entry {
  key id: Text,
  spot_id: Text,
  spot: Text,
  measured_on: time.Date,
  depth: Depth,
  gauge: Level,
  depth_today: Meters?,  // none while today's level is missing
  author: Text,
  note: Text,
}

pub Entry is fields.Fields

// The whole river's reports, newest first.
export query last_month(_: User, db: State, now: Now) -> List<Entry> {
  today = db.river.day_at(now)
  recent = db.reports.all_by(it => it.day).from(month.first_day(today)).reversed()
  recent.map(row => entry(db, today, row.key(), row.value()))
}

fn entry(db: State, today: time.Date, id: Str, report: Report) -> Entry {
  Entry {
    id,
    spot_id: report.spot_id,
    spot: db.spots.get(report.spot_id)?.name else panic("every report belongs to a spot"),
    measured_on: report.measured_on,
    depth: report.depth,
    gauge: report.gauge,
    depth_today: db.level_on(today).map(level => report.depth_at(level)),
    author: account.name_of(db, report.author_id),
    note: report.note,
  }
}
