// Reading the reports.
import fields
import time
import server/backend { Now, User }
import ../share/measures { Depth, Level, Meters }
import ../share/month
import ./access { Caller }
import ./account
import ./state { Report, State }
import ./survey

pub type Standing = governs | counts | too_old | withdrawn | discarded

pub data Discard { by: Text, day: time.Date, reason: Text }

pub data Entry {
  key id: Text,
  spot_id: Text,
  spot: Text,
  measured_on: time.Date,
  depth: Depth,
  gauge: Level,
  depth_today: Meters?,  // none while today's level is missing
  author: Text,
  note: Text,
  standing: Standing,
  discard: Discard?,
  may_discard: Bool,
  may_restore: Bool,
}

pub Discard is fields.Fields
pub Entry is fields.Fields

// The whole river's reports, newest first.
export query last_month(user: User, db: State, now: Now) -> List<Entry> {
  today = db.river.day_at(now)
  governing = survey.governing_ids(db, today)
  recent = db.reports_since(month.first_day(today).day_number())
  recent.map(((id, report)) => entry(db, access.reader(user), today, governing, id, report))
}

fn entry(
  db: State,
  caller: Caller,
  today: time.Date,
  governing: Set<Text>,
  id: Str,
  report: Report,
) -> Entry {
  Entry {
    id,
    spot_id: report.spot_id,
    spot: db.spots.get(report.spot_id)?.name else panic("every report belongs to a spot"),
    measured_on: report.measured_on,
    depth: report.depth,
    gauge: report.gauge,
    depth_today: db.level_on(today).map(level => report.depth_at(level)),
    author: account.name_of(db, report.author_id),
    note: report.note,
    standing: standing_of(id, report, today, governing),
    discard: discard_of(db, report),
    may_discard: report.discard is none and access.report_refusal(caller, report, :discard) is none,
    may_restore: report.discard is not none
      and access.report_refusal(caller, report, :restore) is none,
  }
}

fn standing_of(id: Str, report: Report, today: time.Date, governing: Set<Text>) -> Standing {
  if report.is_withdrawn() { return :withdrawn }
  if report.discard is not none { return :discarded }
  if not month.is_recent(report.measured_on, today) { return :too_old }
  if governing.has(id) { :governs } else { :counts }
}

pub fn discard_of(db: State, report: Report) -> Discard? {
  discard = try report.discard
  Discard { by: account.name_of(db, discard.by_id), day: discard.day, reason: discard.reason }
}
