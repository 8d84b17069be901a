// Reading the reports.
import fields
import time
import server/backend { Now, User }
import ../share/measures { Depth, Level, Meters }
import ../share/month { month_days }
import ./access
import ./access { Caller }
import ./account
import ./spots
import ./state { Report, State }
import ./survey

pub type Standing = governs | counts | too_old | withdrawn | discarded

pub data Discard { by: Text, day: time.Date, reason: Text }

pub data Entry {
  key id: Text,
  spot_id: Text,
  spot: Text,
  measured_on: time.Date,
  depth: Depth,
  gauge: Level,
  officers_level: Level?,  // on the day that it was measured
  depth_today: Meters?,    // none if the report doesn't count, or today's level is missing
  author: Text,
  note: Text,
  standing: Standing,
  discard: Discard?,
  is_own: Bool,
  may_discard: Bool,
  may_restore: Bool,
}

pub Discard is fields.Fields
pub Entry is fields.Fields

// `ends_at` is the end of the day that the entries were worked out for.
pub data RiverLog { entries: List<Entry>, ends_at: Moment }

// `level` is today's, and `days` is how far back the entries go.
pub data SpotLog {
  spot: spots.Spot,
  level: Level?,
  days: Int,
  entries: List<Entry>,
  ends_at: Moment,
}

// Reports that no longer count still show how a spot has been silting up.
const spot_log_days = 90

// The whole river's reports, newest first.
export query last_month(user: User, db: State, now: Now) -> RiverLog {
  reading = Reading(db, user, db.river.day_at(now))
  recent = db.reports_since(reading.today.day_number() - month_days)
  RiverLog {
    entries: recent.map(((id, report)) => reading.entry(db, id, report)),
    ends_at: db.river.end_of(reading.today),
  }
}

export query at_spot(user: User, db: State, now: Now, spot_id: Text) -> SpotLog {
  spot = spots.shown(spot_id, access.spot(db, spot_id))
  reading = Reading(db, user, db.river.day_at(now))
  recent = db.reports_since(reading.today.day_number() - spot_log_days)
  here = recent.filter(((_, report)) => report.spot_id == spot_id)
  SpotLog {
    spot,
    level: db.level_on(reading.today),
    days: spot_log_days,
    entries: here.map(((id, report)) => reading.entry(db, id, report)),
    ends_at: db.river.end_of(reading.today),
  }
}

// What all the entries of one reply have in common.
type Reading { caller: Caller, today: time.Date, governing_ids: Set<Text> }

fn Reading.new(db: State, user: User, today: time.Date) -> Reading {
  Reading { caller: access.reader(user), today, governing_ids: survey.governing_ids(db, today) }
}

fn Reading.entry(self, db: State, id: Str, report: Report) -> Entry {
  standing = @standing(id, report)
  level = if standing is :governs | :counts { db.level_on(@today) } else { none }
  is_discarded = report.discard is not none
  Entry {
    id,
    spot_id: report.spot_id,
    spot: db.spots.get(report.spot_id)?.name else panic("every report belongs to a spot"),
    measured_on: report.measured_on,
    depth: report.depth,
    gauge: report.gauge,
    officers_level: db.level_on(report.measured_on),
    depth_today: level.map(it => report.depth_at(it)),
    author: account.name_of(db, report.author_id),
    note: report.note,
    standing,
    discard: discard_of(db, report),
    is_own: report.author_id == @caller.id,
    may_discard: not is_discarded and access.report_refusal(@caller, report, :discard) is none,
    may_restore: is_discarded and access.report_refusal(@caller, report, :restore) is none,
  }
}

fn Reading.standing(self, id: Str, report: Report) -> Standing {
  if report.is_withdrawn() { return :withdrawn }
  if report.discard is not none { return :discarded }
  if not month.is_recent(report.measured_on, @today) { return :too_old }
  if @governing_ids.has(id) { :governs } else { :counts }
}

pub fn discard_of(db: State, report: Report) -> Discard? {
  discard = try report.discard
  Discard { by: account.name_of(db, discard.by_id), day: discard.day, reason: discard.reason }
}
