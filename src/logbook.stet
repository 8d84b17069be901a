// Reading the reports.
import fields
import time
import server/backend { Now, User }
import ../share/measures { Depth, Level, Meters }
import ../share/month { month_days }
import ../share/standing { Standing, take_out_offer }
import ./access
import ./access { Caller }
import ./account
import ./spots
import ./state { Report, State }
import ./survey { are_governing, counts, counts_at, governs }

// A withdrawal or a discard, with the name of whoever made it.
pub data ShownTakeOut { by: Text, day: time.Date, reason: Text }

// `discard` and `may_discard` are about withdrawing too. Open pages read the reply by those names.
pub data Entry {
  key id: Text,
  spot_id: Text,
  spot: Text,
  measured_on: time.Date,
  depth: Depth,
  gauge: Level,
  officers_level: Level?,  // on the day that it was measured
  depth_today: Meters?,    // none if the report doesn't count, or today's level is missing
  author: Text,
  author_id: Text?,  // for an officer to look up in `account.addresses`
  note: Text,
  standing: Standing,
  is_recent: Bool,  // young enough to count, whether or not it does
  discard: ShownTakeOut?,
  corrected_on: time.Date?,  // when it replaced another, or if it's been replaced, when that was
  is_own: Bool,
  may_correct: Bool,
  may_discard: Bool,
  may_restore: Bool,
}

pub ShownTakeOut is fields.Fields
pub Entry is fields.Fields

// `ends_at` is the end of the day that the entries were worked out for.
pub data RiverLog { entries: List<Entry>, ends_at: Moment }

// `level` is today's, and `days` is how far back the entries go.
pub data SpotLog {
  spot: spots.Spot,
  level: Level?,
  days: Int,
  entries: List<Entry>,
  ends_at: Moment,
}

// Reports that no longer count still show how a spot has been silting up.
const spot_log_days = 90

// The whole river's reports, newest first.
export query last_month(user: User, db: State, now: Now) -> RiverLog {
  spec today = db.river.day_at(now)
  claim succeeds and result.ends_at == db.river.end_of(today)
  claim succeeds and are_logged(db, result.entries, today)
  claim succeeds
    and every spot_id, _ in db.spots.contents() { covers(db, result.entries, spot_id, today) }

  reading = Reading(db, user, db.river.day_at(now))
  recent = db.reports_since(reading.today.day_number() - month_days)
  RiverLog { entries: reading.entries(db, recent), ends_at: db.river.end_of(reading.today) }
}

export query at_spot(user: User, db: State, now: Now, spot_id: Text) -> SpotLog {
  spec today = db.river.day_at(now)
  claim succeeds == (db.spots.row(spot_id) is not none)
  claim if succeeds {
    result.level == db.levels.row(today)?.level and result.ends_at == db.river.end_of(today)
  }

  claim if succeeds {
    are_logged(db, result.entries, today) and covers(db, result.entries, spot_id, today)
  }

  claim if succeeds {
    every entry in result.entries { entry.spot_id == spot_id }
  }

  spot = spots.shown(spot_id, access.spot(db, spot_id))
  reading = Reading(db, user, db.river.day_at(now))
  recent = db.reports_since(reading.today.day_number() - spot_log_days)
  here = recent.filter(((_, report)) => report.spot_id == spot_id)
  SpotLog {
    spot,
    level: db.level_on(reading.today),
    days: spot_log_days,
    entries: reading.entries(db, here),
    ends_at: db.river.end_of(reading.today),
  }
}

// What all the entries of one reply have in common.
type Reading { caller: Caller, today: time.Date, governing_ids: Set<Text> }

fn Reading.new(db: State, user: User, today: time.Date) -> Reading {
  Reading { caller: access.reader(user), today, governing_ids: survey.governing_ids(db, today) }
}

fn Reading.entries(self, db: State, rows: [(Text, Report)]) -> List<Entry> {
  proved require are_governing(db, @governing_ids, @today)
  proved require every (id, report) in rows { db.reports.row(id) == report }
  claim are_logged(db, result, @today)
  claim every entry in result {
    any (_, report) in rows { report.spot_id == entry.spot_id }
  }

  claim every spot_id, _ in db.spots.contents() {
    if every id, report in db.reports.contents() {
      if counts_at(report, spot_id, @today) { rows.has((id, report)) }
    } {
      covers(db, result, spot_id, @today)
    }
  }

  entries = rows.map(((id, report)) => @entry(db, id, report))
  prove every (id, report) in rows {
    any entry in entries {
      entry.id == id
        and entry.spot_id == report.spot_id
        and (entry.standing is :governs) == @governing_ids.has(id)
    }
  }

  entries
}

fn Reading.entry(self, db: State, id: Str, report: Report) -> Entry {
  proved require db.reports.row(id) == report and are_governing(db, @governing_ids, @today)
  claim result.id == id and is_logged(db, result, @today)
  claim (result.standing is :governs) == @governing_ids.has(id)

  standing = @standing(id, report)
  level = if standing is :governs | :counts { db.level_on(@today) } else { none }
  is_out = standing is :withdrawn | :discarded
  is_own = report.author_id == @caller.id
  is_recent = month.is_recent(report.measured_on, @today)
  may_take_out = access.report_refusal(@caller, report, :take_out) is none
  Entry {
    id,
    spot_id: report.spot_id,
    spot: db.spots.get(report.spot_id)?.name else panic("every report belongs to a spot"),
    measured_on: report.measured_on,
    depth: report.depth,
    gauge: report.gauge,
    officers_level: db.level_on(report.measured_on),
    depth_today: level.map(it => report.depth_at(it)),
    author: account.name_of(db, report.author_id),
    author_id: if access.may_identify_authors(@caller) { report.author_id } else { none },
    note: report.note,
    standing,
    is_recent,
    discard: shown_take_out(db, report),
    corrected_on: corrected_on(db, report),
    is_own,
    may_correct: is_recent and access.report_refusal(@caller, report, :correct) is none,
    may_discard: take_out_offer(may_take_out, standing, is_own, is_recent) is not :closed,
    may_restore: is_out and access.report_refusal(@caller, report, :restore) is none,
  }
}

fn Reading.standing(self, id: Str, report: Report) -> Standing {
  if report.replaced_by is not none { return :replaced }
  if report.discard is not none { return :discarded }
  if report.withdrawal is not none { return :withdrawn }
  if not month.is_recent(report.measured_on, @today) { return :too_old }
  if @governing_ids.has(id) { :governs } else { :counts }
}

fn corrected_on(db: State, report: Report) -> time.Date? {
  new_id = report.replaced_by else return report.correction?.day
  db.reports.get(new_id)?.correction?.day
}

// An officer's discard is shown in place of any withdrawal.
pub fn shown_take_out(db: State, report: Report) -> ShownTakeOut? {
  saved = report.discard else try report.withdrawal
  ShownTakeOut { by: account.name_of(db, saved.by_id), day: saved.day, reason: saved.reason }
}

// ## What a log has to say, in terms of the saved rows
// These are only for claims.

// The entry has its report's figures and its true standing, and a depth today just if it counts.
pub spec fn is_logged(db: State, entry: Entry, today: time.Date) -> Bool {
  report = db.reports.row(entry.id) else return false
  (entry.spot_id, entry.measured_on) == (report.spot_id, report.measured_on)
    and (entry.depth, entry.gauge) == (report.depth, report.gauge)
    and (entry.standing is :replaced) == (report.replaced_by is not none)
    and match entry.standing {
      :governs => governs(db, report, today)
      :counts => counts(report, today)
      :too_old => report.withdrawal is none and report.discard is none and not counts(report, today)
      :withdrawn => report.withdrawal is not none and report.discard is none
      :discarded => report.discard is not none
      :replaced => not counts(report, today)
    }
    and match db.levels.row(today) {
      some(daily) if counts(report, today) =>
        entry.depth_today is some(depth) and depth == report.depth + daily.level - report.gauge
      else => entry.depth_today is none
    }
}

// Each entry is true, and no two reports are said to govern the same spot.
pub spec fn are_logged(db: State, entries: [Entry], today: time.Date) -> Bool {
  (every entry in entries { is_logged(db, entry, today) }) and every one in entries {
    every other in entries {
      if one.standing is :governs and other.standing is :governs and one.spot_id == other.spot_id {
        one.id == other.id
      }
    }
  }
}

// Every report that counts at the spot has an entry, and if there are any, one of them governs.
pub spec fn covers(db: State, entries: [Entry], spot_id: Str, today: time.Date) -> Bool {
  every id, report in db.reports.contents() {
    if counts_at(report, spot_id, today) {
      (any entry in entries { entry.id == id })
        and any entry in entries { entry.spot_id == spot_id and entry.standing is :governs }
    }
  }
}
