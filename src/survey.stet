// Today's estimated depth at each spot, from the reports and the level.
import time
import ../share/month
import ../share/profile { Profile, SpotDepth }
import ./state { Report, Spot, State }

pub fn of_river(db: State, today: time.Date) -> Profile {
  claim result.level == db.levels.row(today)?.level
  claim every found in result.spots {
    db.spots.row(found.id) is some(spot)
      and spot.is_listed
      and spot.km == found.km
      and is_estimated(db, found, today)
  }

  claim every id, spot in db.spots.contents() {
    if spot.is_listed {
      any found in result.spots { found.id == id }
    }
  }

  claim every i in 1..result.spots.size { result.spots[i - 1].km <= result.spots[i].km }

  counting = counting_reports(db, today)
  listed = db.spots.all().to_list().filter(((_, spot)) => spot.is_listed)
  spots = listed.map(((id, spot)) => spot_depth(db, today, counting, id, spot))

  // Every listed spot is in `listed`, and so has its place in `spots`.
  prove every id, spot in db.spots.contents() {
    if spot.is_listed { listed.has((id, spot)) }
  }

  prove every (id, _) in listed {
    any found in spots { found.id == id }
  }

  Profile { level: db.level_on(today), spots: spots.sorted_by(spot => spot.km) }
}

// The ids of the reports that govern their spots.
pub fn governing_ids(db: State, today: time.Date) -> Set<Text> {
  counting = counting_reports(db, today)
  Set.of(db.spots.all().keys().filter_map(id => shallowest(reports_at(counting, id))?.0))
}

// A report and its id.
type Row = (Text, Report)

// These come newest first.
fn counting_reports(db: State, today: time.Date) -> List<Row> {
  claim are_all_that_count(db, result, today)

  recent = db.reports_since(today.day_number() - month.month_days)
  recent.filter(((_, report)) => report.discard is none)
}

fn reports_at(rows: [Row], spot_id: Str) -> List<Row> {
  rows.filter(((_, report)) => report.spot_id == spot_id)
}

// The level moves every report alike, so the same one is the shallowest at any level. Of two that
// tie, this gives the first.
fn shallowest(rows: [Row]) -> Row? { rows.min_by(((_, report)) => report.depth_at(0)) }

fn spot_depth(db: State, today: time.Date, counting: [Row], id: Str, spot: Spot) -> SpotDepth {
  proved require are_all_that_count(db, counting, today)
  claim result.id == id and result.km == spot.km
  claim is_estimated(db, result, today)

  here = reports_at(counting, id)
  governing = shallowest(here)?.1
  SpotDepth {
    id,
    name: spot.name,
    km: spot.km,
    note: spot.note,
    depth: match (governing, db.level_on(today)) {
      (some(report), some(level)) => report.depth_at(level)
      else => none
    },
    measured_on: governing?.measured_on,
    report_count: here.size,
  }
}

// ## The brief's rule, in terms of the saved rows
// These are only for claims. They share no arithmetic with the code that they judge.

pub spec fn counts(report: Report, today: time.Date) -> Bool {
  report.discard is none and today.day_number() - report.measured_on.day_number() <= 30
}

spec fn are_all_that_count(db: State, rows: [Row], today: time.Date) -> Bool {
  (every (id, report) in rows { db.reports.row(id) == report and counts(report, today) })
    and every id, report in db.reports.contents() {
      if counts(report, today) { rows.has((id, report)) }
    }
}

// A spot's depth is the least of its adjusted reports. It has none if, and only if, there's no
// level or no report that counts.
pub spec fn is_estimated(db: State, spot: SpotDepth, today: time.Date) -> Bool {
  reports = db.reports.contents()
  entry = db.levels.row(today) else return spot.depth is none
  depth = spot.depth else return every _, report in reports {
    report.spot_id != spot.id or not counts(report, today)
  }

  (every _, report in reports {
    if report.spot_id == spot.id and counts(report, today) {
      depth <= report.depth + entry.level - report.gauge
    }
  })
    and any _, report in reports {
      report.spot_id == spot.id
        and counts(report, today)
        and depth == report.depth + entry.level - report.gauge
    }
}
