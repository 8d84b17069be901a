// Today's estimated depth at each spot, from the reports and the level.
import time
import ../share/measures { least_fall }
import ../share/month
import ../share/profile { Fall, Profile, SpotDepth }
import ./state { Report, Spot, State, is_newest_first }

pub fn of_river(db: State, today: time.Date) -> Profile {
  claim is_surveyed(db, result, today)
  claim every found in result.spots { found.report_count == tally(db, found.id, today) }

  counting = counting_reports(db, today)
  listed = db.spots.all().to_list().filter(((_, spot)) => spot.is_listed)
  spots = listed.map(((id, spot)) => spot_depth(db, today, counting, id, spot))

  // Every listed spot is in `listed`, and so has its place in `spots`.
  prove every id, spot in db.spots.contents() {
    if spot.is_listed { listed.has((id, spot)) }
  }

  prove every (id, _) in listed {
    any found in spots { found.id == id }
  }

  Profile { level: db.level_on(today), spots: spots.sorted_by(spot => spot.km) }
}

// Whether skippers have found the river lower than the officer did. A report has no time of day,
// so the river may as well have risen to the officer's level since.
pub fn fall(db: State, today: time.Date) -> Fall? {
  claim is_fall(db, result, today)

  level = try db.level_on(today)
  witnesses = db.reports_since(today.day_number()).filter(((_, report)) => {
    report.measured_on == today
      and report.stands()
      and db.spots.get(report.spot_id)?.is_listed == true
  })

  lowest = try witnesses.min_by(((_, report)) => report.gauge)?.1.gauge
  if level - lowest >= least_fall {
    Fall { level: lowest, difference: level - lowest }
  } else {
    none
  }
}

// The ids of the reports that govern their spots.
pub fn governing_ids(db: State, today: time.Date) -> Set<Text> {
  claim are_governing(db, result, today)

  counting = counting_reports(db, today)
  spot_ids = db.spots.all().keys()
  var ids = Set<Text>()
  for done, spot_id in spot_ids {
    invariant every id in ids {
      db.reports.row(id) is some(report)
        and governs(db, report, today)
        and governing_id(db, today, counting, report.spot_id) == id
    }

    invariant every earlier in spot_ids[..done] {
      if governing_id(db, today, counting, earlier) is some(id) { ids.has(id) }
    }

    if governing_id(db, today, counting, spot_id) is some(id) { ids.add(id) }
  }

  ids
}

fn governing_id(db: State, today: time.Date, counting: [Row], spot_id: Str) -> Text? {
  proved require are_all_that_count(db, counting, today) and is_newest_first(counting)
  claim match result {
    some(id) => db.reports.row(id) is some(report)
      and report.spot_id == spot_id
      and governs(db, report, today)
    none => every _, report in db.reports.contents() { not counts_at(report, spot_id, today) }
  }

  shallowest(reports_at(counting, spot_id))?.0
}

// A report and its id.
type Row = (Text, Report)

fn counting_reports(db: State, today: time.Date) -> List<Row> {
  claim are_all_that_count(db, result, today) and is_newest_first(result)
  claim every id: Text {
    result.count(((_, report)) => report.spot_id == id) == tally(db, id, today)
  }

  recent = db.reports_since(today.day_number() - month.month_days)
  recent.filter(((_, report)) => report.stands())
}

fn reports_at(rows: [Row], spot_id: Str) -> List<Row> {
  rows.filter(((_, report)) => report.spot_id == spot_id)
}

// The level moves every report alike, so the same one is the shallowest at any level. Of two that
// tie, this gives the first.
fn shallowest(rows: [Row]) -> Row? { rows.min_by(((_, report)) => report.depth_at(0)) }

fn spot_depth(db: State, today: time.Date, counting: [Row], id: Str, spot: Spot) -> SpotDepth {
  proved require are_all_that_count(db, counting, today) and is_newest_first(counting)
  claim (result.id, result.name, result.km, result.note) == (id, spot.name, spot.km, spot.note)
  claim is_estimated(db, result, today) and is_dated(db, result, today)
  claim result.report_count == counting.count(((_, report)) => report.spot_id == id)

  here = reports_at(counting, id)
  governing = shallowest(here)?.1
  prove if shallowest(here) is some((report_id, report)) {
    db.reports.row(report_id) == report and report.spot_id == id and governs(db, report, today)
  }

  SpotDepth {
    id,
    name: spot.name,
    km: spot.km,
    note: spot.note,
    depth: match (governing, db.level_on(today)) {
      (some(report), some(level)) => report.depth_at(level)
      else => none
    },
    measured_on: governing?.measured_on,
    report_count: here.size,
  }
}

// ## The brief's rule, in terms of the saved rows
// These are only for claims. They share no arithmetic with the code that they judge.

pub spec fn counts(report: Report, today: time.Date) -> Bool {
  report.withdrawal is none
    and report.discard is none
    and report.replaced_by is none
    and today.day_number() - report.measured_on.day_number() <= 30
}

pub spec fn counts_at(report: Report, spot_id: Str, today: time.Date) -> Bool {
  report.spot_id == spot_id and counts(report, today)
}

// The prover doesn't know that an index lists no report twice, so this counts what it lists.
spec fn tally(db: State, spot_id: Str, today: time.Date) -> Int {
  db.reports_since(today.day_number() - 30)
    .count(((_, report)) => counts_at(report, spot_id, today))
}

// No report that counts at its spot is shallower, and none that's as shallow is newer.
pub spec fn governs(db: State, report: Report, today: time.Date) -> Bool {
  counts(report, today) and every _, other in db.reports.contents() {
    if counts_at(other, report.spot_id, today) {
      (bed, others_bed) = (report.gauge - report.depth, other.gauge - other.depth)
      bed > others_bed
        or (bed == others_bed and report.measured_on.day_number() >= other.measured_on.day_number())
    }
  }
}

// These reports all govern, and there's just one for each spot at which any counts.
pub spec fn are_governing(db: State, ids: Set<Text>, today: time.Date) -> Bool {
  (every id in ids {
    db.reports.row(id) is some(report) and governs(db, report, today)
  })
    and (every id in ids {
      every other in ids {
        id == other or db.reports.row(id)?.spot_id != db.reports.row(other)?.spot_id
      }
    })
    and every _, report in db.reports.contents() {
      if counts(report, today) and db.spots.row(report.spot_id) is not none {
        any id in ids { db.reports.row(id)?.spot_id == report.spot_id }
      }
    }
}

// The profile has the day's level and just the listed spots, in order, each with its own figures.
pub spec fn is_surveyed(db: State, river: Profile, today: time.Date) -> Bool {
  river.level == db.levels.row(today)?.level
    and (every found in river.spots {
      db.spots.row(found.id) is some(spot)
        and spot.is_listed
        and (spot.name, spot.km, spot.note) == (found.name, found.km, found.note)
        and is_estimated(db, found, today)
        and is_dated(db, found, today)
    })
    and (every id, spot in db.spots.contents() {
      if spot.is_listed {
        any found in river.spots { found.id == id }
      }
    })
    and every i in 1..river.spots.size { river.spots[i - 1].km <= river.spots[i].km }
}

// A spot has the day of the report that governs it. It has no day, and a count of 0, if and only if
// no report counts there.
pub spec fn is_dated(db: State, spot: SpotDepth, today: time.Date) -> Bool {
  reports = db.reports.contents()
  day = spot.measured_on
    else return spot.report_count == 0
      and every _, report in reports { not counts_at(report, spot.id, today) }

  spot.report_count > 0 and any _, report in reports {
    report.spot_id == spot.id and report.measured_on == day and governs(db, report, today)
  }
}

spec fn are_all_that_count(db: State, rows: [Row], today: time.Date) -> Bool {
  (every (id, report) in rows { db.reports.row(id) == report and counts(report, today) })
    and every id, report in db.reports.contents() {
      if counts(report, today) { rows.has((id, report)) }
    }
}

// A spot's depth is the least of its adjusted reports. It has none if, and only if, there's no
// level or no report that counts.
pub spec fn is_estimated(db: State, spot: SpotDepth, today: time.Date) -> Bool {
  reports = db.reports.contents()
  entry = db.levels.row(today) else return spot.depth is none
  depth = spot.depth else return every _, report in reports {
    report.spot_id != spot.id or not counts(report, today)
  }

  (every _, report in reports {
    if report.spot_id == spot.id and counts(report, today) {
      depth <= report.depth + entry.level - report.gauge
    }
  })
    and any _, report in reports {
      report.spot_id == spot.id
        and counts(report, today)
        and depth == report.depth + entry.level - report.gauge
    }
}

// The report counts, is from a listed spot, and gives a level for today.
pub spec fn reads_gauge(db: State, report: Report, today: time.Date) -> Bool {
  counts(report, today)
    and report.measured_on == today
    and db.spots.row(report.spot_id)?.is_listed == true
}

// A fall has the lowest of today's readings. There's none if, and only if, today has no level, or
// no reading is 0.10 m or more below it.
pub spec fn is_fall(db: State, found: Fall?, today: time.Date) -> Bool {
  reports = db.reports.contents()
  entry = db.levels.row(today) else return found is none
  lowest = found else return every _, report in reports {
    if reads_gauge(db, report, today) { entry.level - report.gauge < 0.10 }
  }

  lowest.difference == entry.level - lowest.level
    and lowest.difference >= 0.10
    and (any _, report in reports {
      reads_gauge(db, report, today) and report.gauge == lowest.level
    })
    and every _, report in reports {
      if reads_gauge(db, report, today) { lowest.level <= report.gauge }
    }
}
