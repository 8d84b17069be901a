// The harm that must never happen. Nothing here runs, and `stet prove` checks it. Each claim goes
// all the way from the saved rows, through the query that the page calls, to the trip's limit.
import time
import server/backend { Now, User }
import ../share/limits
import ../share/limits { Gaps, Trip }
import ../share/measures { Meters }
import ../share/profile { SpotDepth }
import ./logbook { Entry }
import ./state { State }
import ./survey { counts, counts_at }
import ./today

pub proof fn a_barge_at_the_limit_keeps_its_margin(user: User, db: State, now: Now, trip: Trip) {
  claim if today.estimate(user, db, now) returns shown {
    if limits.of_trip(shown.profile, trip) is :up_to(draft, _) {
      keeps_its_margin(db, db.river.day_at(now), trip, draft)
    }
  }
}

// The day has a level, every listed spot on the trip has a report that counts, and a barge with
// that draft has its whole margin of water under it by every one of those reports.
spec fn keeps_its_margin(db: State, day: time.Date, trip: Trip, draft: Meters) -> Bool {
  db.levels.row(day) is some(entry) and every spot_id, spot in db.spots.contents() {
    if spot.is_listed and trip.passes(spot.km) {
      (any _, report in db.reports.contents() { report.spot_id == spot_id and counts(report, day) })
        and every _, report in db.reports.contents() {
          if report.spot_id == spot_id and counts(report, day) {
            draft + trip.margin <= report.depth + entry.level - report.gauge
          }
        }
    }
  }
}

// No depth that's shown has 0.10 m more water than a skipper measured there today, unless there's
// a warning. Then the warning's difference covers all that's too much.
pub proof fn extra_water_is_warned_of(user: User, db: State, now: Now, spot: SpotDepth, id: Text) {
  claim if today.estimate(user, db, now) returns shown and shown.profile.spots.has(spot) {
    if spot.depth is some(depth) and db.reports.row(id) is some(report) {
      if counts_at(report, spot.id, shown.day) and report.measured_on == shown.day {
        match shown.fall {
          some(fall) => depth - report.depth <= fall.difference
          none => depth - report.depth < 0.10
        }
      }
    }
  }
}

pub proof fn a_withheld_draft_is_explained(user: User, db: State, now: Now, trip: Trip) {
  claim if today.estimate(user, db, now) returns shown {
    if limits.of_trip(shown.profile, trip) is :unknown(gaps) {
      explains(gaps, db, db.river.day_at(now), trip)
    }
  }

  if today.estimate(user, db, now) returns shown {
    prove every spot in shown.profile.spots {
      (spot.report_count == 0) == is_unreported(db, spot.id, shown.day)
    }

    prove every spot in shown.profile.spots {
      (spot.depth is none) == (shown.profile.level is none or spot.report_count == 0)
    }
  }
}

// Each reason is true, none is left out, and a trip that passes any spot is given at least one.
spec fn explains(gaps: Gaps, db: State, day: time.Date, trip: Trip) -> Bool {
  gaps.is_level_missing == (db.levels.row(day) is none)
    and (every named in gaps.unreported {
      db.spots.row(named.id) is some(spot)
        and spot.is_listed
        and trip.passes(spot.km)
        and is_unreported(db, named.id, day)
    })
    and every spot_id, spot in db.spots.contents() {
      if spot.is_listed and trip.passes(spot.km) {
        (gaps.is_level_missing or not gaps.unreported.is_empty())
          and if is_unreported(db, spot_id, day) {
            any named in gaps.unreported { named.id == spot_id }
          }
      }
    }
}

pub spec fn is_unreported(db: State, spot_id: Str, day: time.Date) -> Bool {
  every _, report in db.reports.contents() { not counts_at(report, spot_id, day) }
}

// A skipper who follows a limit to its spot, or looks in the log, finds the depth that set it.
pub proof fn the_screens_agree(user: User, db: State, now: Now, spot: SpotDepth) {
  claim if today.estimate(user, db, now) returns shown and shown.profile.spots.has(spot) {
    if logbook.at_spot(user, db, now, spot.id) returns log { agree(log.entries, spot) }
  }

  claim if today.estimate(user, db, now) returns shown and shown.profile.spots.has(spot) {
    if logbook.last_month(user, db, now) returns log { agree(log.entries, spot) }
  }

  if today.estimate(user, db, now) returns shown and shown.profile.spots.has(spot) {
    if logbook.at_spot(user, db, now, spot.id) returns log {
      true_figures_agree(db, shown.day, log.entries, spot)
    }

    if logbook.last_month(user, db, now) returns log {
      true_figures_agree(db, shown.day, log.entries, spot)
    }
  }
}

proof fn true_figures_agree(db: State, day: time.Date, entries: [Entry], spot: SpotDepth) {
  require survey.is_estimated(db, spot, day) and survey.is_dated(db, spot, day)
  require logbook.are_logged(db, entries, day) and logbook.covers(db, entries, spot.id, day)
  claim agree(entries, spot)

  prove every entry in entries {
    if entry.spot_id == spot.id and entry.standing is :governs { entry.depth_today == spot.depth }
  }

  prove every entry in entries {
    if entry.spot_id == spot.id and entry.standing is :governs {
      entry.measured_on == spot.measured_on
    }
  }
}

// An entry governs the spot just if the profile counts a report there. It has the profile's depth
// and day, and no other entry there shows less water.
spec fn agree(entries: [Entry], spot: SpotDepth) -> Bool {
  (any entry in entries { entry.spot_id == spot.id and entry.standing is :governs })
      == (spot.report_count > 0)
    and every entry in entries {
      if entry.spot_id == spot.id {
        (if entry.standing is :governs {
          entry.depth_today == spot.depth and entry.measured_on == spot.measured_on
        }) and if entry.depth_today is some(depth) { spot.depth is some(least) and least <= depth }
      }
    }
}
