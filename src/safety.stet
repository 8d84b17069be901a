// The harm that must never happen. Nothing here runs, and `stet prove` checks it. Each claim goes
// all the way from the saved rows, through the query that the page calls, to the trip's limit.
import time
import server/backend { Now, User }
import ../share/limits
import ../share/limits { Gaps, Trip }
import ../share/measures { Meters }
import ./state { State }
import ./survey { counts, counts_at }
import ./today

pub proof fn a_barge_at_the_limit_keeps_its_margin(user: User, db: State, now: Now, trip: Trip) {
  claim if today.estimate(user, db, now) returns shown {
    if limits.of_trip(shown.profile, trip) is :up_to(draft, _) {
      keeps_its_margin(db, db.river.day_at(now), trip, draft)
    }
  }
}

// The day has a level, every listed spot on the trip has a report that counts, and a barge with
// that draft has its whole margin of water under it by every one of those reports.
spec fn keeps_its_margin(db: State, day: time.Date, trip: Trip, draft: Meters) -> Bool {
  db.levels.row(day) is some(entry) and every spot_id, spot in db.spots.contents() {
    if spot.is_listed and trip.passes(spot.km) {
      (any _, report in db.reports.contents() { report.spot_id == spot_id and counts(report, day) })
        and every _, report in db.reports.contents() {
          if report.spot_id == spot_id and counts(report, day) {
            draft + trip.margin <= report.depth + entry.level - report.gauge
          }
        }
    }
  }
}

pub proof fn a_withheld_draft_is_explained(user: User, db: State, now: Now, trip: Trip) {
  claim if today.estimate(user, db, now) returns shown {
    if limits.of_trip(shown.profile, trip) is :unknown(gaps) {
      explains(gaps, db, db.river.day_at(now), trip)
    }
  }

  if today.estimate(user, db, now) returns shown {
    prove every spot in shown.profile.spots {
      (spot.report_count == 0) == is_unreported(db, spot.id, shown.day)
    }

    prove every spot in shown.profile.spots {
      (spot.depth is none) == (shown.profile.level is none or spot.report_count == 0)
    }
  }
}

// Each reason is true, none is left out, and a trip that passes any spot is given at least one.
spec fn explains(gaps: Gaps, db: State, day: time.Date, trip: Trip) -> Bool {
  gaps.is_level_missing == (db.levels.row(day) is none)
    and (every named in gaps.unreported {
      db.spots.row(named.id) is some(spot)
        and spot.is_listed
        and trip.passes(spot.km)
        and is_unreported(db, named.id, day)
    })
    and every spot_id, spot in db.spots.contents() {
      if spot.is_listed and trip.passes(spot.km) {
        (gaps.is_level_missing or not gaps.unreported.is_empty())
          and if is_unreported(db, spot_id, day) {
            any named in gaps.unreported { named.id == spot_id }
          }
      }
    }
}

spec fn is_unreported(db: State, spot_id: Str, day: time.Date) -> Bool {
  every _, report in db.reports.contents() { not counts_at(report, spot_id, day) }
}
