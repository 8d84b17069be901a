// The harm that must never happen. Nothing here runs, and `stet prove` checks it.
import time
import ../share/limits
import ../share/limits { Trip }
import ./state { State }
import ./survey
import ./survey { counts }

// This goes all the way from the saved rows to the limit. If a limit is given, then today has a
// level, every listed spot on the trip has a report that counts, and a barge that's loaded to the
// limit has its whole margin of water under it by every one of those reports.
pub proof fn a_barge_at_the_limit_keeps_its_margin(db: State, today: time.Date, trip: Trip) {
  claim if limits.of_trip(survey.of_river(db, today), trip) is :up_to(draft, _) {
    db.levels.row(today) is some(entry) and every spot_id, spot in db.spots.contents() {
      if spot.is_listed and trip.passes(spot.km) {
        (any _, report in db.reports.contents() {
          report.spot_id == spot_id and counts(report, today)
        })
          and every _, report in db.reports.contents() {
            if report.spot_id == spot_id and counts(report, today) {
              draft + trip.margin <= report.depth + entry.level - report.gauge
            }
          }
      }
    }
  }
}
