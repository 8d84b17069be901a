// Proves that a saved trip makes no difference to what anyone reads of the river. Nothing calls
// this code. `trips.mine` has its own claim, that it lists only the caller's.
import calls { CallError }
import error
import time
import server/backend { Now, Staff, User }
import server/private_rows { Private }
import ../share/measures { Level }
import ./levels
import ./logbook
import ./river
import ./spots
import ./state { SavedTrip, State }
import ./today

// The queries about the river. Add a case for each new one.
pub type Query =
  | estimate
  | levels
  | latest_level(staff: Staff, day: time.Date)
  | low_reports(staff: Staff, day: time.Date, level: Level)
  | log
  | spot_log(spot_id: Text)
  | spots
  | river

type Reply =
  | estimate(today.Today)
  | levels(levels.Gauge)
  | latest_level(Level?)
  | low_reports(levels.LowReports)
  | log(logbook.RiverLog)
  | spot_log(logbook.SpotLog)
  | spots(List<spots.Spot>)
  | river(river.River)
  | refused(CallError)
  | failed(error.Error)

fn reply_to(query: Query, user: User, db: State, now: Now) -> Reply {
  match query {
    :estimate => Reply.estimate(today.estimate(user, db, now))
    :levels => Reply.levels(levels.last_month(user, db, now))
    :latest_level(staff, day) => Reply.latest_level(levels.latest(staff, db, day))
    :low_reports(staff, day, level) =>
      Reply.low_reports(levels.reports_below(staff, db, now, day, level))
    :log => Reply.log(logbook.last_month(user, db, now))
    :spot_log(spot_id) => Reply.spot_log(logbook.at_spot(user, db, now, spot_id))
    :spots => Reply.spots(spots.listed(user, db))
    :river => Reply.river(river.details(user, db))
  } catch failure {
    match failure {
      CallError(refusal) => :refused(refusal)
      error.Error(fault) => :failed(fault)
    }
  }
}

// Saving a trip, or forgetting one if `trip` is none, changes no reply and no refusal.
pub fn keeps_trips_secret(
  edit db: State,
  query: Query,
  user: User,
  now: Now,
  key: (Text, Text),
  trip: SavedTrip?,
) -> ProofOnly<Bool> fails nothing {
  claim result

  before = reply_to(query, user, db, now)
  match trip {
    some(saved) => db.trips.put(key, Private(key.0, saved))
    none => db.trips.remove(key)
  }

  proof_only(identical(before, reply_to(query, user, db, now)))
}
