// The trips that a skipper makes often. Where a barge trades is its skipper's own business.
import calls
import server/backend { Tx, User }
import server/private_rows { Private }
import ../share/measures { Margin }
import ../share/voyages { Timing }
import ./access
import ./state { State }

// `from` and `to` are the ids of its ends.
pub data Route { from: Text, to: Text, margin: Margin, timing: Timing? = none }
pub data SavedTrip { key id: Text, route: Route }

const most_saved = 12

// These come in the order that they were saved.
export query mine(user: User, db: State) -> List<SavedTrip> {
  claim succeeds and every trip in result {
    db.trips.row((user.id, trip.id)) is some(stored)
      and access.own(user, stored) is some(saved)
      and (trip.route.from, trip.route.to, trip.route.margin, trip.route.timing)
        == (saved.from_id, saved.to_id, saved.margin, saved.timing)
  }

  saved_by(db, user)
}

fn saved_by(db: State, user: User) -> List<SavedTrip> {
  db.trips.all().under(user.id).to_list().filter_map((((_, id), stored)) => {
    trip = try access.own(user, stored)
    route = Route { from: trip.from_id, to: trip.to_id, margin: trip.margin, timing: trip.timing }
    some(SavedTrip { id, route })
  })
}

export mutation save(user: User, edit db: State, edit tx: Tx, route: Route) {
  _ = (access.spot(db, route.from), access.spot(db, route.to))
  saved = saved_by(db, user)
  if saved.any(trip => trip.route == route) { return }
  if saved.size >= most_saved {
    fail calls.invalid("You can keep {most_saved} trips. Forget one to make room for this.")
  }

  trip = state.SavedTrip {
    from_id: route.from,
    to_id: route.to,
    margin: route.margin,
    timing: route.timing,
  }

  id = tx.new_id()
  db.trips.insert((tx.user_id, id), Private(tx.user_id, trip))
}

// A saved trip never changes, so its id is all that the person has decided on.
export mutation forget(_: User, edit db: State, edit tx: Tx, id: Text) {
  claim succeeds and db.trips.row((tx.user_id, id)) is none

  db.trips.remove((tx.user_id, id))
}
