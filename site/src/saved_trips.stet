// A skipper's usual trips, each with its limit today.
import icons { Icon }
import ../../share/limits
import ../../share/limits { Trip }
import ../../share/measures { meters }
import ../../share/profile { Profile, SpotDepth }
import ../../src/trips { Route, SavedTrip }

// `current` is the trip that's being planned.
pub view SavedTrips(saved: List<SavedTrip>, profile: Profile, current: Route?, on.choose: Route) {
  <ul class="saved-trips" aria-label="Your saved trips" tabindex="-1">
    for trip in saved {
      <SavedTripCard
        trip={trip}
        profile={profile}
        is_current={current == trip.route}
        on.choose={on.choose(trip.route)}
      />
    }
  </ul>
}

pub view SaveButton(saved: List<SavedTrip>, current: Route?) {
  route = current else return
  is_saved = saved.any(trip => trip.route == route)

  <button class="ghost" disabled={is_saved} on.click={await Server.trips.save(route)}>
    <Icon name={if is_saved { icons.bookmark_check } else { icons.bookmark_plus }}/>
    if is_saved { "Saved" } else { "Save this trip" }
  </button>
}

view SavedTripCard(trip: SavedTrip, profile: Profile, is_current: Bool, on.choose) {
  live start = profile.spots.first_where(spot => spot.id == trip.route.from)
  live end = profile.spots.first_where(spot => spot.id == trip.route.to)
  live title = "{name_of(@start)} to {name_of(@end)}"
  live margin = "{meters(trip.route.margin)} margin"

  <li>
    <button class="plain" aria-pressed={is_current} on.click={on.choose()}>
      <span>{@title} <small class="aside">{@margin}</small></span>
      <strong>{answer(profile, Trip.between(@start, @end, trip.route.margin))}</strong>
    </button>
    <button
      class="ghost icon small"
      aria-label="Forget {@title}, {@margin}"
      on.click={await Server.trips.forget(trip.id)}
    >
      <Icon name={icons.x}/>
    </button>
  </li>
}

fn name_of(spot: SpotDepth?) -> Text { spot?.name else "(not listed)" }

fn answer(profile: Profile, trip: Trip?) -> Text {
  match trip.map(it => limits.of_trip(profile, it)) {
    some(:up_to(draft, _)) => meters(draft)
    some(:impassable(_)) => "Impassable"
    some(:unknown(_)) | none => "Not known"
  }
}
