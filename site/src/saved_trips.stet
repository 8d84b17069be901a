// A skipper's usual trips, each with its limit for leaving today.
import icons { Icon }
import ../../share/limits { Trip }
import ../../share/measures { meters }
import ../../share/profile { SpotDepth }
import ../../share/voyages { Outlook }
import ../../src/trips { Route, SavedTrip }
import ./answers
import ./trip_choice { Choice }
import ./verdict { figure }

pub view SavedTrips(saved: List<SavedTrip>, outlook: Outlook, choice: Choice, on.choose: Route) {
  // A card answers for leaving today, so on any other day it isn't the trip that's being planned.
  live current = if choice.leaves_today() { choice.route() } else { none }

  if saved.is_empty() { return }

  <ul class="saved-trips" aria-label="Your saved trips" tabindex="-1">
    for trip in saved {
      <SavedTripCard
        trip={trip}
        outlook={outlook}
        is_current={@current == trip.route}
        on.choose={on.choose(trip.route)}
      />
    }
  </ul>
}

pub view SaveButton(saved: List<SavedTrip>, choice: Choice) {
  route = choice.route() else return
  is_saved = saved.any(trip => trip.route == route)

  <button class="ghost" disabled={is_saved} on.click={await Server.trips.save(route)}>
    <Icon name={if is_saved { icons.bookmark_check } else { icons.bookmark_plus }}/>
    if is_saved { "Saved" } else { "Save this trip" }
  </button>
}

view SavedTripCard(trip: SavedTrip, outlook: Outlook, is_current: Bool, on.choose) {
  live start = outlook.today.spots.first_where(spot => spot.id == trip.route.from)
  live end = outlook.today.spots.first_where(spot => spot.id == trip.route.to)
  live title = "{name_of(@start)} to {name_of(@end)}"
  live terms = terms_of(trip.route)
  live answer = Trip.between(@start, @end, trip.route.margin).map(listed => {
    answers.of_trip(outlook, listed, trip.route.timing, leaving: 0)
  })

  <li>
    <button class="plain" aria-pressed={is_current} on.click={on.choose()}>
      <span>{@title} <small class="aside">{@terms}</small></span>
      <span class="outcome">
        <strong>{@answer.map(it => figure(it.limit())) else "Not known"}</strong>
        if trip.route.timing is not none { <small class="aside">"Leaving today"</small> }
        if @answer?.relies_on_rise() == true {
          <small class="aside warning">"Relies on a rise"</small>
        }
      </span>
    </button>
    <button
      class="ghost icon small"
      aria-label="Forget {@title}, {@terms}"
      on.click={await Server.trips.forget(trip.id)}
    >
      <Icon name={icons.x}/>
    </button>
  </li>
}

fn name_of(spot: SpotDepth?) -> Text { spot?.name else "(not listed)" }

fn terms_of(route: Route) -> Text {
  margin = "{meters(route.margin)} margin"
  timing = route.timing else return margin
  "{margin}, {timing.pace} km a day, {timing.spare_days.with_noun("spare day", "spare days")}"
}
