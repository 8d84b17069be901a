import ../../share/measures { RiverKilometer }

const today = time.Date { year: 2027, month: 3, day: 1 }

fn spot(id: Str, km: RiverKilometer) -> SpotDepth {
  SpotDepth { id, name: id, km, depth: none, measured_on: none, report_count: 0 }
}

const spots = [spot("bar", 10), spot("ford", 70), spot("reach", 150)]
const whole_river = TypedTrip { from: none, to: none, margin: "0.30" }

test "a voyage is given just the ends and the day that it lacks, even if its pace is invalid" {
  voyage = TypedTrip { ..whole_river, pace: each("60", "fast") }
  expect voyage.pinned(spots, today)
    == TypedTrip { ..voyage, from: "bar", to: "reach", leaving: "2027-03-01" }

  chosen = TypedTrip { ..voyage, from: "unlisted", to: "ford", leaving: "soon" }
  expect chosen.pinned(spots, today) == chosen
}

test "nothing is pinned without a pace or a spot, and no day once the screen's has ended" {
  (trip, voyage) = (TypedTrip { ..whole_river, pace: " " }, TypedTrip { ..whole_river, pace: "60" })
  expect trip.pinned(spots, today) == trip and voyage.pinned([], today) == voyage
  expect voyage.pinned(spots, none) == TypedTrip { ..voyage, from: "bar", to: "reach" }
}
