// The spots are at km 10, 20, 30 and so on, and are named by those numbers.
fn river_of(depths: [Meters?]) -> Profile {
  var spots = List<SpotDepth>()
  for i, depth in depths {
    km = RiverKilometer.of(measures.Kilometer(10 * (i + 1))) else panic("that's on the river")
    report_count = if depth is none { 0 } else { 1 }
    spots.push(SpotDepth { id: "{km}", name: "{km}", km, depth, measured_on: none, report_count })
  }

  Profile { level: 1.20, spots }
}

fn answer(depths: [Meters?], from: RiverKilometer, to: RiverKilometer, margin: Margin) -> Text {
  match of_trip(river_of(depths), Trip { from, to, margin }) {
    :up_to(draft, at) => "{draft} at {names(at.spots)}"
    :impassable(at) => "impassable at {names(at.spots)}"
    :unknown(gaps) => "unknown at {names(gaps.unreported)}"
  }
}

fn names(spots: [SpotDepth]) -> Text { spots.map(spot => spot.name).join(" and ") }

// Only the spots on the trip matter, whichever way it goes, and its ends are among them.
expect answer([1.00, 2.50, 2.20, 2.40, 0.90], from: 20, to: 40, margin: 0.30) == "1.90 at 30.0"
expect answer([1.00, 2.50, 2.20, 2.40, 0.90], from: 40, to: 20, margin: 0.30) == "1.90 at 30.0"
expect answer([1.00, 2.50, 2.20], from: 10, to: 30, margin: 0) == "1.00 at 10.0"
expect answer([2.50, 2.20, 1.00], from: 10, to: 30, margin: 0) == "1.00 at 30.0"
expect answer([1.00, 2.50, 2.20], from: 20, to: 20, margin: 0.50) == "2.00 at 20.0"

// Spots that tie are all named.
expect answer([2.00, 2.50, 2.00], from: 10, to: 30, margin: 0.30) == "1.70 at 10.0 and 30.0"

// A draft is never zero or less.
expect answer([0.31, 2.00], from: 10, to: 20, margin: 0.30) == "0.01 at 10.0"
expect answer([0.30, 2.00], from: 10, to: 20, margin: 0.30) == "impassable at 10.0"
expect answer([2.00, -0.40], from: 10, to: 20, margin: 0) == "impassable at 20.0"

// A spot with no report withholds the limit of just the trips that pass it.
expect answer([2.00, none, 2.20, none], from: 10, to: 40, margin: 0) == "unknown at 20.0 and 40.0"
expect answer([2.00, none, 2.20, 2.40], from: 30, to: 40, margin: 0) == "2.20 at 30.0"
expect answer([none, 2.20, none], from: 20, to: 30, margin: 0) == "unknown at 30.0"
expect answer([], from: 10, to: 20, margin: 0) == "unknown at "
