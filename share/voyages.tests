import ./measures { Margin }

fn spot_at(name: Str, km: RiverKilometer, depth: Meters?) -> SpotDepth {
  report_count = if depth is none { 0 } else { 1 }
  SpotDepth { id: name, name, km, depth, measured_on: none, report_count }
}

const spots: List<SpotDepth> = [
  spot_at("Alder", 10, 2.00), spot_at("Birch", 70, 2.10), spot_at("Cedar", 150, 2.20),
]

const usual = Outlook {
  today: Profile { level: 1.20, spots },
  forecasts: [1.10, 0.90, 0.80, 1.30, 1.50, 1.60, none, none, none, none],
}

fn planned(
  outlook: Outlook = usual,
  from: RiverKilometer = 10,
  to: RiverKilometer = 150,
  margin: Margin = 0.30,
  pace: Pace = 60,
  spare_days: SpareDays = 0,
  leaving: LeavingDay = 0,
) -> Plan {
  trip = Trip { from, to, margin }
  plan(outlook, Voyage { trip, timing: Timing { pace, spare_days }, leaving })
}

fn answer(found: Plan) -> Text {
  set_by = found.limiting().map(it => "{it.spot.name} {it.low?.day else -1}").join(", ")
  match found.limit {
    :up_to(draft, _) => "{draft} at {set_by}"
    :impassable(_) => "impassable at {set_by}"
    :unknown(gaps) => {
      level: List<Text> = if gaps.is_level_missing { ["level"] } else { [] }
      reasons = level + gaps.unreported.map(it => copy it.name) + found.unforecast.map(it => "{it}")
      "unknown: {reasons.join(", ")}"
    }
  }
}

expect answer(planned()) == "1.60 at Cedar 2"
expect answer(planned(from: 150, to: 10)) == "1.40 at Alder 2"

expect planned(from: 150, to: 10).passages.map(it => (it.spot.km, it.due))
  == [(150, 0), (70, 1), (10, 2)]

// A spot that's exactly a day away is due on the next day, and one that's 100 m nearer isn't.
expect answer(planned(to: 70)) == "1.70 at Alder 0, Birch 1"
expect answer(planned(to: 70, pace: 61)) == "1.70 at Alder 0"
expect planned(from: 129.9, to: 70).passages.map(it => it.due) == [0]
expect planned(to: 70).uses_forecast() and not planned(to: 70, pace: 61).uses_forecast()

// The lowest day may be the first, the last or one between, and of two that tie it's the earlier.
expect answer(planned(spare_days: 1)) == "1.50 at Birch 2, Cedar 3"
expect answer(planned(to: 10, spare_days: 3, leaving: 2)) == "1.30 at Alder 3"
expect answer(planned(to: 10, spare_days: 2, leaving: 4)) == "1.80 at Alder 4"

expect answer(planned(outlook: Outlook { ..usual, forecasts: [1.30, 1.20] }, to: 10, spare_days: 2))
  == "1.70 at Alder 0"

expect answer(planned(margin: 1.60, leaving: 3)) == "impassable at Alder 3"

// Each day without a forecast is named once, and a day on which no spot is passed needs none.
expect answer(planned(leaving: 5)) == "unknown: 7"
expect answer(planned(spare_days: 3, leaving: 6)) == "unknown: 7, 8, 9, 10, 11"
expect answer(planned(pace: 1)) == "unknown: 60, 140"

expect answer(planned(outlook: Outlook { ..usual, forecasts: [none, 1.10] }, to: 70, pace: 30))
  == "1.70 at Alder 0, Birch 2"

test "every reason for withholding a draft is given, even for leaving on a later day" {
  unmeasured = spots.map(it => SpotDepth { ..it, depth: none }) + [spot_at("Dogwood", 190, none)]
  outlook = Outlook { ..usual, today: Profile { level: none, spots: unmeasured } }
  expect answer(planned(outlook: outlook, leaving: each(0, 1))) == "unknown: level"
  expect answer(planned(outlook: outlook, to: 190, leaving: 4)) == "unknown: level, Dogwood, 7"
}

test "only a draft that's deeper than today's relies on a rise" {
  (to, leaving, margin, relies) = each<(RiverKilometer, LeavingDay, Margin, Bool)>(
    (150, 4, 0.30, true),
    (150, 4, 2.00, true),   // Today is impassable.
    (150, 4, 2.10, false),  // So is the voyage.
    (70, 0, 0.30, false),   // The drafts are the same.
    (150, 5, 0.30, false),
  )
  todays = limits.of_trip(usual.today, Trip { from: 10, to, margin })
  expect planned(to: to, margin: margin, leaving: leaving).relies_on_rise(todays) == relies
}
