import ../share/measures { Depth, Level, Meters }
import ./state { DailyLevel, TakeOut }
import ./helpers/days { march }

const today = march(1)

// Heron Bar is at km 20 and Mill Ford at km 10, and today's level is 1.20 m.
fn river_with(reports: [Report]) -> State {
  var db = State {}
  db.spots.insert("bar", Spot { name: "Heron Bar", km: 20 })
  db.spots.insert("ford", Spot { name: "Mill Ford", km: 10 })
  db.spots.insert("gone", Spot { name: "Old Weir", km: 15, is_listed: false })
  db.levels.insert(today, DailyLevel { level: 1.20, officer_id: "olga" })
  for i, report in reports { db.reports.insert("{i}", report) }
  db
}

fn at_bar(depth: Depth, gauge: Level, age: Int = 0) -> Report {
  Report { spot_id: "bar", measured_on: march(1 - age), depth, gauge, author_id: "ann" }
}

fn bar_depth(db: State) -> Meters? { of_river(db, today).spots[1].depth }

test "the listed spots come in order, and one with no report has no depth" {
  spots = of_river(river_with([at_bar(2, gauge: 1)]), today).spots
  expect spots.map(spot => spot.id) == ["ford", "bar"]
  expect spots[0].depth is none and spots[0].report_count == 0
}

test "the report that governs is the shallowest once adjusted, and not as measured, or the newest" {
  db = river_with([
    at_bar(1.70, gauge: 0.60, age: 20),
    at_bar(2.60, gauge: 1.90, age: 9),
    at_bar(2.10, gauge: 1.20),
  ])
  bar = copy of_river(db, today).spots[1]
  expect bar.depth == some(1.90) and bar.report_count == 3
  expect bar.measured_on == today.plus_days(-9)
  expect governing_ids(db, today) == Set.of<Text>(["1"])
}

test "of two reports that tie, the newer governs" {
  db = river_with([at_bar(2.00, gauge: 1.00, age: 1), at_bar(2.50, gauge: 1.50, age: 5)])
  expect of_river(db, today).spots[1].measured_on == today.plus_days(-1)
}

test "a report counts for 30 days after it was measured, and no longer" {
  expect bar_depth(river_with([at_bar(1, gauge: 1.20, age: 30), at_bar(2, gauge: 1.20)])) == some(1)
  expect bar_depth(river_with([at_bar(1, gauge: 1.20, age: 31), at_bar(2, gauge: 1.20)])) == some(2)
  expect bar_depth(river_with([at_bar(1, gauge: 1.20, age: 31)])) is none
}

test "a discarded report never governs" {
  discard = TakeOut { by_id: "olga", day: today, reason: "Dredged" }
  dredged = Report { ..at_bar(1, gauge: 1.20), discard }
  expect bar_depth(river_with([dredged, at_bar(2, gauge: 1.20)])) == some(2)
  expect bar_depth(river_with([dredged])) is none
}

test "a report still counts if a new time zone has put its day in the future" {
  expect bar_depth(river_with([at_bar(1, gauge: 1.20, age: -1)])) == some(1)
}

test "a spot that has dried out is below zero, and not at it" {
  expect bar_depth(river_with([at_bar(0.50, gauge: 2.00)])) == some(-0.30)
}

test "yesterday's level gives no depth today" {
  tomorrow = of_river(river_with([at_bar(2, gauge: 1)]), march(2))
  expect tomorrow.level is none and tomorrow.spots[1].depth is none
}

fn fall_with(reports: [Report]) -> Fall? { fall(river_with(reports), today) }

test "a fall is to today's lowest reading, even from a report that doesn't govern" {
  reports = [at_bar(1, gauge: 1.05), at_bar(3, gauge: 0.95), at_bar(2, gauge: 1.60)]
  expect fall_with(reports) == Fall { level: 0.95, difference: 0.25 }
}

test "a fall begins at 0.10 m" {
  expect fall_with([at_bar(2, gauge: 1.10)]) == Fall { level: 1.10, difference: 0.10 }
  expect fall_with([at_bar(2, gauge: each(1.11, 1.20, 1.60))]) is none
  expect fall_with([]) is none
}

test "a reading shows no fall if it's another day's, doesn't count, or is from an unlisted spot" {
  (low, record) = (at_bar(2, gauge: 0.50), TakeOut { by_id: "olga", day: today, reason: "" })
  ignored = each(
    at_bar(2, gauge: 0.50, age: 1),
    at_bar(2, gauge: 0.50, age: -1),
    Report { ..low, withdrawal: record },
    Report { ..low, discard: record },
    Report { ..low, spot_id: "gone" },
  )
  expect fall_with([ignored]) is none
  expect fall_with([ignored, at_bar(2, gauge: 1)]) == Fall { level: 1, difference: 0.20 }
}

test "there's no fall without today's level" {
  expect fall(river_with([at_bar(2, gauge: 0.50, age: -1)]), march(2)) is none
}
