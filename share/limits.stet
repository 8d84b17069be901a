// How deep a barge could sit on a trip, and which spot says so. The page works this out from the
// server's profile, so a skipper can try other trips and margins without waiting on a poor signal.
import ./measures { Margin, Meters, RiverKilometer }
import ./profile { Profile, SpotDepth }

// A trip may go either way, and includes the spots at both of its ends.
pub data Trip { from: RiverKilometer, to: RiverKilometer, margin: Margin }

// This is none if an end or the margin is missing.
pub fn Trip.between(start: SpotDepth?, end: SpotDepth?, margin: Margin?) -> Trip? {
  Trip { from: try start?.km, to: try end?.km, margin: try margin }
}

pub fn Trip.passes(self, km: RiverKilometer) -> Bool {
  claim result == (@from <= km <= @to or @to <= km <= @from)

  min(@from, @to) <= km <= max(@from, @to)
}

// The least depth on a trip, and the spots that have it. There are several if they tie.
pub data Bottleneck { depth: Meters, spots: List<SpotDepth> }

pub data Gaps { is_level_missing: Bool, unreported: List<SpotDepth> }

pub type Limit =
  | up_to(draft: Meters, bottleneck: Bottleneck)
  | impassable(Bottleneck)  // The margin takes all the water that there is.
  | unknown(Gaps)

pub fn Limit.is_set_by(self, spot_id: Str) -> Bool {
  match self {
    :up_to(_, at) | :impassable(at) => at.spots.any(spot => spot.id == spot_id)
    :unknown(_) => false
  }
}

pub fn of_trip(river: Profile, trip: Trip) -> Limit {
  // A limit is only ever withheld for want of a depth.
  claim (result is :unknown(_))
    == ((every spot in river.spots { not trip.passes(spot.km) })
      or any spot in river.spots { trip.passes(spot.km) and spot.depth is none })
  claim match result {
    :up_to(draft, at) =>
      is_bottleneck(at, river, trip) and draft == at.depth - trip.margin and draft > 0
    :impassable(at) => is_bottleneck(at, river, trip) and at.depth <= trip.margin
    :unknown(gaps) => are_gaps(gaps, river, trip)
  }

  passed = river.spots.filter(spot => trip.passes(spot.km))
  depth = least_depth(passed) else return :unknown(Gaps {
    is_level_missing: river.level is none,
    unreported: passed.filter(spot => spot.report_count == 0),
  })

  bottleneck = Bottleneck { depth, spots: passed.filter(spot => spot.depth == some(depth)) }
  if depth > trip.margin {
    :up_to(depth - trip.margin, bottleneck)
  } else {
    :impassable(bottleneck)
  }
}

// This is none if any spot's depth is unknown, since that one might be the least.
fn least_depth(spots: [SpotDepth]) -> Meters? {
  if spots.any(spot => spot.depth is none) { return none }
  spots.min_by(spot => spot.depth else panic("every spot has a depth"))?.depth
}

// No spot on the trip is shallower, and those that are named are just the ones that are as shallow.
spec fn is_bottleneck(at: Bottleneck, river: Profile, trip: Trip) -> Bool {
  at.spots.size > 0
    and (every spot in at.spots {
      river.spots.has(spot) and trip.passes(spot.km) and spot.depth == some(at.depth)
    })
    and every spot in river.spots {
      if trip.passes(spot.km) {
        spot.depth is some(depth) and (depth > at.depth or at.spots.has(spot))
      }
    }
}

// The level is blamed just if it's missing, and so is each spot on the trip that has no report.
spec fn are_gaps(gaps: Gaps, river: Profile, trip: Trip) -> Bool {
  gaps.is_level_missing == (river.level is none)
    and (every spot in gaps.unreported {
      river.spots.has(spot) and trip.passes(spot.km) and spot.report_count == 0
    })
    and every spot in river.spots {
      if trip.passes(spot.km) and spot.report_count == 0 { gaps.unreported.has(spot) }
    }
}
