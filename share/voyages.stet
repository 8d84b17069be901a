// How deep a barge could sit on a trip that takes several days. The page works this out, as it does
// a trip's limit. Days are counted from today, which is day 0.
import fields
import ./days_ahead { most_days_ahead }
import ./limits
import ./limits { Limit, Trip }
import ./measures { Level, Meters, RiverKilometer }
import ./profile { Profile, SpotDepth }

pub type Pace = Int where 1 <= it <= 500  // in kilometers a day
pub type SpareDays = Int where 0 <= it <= 3
pub type LeavingDay = Int where 0 <= it <= most_days_ahead

pub data Timing { pace: Pace, spare_days: SpareDays }
pub data Voyage { trip: Trip, timing: Timing, leaving: LeavingDay }

// This is none if any part is missing.
pub fn Voyage.of(trip: Trip?, timing: Timing?, leaving: LeavingDay?) -> Voyage? {
  Voyage { trip: try trip, timing: try timing, leaving: try leaving }
}

// `forecasts` has the current ones, with tomorrow's first.
pub data Outlook { today: Profile, forecasts: List<Level?> }

fn Outlook.level_on(self, day: Int) -> Level? {
  if day == 0 { @today.level } else { try @forecasts.get(day - 1) }
}

pub data Low { day: Int, level: Level }

// The days on which a spot may be passed, and the lowest of their levels if they all have one.
// `spot` has its depth at that level.
pub data Passage { spot: SpotDepth, due: Int, latest: Int, low: Low? }

pub Passage is fields.Fields

pub data Plan {
  passages: List<Passage>,  // in the order passed
  limit: Limit,
  unforecast: List<Int>,  // the later days on which a spot may be passed that have no forecast
}

pub fn plan(outlook: Outlook, voyage: Voyage) -> Plan {
  claim are_passages(result.passages, outlook, voyage)
  claim every i in 1..result.passages.size {
    (earlier, later) = (result.passages[i - 1].spot, result.passages[i].spot)
    (earlier.km - voyage.trip.from).abs() <= (later.km - voyage.trip.from).abs()
  }

  // The limit is that of the same trip on a river that has the passages' depths.
  claim result.limit == limits.of_trip(
    Profile { level: outlook.today.level, spots: result.passages.map(it => copy it.spot) },
    voyage.trip,
  )
  claim are_unforecast(result.unforecast, outlook, result.passages)

  trip = voyage.trip
  passed = outlook.today.spots.filter(spot => trip.passes(spot.km))
  passages =
    passed.sorted_by(spot => distance(trip, spot.km)).map(spot => passage(outlook, voyage, spot))
  as_passed = Profile { level: outlook.today.level, spots: passages.map(it => copy it.spot) }
  Plan {
    passages,
    limit: limits.of_trip(as_passed, trip),
    unforecast: unforecast(outlook, passages),
  }
}

// From the trip's start, in tenths of a kilometer.
fn distance(trip: Trip, km: RiverKilometer) -> Int { (km - trip.from).abs().units }

fn passage(outlook: Outlook, voyage: Voyage, spot: SpotDepth) -> Passage {
  claim is_passage(result, outlook, voyage, spot)

  due = voyage.leaving + distance(voyage.trip, spot.km) / (voyage.timing.pace * 10)
  latest = due + voyage.timing.spare_days
  low = lowest(outlook, due, latest)
  depth: Meters? = match (spot.depth, outlook.today.level, low) {
    (some(todays), some(level), some(then)) => todays + then.level - level
    else => none
  }

  Passage { spot: SpotDepth { ..spot, depth }, due, latest, low }
}

// This is none if any of the days has no level, since that one might be the lowest.
fn lowest(outlook: Outlook, first: Int, last: Int) -> Low? {
  proved require first <= last
  claim is_lowest(result, outlook, first, last)

  var low = Low { day: first, level: try outlook.level_on(first) }
  for day in first + 1..=last {
    level = try outlook.level_on(day)
    if level < low.level { low = Low { day, level } }
  }

  low
}

fn unforecast(outlook: Outlook, passages: [Passage]) -> List<Int> {
  claim are_unforecast(result, outlook, passages)

  var days = Set<Int>()
  for done, it in passages {
    invariant are_unforecast(days.keys(), outlook, passages[..done])

    spec earlier = days
    for day in it.due..=it.latest {
      invariant every other: Int {
        days.has(other)
          == (earlier.has(other)
            or (it.due <= other < day and other > 0 and level_for(outlook, other) is none))
      }

      if day > 0 and outlook.level_on(day) is none { days.add(day) }
    }
  }

  days.into_list().sorted()
}

// The passages of the spots that set the limit.
pub fn Plan.limiting(self) -> List<Passage> {
  match @limit {
    :up_to(_, at) | :impassable(at) => @passages.filter(it => it.spot.depth == some(at.depth))
    :unknown(_) => []
  }
}

// A forecast that's higher than today's level is used too, to show that today's is the lowest.
pub fn Plan.uses_forecast(self) -> Bool { @passages.any(it => it.latest > 0) }

// Whether a barge at this plan's draft couldn't make the same trip at today's level.
pub fn Plan.relies_on_rise(self, todays: Limit) -> Bool {
  match (@limit, todays) {
    (:up_to(draft, _), :up_to(todays_draft, _)) => draft > todays_draft
    (:up_to(_, _), :impassable(_)) => true
    else => false
  }
}

// ## The rule, for claims

pub spec fn level_for(outlook: Outlook, day: Int) -> Level? {
  if day == 0 { return outlook.today.level }
  if 1 <= day <= outlook.forecasts.size { outlook.forecasts[day - 1] } else { none }
}

// No day is lower, and no earlier one is as low. There's none just if one of the days has no level.
pub spec fn is_lowest(found: Low?, outlook: Outlook, first: Int, last: Int) -> Bool {
  low = found else return any day in first..=last { level_for(outlook, day) is none }
  first <= low.day <= last
    and level_for(outlook, low.day) == low.level
    and every day in first..=last {
      level_for(outlook, day) is some(level)
        and (level > low.level or (level == low.level and day >= low.day))
    }
}

pub spec fn due_day(voyage: Voyage, km: RiverKilometer) -> Int {
  voyage.leaving + (km.units - voyage.trip.from.units).abs() / (10 * voyage.timing.pace)
}

pub spec fn is_passage(it: Passage, outlook: Outlook, voyage: Voyage, spot: SpotDepth) -> Bool {
  it.spot == SpotDepth { ..spot, depth: it.spot.depth }
    and it.due == due_day(voyage, spot.km)
    and it.latest == it.due + voyage.timing.spare_days
    and is_lowest(it.low, outlook, it.due, it.latest)
    and match (spot.depth, outlook.today.level, it.low) {
      (some(todays), some(level), some(low)) =>
        it.spot.depth is some(depth) and depth - todays == low.level - level
      else => it.spot.depth is none
    }
}

// Each spot on the trip has a passage, and no other spot does.
pub spec fn are_passages(passages: [Passage], outlook: Outlook, voyage: Voyage) -> Bool {
  (every it in passages {
    any spot in outlook.today.spots {
      voyage.trip.passes(spot.km) and is_passage(it, outlook, voyage, spot)
    }
  })
    and every spot in outlook.today.spots {
      if voyage.trip.passes(spot.km) {
        any it in passages { is_passage(it, outlook, voyage, spot) }
      }
    }
}

pub spec fn are_unforecast(days: [Int], outlook: Outlook, passages: [Passage]) -> Bool {
  (every day in days {
    day > 0
      and level_for(outlook, day) is none
      and any it in passages { it.due <= day <= it.latest }
  })
    and every it in passages {
      every day in it.due..=it.latest {
        if day > 0 and level_for(outlook, day) is none { days.has(day) }
      }
    }
}
