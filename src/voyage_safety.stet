// As safety.stet, for voyages. Each claim goes all the way from the saved rows, through the query
// that the page calls, to the voyage's plan.
import time
import server/backend { Now, User }
import ../share/limits { Gaps, Trip }
import ../share/measures { Level, Meters, RiverKilometer }
import ../share/profile { SpotDepth }
import ../share/voyages
import ../share/voyages { Outlook, Passage, Voyage, is_passage }
import ./forecasts
import ./safety { is_unreported }
import ./state { State }
import ./survey { counts_at }
import ./today
import ./today { Today }

pub proof fn a_barge_on_a_voyage_keeps_its_margin(user: User, db: State, now: Now, voyage: Voyage) {
  claim if today.estimate(user, db, now) returns shown {
    if voyages.plan(outlook_of(shown), voyage) returns plan and plan.limit is :up_to(draft, _) {
      keeps_its_margin(db, db.river.day_at(now), voyage, draft)
    }
  }

  if today.estimate(user, db, now) returns shown {
    if voyages.plan(outlook_of(shown), voyage) returns plan and plan.limit is :up_to(draft, _) {
      prove every it in plan.passages { voyage.trip.passes(it.spot.km) }
      prove every it in plan.passages {
        it.spot.depth is some(depth) and draft + voyage.trip.margin <= depth
      }

      prove plan.passages.size > 0
      prove shown.profile.level is not none
      prove every spot in shown.profile.spots {
        if voyage.trip.passes(spot.km) { has_water(db, shown.day, voyage, spot.id, spot.km, draft) }
      } by {
        at = plan.passages.first_where(it => is_passage(it, outlook_of(shown), voyage, spot))
        if at is some(it) { a_passage_has_water(db, shown, voyage, spot, it, draft) }
      }
    }
  }
}

proof fn a_passage_has_water(
  db: State,
  shown: Today,
  voyage: Voyage,
  spot: SpotDepth,
  it: Passage,
  draft: Meters,
) {
  require shown.profile.level == db.levels.row(shown.day)?.level
  require survey.is_estimated(db, spot, shown.day)
  require forecasts.are_current(db, shown.forecasts, shown.day)
  require is_passage(it, outlook_of(shown), voyage, spot)
  require it.spot.depth is some(depth) and draft + voyage.trip.margin <= depth
  claim has_water(db, shown.day, voyage, spot.id, spot.km, draft)
}

spec fn outlook_of(shown: Today) -> Outlook {
  Outlook { today: shown.profile, forecasts: shown.forecasts }
}

// In each of these, `first` is today.
spec fn keeps_its_margin(db: State, first: time.Date, voyage: Voyage, draft: Meters) -> Bool {
  db.levels.row(first) is not none and every spot_id, spot in db.spots.contents() {
    if spot.is_listed and voyage.trip.passes(spot.km) {
      has_water(db, first, voyage, spot_id, spot.km, draft)
    }
  }
}

// The spot has a report that counts today. Each day on which the barge may pass it has a level, at
// which every one of those reports leaves the barge its whole margin.
spec fn has_water(
  db: State,
  first: time.Date,
  voyage: Voyage,
  spot_id: Str,
  km: RiverKilometer,
  draft: Meters,
) -> Bool {
  not is_unreported(db, spot_id, first) and every day: time.Date {
    if may_pass(voyage, km, day.day_number() - first.day_number()) {
      expected_level(db, first, day) is some(level) and every _, report in db.reports.contents() {
        if counts_at(report, spot_id, first) {
          draft + voyage.trip.margin <= report.depth + level - report.gauge
        }
      }
    }
  }
}

spec fn may_pass(voyage: Voyage, km: RiverKilometer, ahead: Int) -> Bool {
  0 <= ahead - voyages.due_day(voyage, km) <= voyage.timing.spare_days
}

// The officer's level for today, and the current forecast for a later day.
spec fn expected_level(db: State, first: time.Date, day: time.Date) -> Level? {
  if day == first { db.levels.row(day)?.level } else { forecasts.current_on(db, day, first) }
}

// `voyages.plan` has the claim about which days it names.
pub proof fn a_withheld_voyage_is_explained(user: User, db: State, now: Now, voyage: Voyage) {
  claim if today.estimate(user, db, now) returns shown {
    if voyages.plan(outlook_of(shown), voyage) returns plan and plan.limit is :unknown(gaps) {
      names_gaps(gaps, db, shown.day, voyage.trip)
    }
  }

  // So a voyage that passes any spot has an answer unless there's one of those reasons.
  claim if today.estimate(user, db, now) returns shown {
    if voyages.plan(outlook_of(shown), voyage) returns plan and plan.limit is :unknown(gaps) {
      plan.passages.is_empty()
        or gaps.is_level_missing
        or not gaps.unreported.is_empty()
        or not plan.unforecast.is_empty()
    }
  }

  if today.estimate(user, db, now) returns shown {
    prove every spot in shown.profile.spots {
      (spot.report_count == 0) == is_unreported(db, spot.id, shown.day)
    }

    prove every spot in shown.profile.spots {
      (spot.depth is none) == (shown.profile.level is none or spot.report_count == 0)
    }

    if voyages.plan(outlook_of(shown), voyage) returns plan and plan.limit is :unknown(gaps) {
      prove every it in plan.passages {
        voyage.trip.passes(it.spot.km)
          and db.spots.row(it.spot.id) is some(spot)
          and spot.is_listed
          and spot.km == it.spot.km
          and (it.spot.report_count == 0) == is_unreported(db, it.spot.id, shown.day)
      }

      prove every named in gaps.unreported {
        named.report_count == 0 and any it in plan.passages { it.spot == named }
      }

      prove every it in plan.passages {
        if it.spot.report_count == 0 { gaps.unreported.has(it.spot) }
      }

      prove every spot in shown.profile.spots {
        if voyage.trip.passes(spot.km) and spot.report_count == 0 {
          any named in gaps.unreported { named.id == spot.id }
        }
      }

      prove plan.passages.is_empty() or any it in plan.passages { it.spot.depth is none }
      prove every it in plan.passages {
        it.due >= 0 and voyages.is_lowest(it.low, outlook_of(shown), it.due, it.latest)
      }

      if not gaps.is_level_missing and gaps.unreported.is_empty() {
        prove every it in plan.passages { it.spot.depth is not none or it.low is none }
        if plan.passages.first_where(it => it.low is none) is some(it) {
          prove any day in it.due..=it.latest { plan.unforecast.has(day) }
        }
      }
    }
  }
}

// The level is blamed just if it's missing, and so is each spot on the trip that has no report.
spec fn names_gaps(gaps: Gaps, db: State, first: time.Date, trip: Trip) -> Bool {
  gaps.is_level_missing == (db.levels.row(first) is none)
    and (every named in gaps.unreported {
      db.spots.row(named.id) is some(spot)
        and spot.is_listed
        and trip.passes(spot.km)
        and is_unreported(db, named.id, first)
    })
    and every spot_id, spot in db.spots.contents() {
      if spot.is_listed and trip.passes(spot.km) and is_unreported(db, spot_id, first) {
        any named in gaps.unreported { named.id == spot_id }
      }
    }
}
