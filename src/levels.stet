// The daily level at the reference gauge.
import calls { Edit }
import fields
import time
import server/backend { Now, Staff, Tx, User }
import ../share/measures { Level, Meters, least_fall }
import ../share/month
import ./account
import ./forecasts
import ./forecasts { ForecastDay }
import ./spots
import ./state { DailyLevel, Report, State }
import ./survey { counts }

pub data GaugeDay {
  key day: time.Date,
  level: Level?,
  change: Meters?,  // since the day before, if both have a level
  entered_by: Text,
}

pub GaugeDay is fields.Fields

// `days` is the last month, with today first, and `ends_at` is when today ends.
pub data Gauge { name: Text, days: List<GaugeDay>, forecasts: List<ForecastDay>, ends_at: Moment }

export query last_month(_: User, db: State, now: Now) -> Gauge {
  today = db.river.day_at(now)
  days = month.first_day(today).through(today).reversed()
  Gauge {
    name: db.river.gauge,
    days: days.map(day => gauge_day(db, day)),
    forecasts: forecasts.listed(db, today),
    ends_at: db.river.end_of(today),
  }
}

fn gauge_day(db: State, day: time.Date) -> GaugeDay {
  entry = db.levels.get(day) else return GaugeDay { day, level: none, change: none, entered_by: "" }
  GaugeDay {
    day,
    level: entry.level,
    change: level_before(db, day).map(earlier => entry.level - earlier),
    entered_by: account.name_of(db, entry.officer_id),
  }
}

fn level_before(db: State, day: time.Date) -> Level? { db.level_on(try day.plus_days(-1)) }

// The latest level up to that day, however old. It's the day's own if that has one.
export query latest(_: Staff, db: State, day: time.Date) -> Level? {
  claim succeeds and is_latest(db, result, day)

  days = db.levels.all().keys().filter(other => other.day_number() <= day.day_number())
  last = try days.max_by(other => other.day_number())
  prove every other, _ in db.levels.contents() {
    other.day_number() > day.day_number() or days.has(other)
  }

  prove db.levels.row(last) is not none
  db.level_on(last)
}

// How many there are, and their spots in the river's order.
pub data LowReports { count: Size, spots: List<spots.Spot> }

// The reports that count, were measured on that day, and give a level well below this one. That
// includes those at a spot that's off the list, since it may be put back.
export query reports_below(
  _: Staff,
  db: State,
  now: Now,
  day: time.Date,
  level: Level,
) -> LowReports {
  claim succeeds and are_low(db, result, day, level, db.river.day_at(now))

  low = low_reports(db, day, level, db.river.day_at(now))
  LowReports { count: low.size, spots: spots.of_reports(db, low) }
}

fn low_reports(db: State, day: time.Date, level: Level, today: time.Date) -> List<(Text, Report)> {
  claim every (id, report) in result {
    db.reports.row(id) == report and is_low(report, day, level, today)
  }

  claim every id, report in db.reports.contents() {
    if is_low(report, day, level, today) { result.has((id, report)) }
  }

  if not month.is_recent(day, today) { return [] }
  db.reports_since(day.day_number()).filter(((_, report)) => {
    report.measured_on.day_number() == day.day_number()
      and report.stands()
      and level - report.gauge >= least_fall
  })
}

// Enters or corrects a day's level, or takes it back if the new one is none. The page names the
// day, so a save that arrives after midnight can't pass yesterday's level off as today's.
export mutation enter(
  _: Staff,
  edit db: State,
  edit tx: Tx,
  day: time.Date,
  change: Edit<Level?>,
) -> Level? {
  claim if succeeds { result == change.over((old db).level_on(day)) }
  claim if succeeds {
    db.levels.row(day)?.level == result and db.levels.differs_only_at((old db).levels, day)
  }

  if day > db.river.day_at(tx.now) { fail calls.invalid("That day hasn't come yet.") }

  entered = change.over(db.level_on(day))
  match entered {
    some(level) => db.levels.put(day, DailyLevel { level, officer_id: tx.user_id })
    none => db.levels.remove(day)
  }

  entered
}

// ## For the claims

spec fn is_latest(db: State, found: Level?, day: time.Date) -> Bool {
  (levels, limit) = (db.levels.contents(), day.day_number())
  level = found else return every other, _ in levels { other.day_number() > limit }
  any last, entry in levels {
    last.day_number() <= limit
      and entry.level == level
      and every other, _ in levels { not last.day_number() < other.day_number() <= limit }
  }
}

spec fn is_low(report: Report, day: time.Date, level: Level, today: time.Date) -> Bool {
  counts(report, today)
    and report.measured_on.day_number() == day.day_number()
    and report.gauge + 0.10 <= level
}

// Just the spots that have such a report are named, and the count is 0 just if there's none.
spec fn are_low(
  db: State,
  found: LowReports,
  day: time.Date,
  level: Level,
  today: time.Date,
) -> Bool {
  reports = db.reports.contents()
  (found.count > 0) == (any _, report in reports { is_low(report, day, level, today) })
    and (every spot in found.spots {
      db.spots.row(spot.id)?.name == spot.details.name and any _, report in reports {
        report.spot_id == spot.id and is_low(report, day, level, today)
      }
    })
    and every _, report in reports {
      if is_low(report, day, level, today) and db.spots.row(report.spot_id) is not none {
        any spot in found.spots { spot.id == report.spot_id }
      }
    }
}
