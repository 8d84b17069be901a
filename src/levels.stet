// The daily level at the reference gauge.
import calls { Edit }
import fields
import time
import server/backend { Now, Staff, Tx, User }
import ../share/measures { Level, Meters }
import ../share/month
import ./account
import ./forecasts
import ./forecasts { ForecastDay }
import ./state { DailyLevel, State }

pub data GaugeDay {
  key day: time.Date,
  level: Level?,
  change: Meters?,  // since the day before, if both have a level
  entered_by: Text,
}

pub GaugeDay is fields.Fields

// `days` is the last month, with today first, and `ends_at` is when today ends.
pub data Gauge { name: Text, days: List<GaugeDay>, forecasts: List<ForecastDay>, ends_at: Moment }

export query last_month(_: User, db: State, now: Now) -> Gauge {
  today = db.river.day_at(now)
  days = month.first_day(today).through(today).reversed()
  Gauge {
    name: db.river.gauge,
    days: days.map(day => gauge_day(db, day)),
    forecasts: forecasts.listed(db, today),
    ends_at: db.river.end_of(today),
  }
}

fn gauge_day(db: State, day: time.Date) -> GaugeDay {
  entry = db.levels.get(day) else return GaugeDay { day, level: none, change: none, entered_by: "" }
  GaugeDay {
    day,
    level: entry.level,
    change: level_before(db, day).map(earlier => entry.level - earlier),
    entered_by: account.name_of(db, entry.officer_id),
  }
}

fn level_before(db: State, day: time.Date) -> Level? { db.level_on(try day.plus_days(-1)) }

// The latest level up to that day, however old. It's the day's own if that has one.
export query latest(_: Staff, db: State, day: time.Date) -> Level? {
  claim succeeds and is_latest(db, result, day)

  days = db.levels.all().keys().filter(other => other.day_number() <= day.day_number())
  last = try days.max_by(other => other.day_number())
  prove every other, _ in db.levels.contents() {
    other.day_number() > day.day_number() or days.has(other)
  }

  prove db.levels.row(last) is not none
  db.level_on(last)
}

// Enters or corrects a day's level, or takes it back if the new one is none. The page names the
// day, so a save that arrives after midnight can't pass yesterday's level off as today's.
export mutation enter(
  _: Staff,
  edit db: State,
  edit tx: Tx,
  day: time.Date,
  change: Edit<Level?>,
) -> Level? {
  claim if succeeds { result == change.over((old db).level_on(day)) }
  claim if succeeds {
    db.levels.row(day)?.level == result and db.levels.differs_only_at((old db).levels, day)
  }

  if day > db.river.day_at(tx.now) { fail calls.invalid("That day hasn't come yet.") }

  entered = change.over(db.level_on(day))
  match entered {
    some(level) => db.levels.put(day, DailyLevel { level, officer_id: tx.user_id })
    none => db.levels.remove(day)
  }

  entered
}

// ## For the claims

spec fn is_latest(db: State, found: Level?, day: time.Date) -> Bool {
  (levels, limit) = (db.levels.contents(), day.day_number())
  level = found else return every other, _ in levels { other.day_number() > limit }
  any last, entry in levels {
    last.day_number() <= limit
      and entry.level == level
      and every other, _ in levels { not last.day_number() < other.day_number() <= limit }
  }
}
