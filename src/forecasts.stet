// The levels that an officer expects on the days ahead. They're kept apart from the readings, so
// that none can stand in for a day's level.
import calls { Edit }
import fields
import time
import server/backend { Staff, Tx }
import ../share/days_ahead { forecast_days }
import ../share/measures { Level }
import ./account
import ./state { Forecast, State }

pub data ForecastDay {
  key day: time.Date,
  level: Level,
  entered_by: Text,
  entered_on: time.Date,
  is_lapsed: Bool,
}

pub ForecastDay is fields.Fields

// Those for the days ahead, with the nearest first.
pub fn listed(db: State, today: time.Date) -> List<ForecastDay> {
  forecast_days(today).filter_map(day => {
    saved = try db.forecasts.get(day)
    some(ForecastDay {
      day,
      level: saved.level,
      entered_by: account.name_of(db, saved.officer_id),
      entered_on: saved.entered_on,
      is_lapsed: not saved.is_current(today),
    })
  })
}

// The levels that a voyage may go by, with tomorrow's first. They hold until today ends.
pub fn current(db: State, today: time.Date) -> List<Level?> {
  claim are_current(db, result, today)

  forecast_days(today).map(day => {
    saved = try db.forecasts.get(day)
    if saved.is_current(today) { saved.level } else { none }
  })
}

// One line of the officer's form. A level that's unchanged is only entered again if it's confirmed,
// so that correcting one day doesn't renew another that nobody has looked at.
pub data Line { key day: time.Date, level: Level?, is_confirmed: Bool = false }

fn saved_lines(db: State, today: time.Date) -> List<Line> {
  forecast_days(today).map(day => Line { day, level: db.forecasts.get(day)?.level })
}

// Takes a line for each of the ten days ahead. Each names its day, so a save that arrives after
// midnight can't move the forecasts on by one.
export mutation enter(
  _: Staff,
  edit db: State,
  edit tx: Tx,
  change: Edit<List<Line>>,
) -> List<Line> {
  spec first = (old db).river.day_at((old tx).now)
  claim if succeeds {
    sent = change.over(saved_lines(old db, first))
    sent.size == 10 and are_saved(old db, db, sent, tx.user_id, first)
  }

  today = db.river.day_at(tx.now)
  lines = change.over(saved_lines(db, today))
  if lines.map(line => line.day) != forecast_days(today) {
    fail calls.invalid("Forecasts are for the ten days from tomorrow.")
  }

  prove every i, line in lines { line.day == forecast_days(today)[i] }
  for done, line in lines {
    invariant are_saved(old db, db, lines[..done], tx.user_id, today)

    match line.level {
      some(level) => if line.is_confirmed or db.forecasts.get(line.day)?.level != level {
        db.forecasts.put(line.day, Forecast { level, officer_id: tx.user_id, entered_on: today })
      }
      none => db.forecasts.remove(line.day)
    }
  }

  saved_lines(db, today)
}

// Each line's day has the level that was sent, and no other day is touched. A forecast is entered
// anew just if it's changed or confirmed.
spec fn are_saved(
  before: State,
  after: State,
  lines: [Line],
  officer_id: Str,
  today: time.Date,
) -> Bool {
  every day: time.Date {
    (was, now) = (before.forecasts.row(day), after.forecasts.row(day))
    ahead = day.day_number() - today.day_number()
    if 1 <= ahead <= lines.size {
      line = lines[ahead - 1]
      line.day == day
        and now?.level == line.level
        and if now is some(saved) {
          if line.is_confirmed or was?.level != line.level {
            saved.officer_id == officer_id and saved.entered_on == today
          } else {
            now == was
          }
        }
    } else {
      now == was
    }
  }
}

// There's a place for each of the next ten days. It has the day's forecast just if that was entered
// today or in the two days before.
pub spec fn are_current(db: State, levels: [Level?], today: time.Date) -> Bool {
  levels.size == 10 and every day: time.Date {
    ahead = day.day_number() - today.day_number()
    if 1 <= ahead <= 10 { levels[ahead - 1] == current_on(db, day, today) }
  }
}

pub spec fn current_on(db: State, day: time.Date, today: time.Date) -> Level? {
  saved = try db.forecasts.row(day)
  age = today.day_number() - saved.entered_on.day_number()
  if age == 0 or age == 1 or age == 2 { saved.level } else { none }
}
