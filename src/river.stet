// The river's name, its reference gauge, and the time zone that decides when its day begins.
import calls { Edit }
import time
import tzdata
import server/backend { Staff, Tx, User }
import ./state { PlaceName, State, ZoneName }

pub data River { name: PlaceName, gauge: PlaceName, zone: Text }

fn shown(saved: state.River) -> River {
  River { name: saved.name, gauge: saved.gauge, zone: saved.zone }
}

export query details(_: User, db: State) -> River { shown(db.river) }

export query zone_names(_: Staff) -> List<Text> { tzdata.names() }

// A new time zone takes back the levels for its today and later, which may have been read on what
// it calls an earlier day. It takes back all the forecasts too.
export mutation describe(_: Staff, edit db: State, edit tx: Tx, change: Edit<River>) -> River {
  // No other level is touched.
  claim if succeeds {
    every day: time.Date {
      if db.river.zone == (old db).river.zone or day < db.river.day_at(tx.now) {
        db.levels.row(day) == (old db).levels.row(day)
      }
    }
  }

  claim if succeeds and db.river.zone == (old db).river.zone {
    every day: time.Date { db.forecasts.row(day) == (old db).forecasts.row(day) }
  }

  river = change.over(shown(db.river))
  zone = ZoneName.of(river.zone)
    else fail calls.invalid("Choose a time zone from the list, such as Europe/Berlin.")

  is_new_zone = zone != db.river.zone
  db.river = state.River { name: river.name, gauge: river.gauge, zone }
  if is_new_zone {
    take_back_levels_from(edit db, db.river.day_at(tx.now))
    db.forecasts.clear()
  }

  river
}

fn take_back_levels_from(edit db: State, first: time.Date) {
  claim db.level_days_from(first).first() is none
  claim every day: time.Date {
    db.levels.row(day) == if day >= first { none } else { (old db).levels.row(day) }
  }

  days = db.level_days_from(first)
  for done, day in days {
    invariant every other: time.Date {
      db.levels.row(other)
        == if days[..done].has(other) { none } else { (old db).levels.row(other) }
    }

    db.levels.remove(day)
  }
}
