// What the first screen shows.
import time
import server/backend { Now, User }
import ../share/profile { Profile }
import ./state { State }
import ./survey

pub data Today { river: Text, day: time.Date, profile: Profile }

export query estimate(_: User, db: State, now: Now) -> Today {
  day = db.river.day_at(now)
  Today { river: db.river.name, day, profile: survey.of_river(db, day) }
}

// The river's next midnight, after which today's depths mustn't be shown.
export query ends_at(_: User, db: State, now: Now) -> Moment {
  tomorrow = db.river.day_at(now).plus_days(1) else panic("today is long before the year 9999")
  db.river.time_zone().start_of_day(tomorrow)
}
