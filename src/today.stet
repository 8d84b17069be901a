// What the first screen shows.
import time
import server/backend { Now, User }
import ../share/profile { Profile }
import ./state { State }
import ./survey

pub data Today { river: Text, day: time.Date, ends_at: Moment, profile: Profile }

export query estimate(_: User, db: State, now: Now) -> Today {
  day = db.river.day_at(now)
  profile = survey.of_river(db, day)
  Today { river: db.river.name, day, ends_at: db.river.end_of(day), profile }
}
